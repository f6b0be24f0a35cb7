.admit { width: 40rem }
hgroup { padding-bottom: 1rem; border-bottom: 1px solid var(--border) }
hgroup p { color: var(--foreground); font-weight: 600 }
form { max-width: none; margin-top: 1rem; grid-template-columns: minmax(0, 1fr) }
label, select, textarea { width: 100%; min-width: 0; max-width: none }

.losers { gap: 0.15rem }
.losers label { box-sizing: border-box; align-items: center; gap: 0.75rem; padding: 0.15rem 0.6rem; border-radius: var(--radius); cursor: pointer }
.losers label:hover { background: var(--muted) }
.losers label.named { background: color-mix(in oklab, var(--destructive) 10%, transparent) }
.named b { text-decoration: line-through }
