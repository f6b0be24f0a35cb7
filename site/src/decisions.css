.decisions { gap: 0.4rem }
.decisions > .ghost { padding-inline: 0.35rem }
.decisions:not(:has(button)) { display: none }
.lead { background: var(--card); color: var(--primary-text); box-shadow: inset 0 0 0 1px currentColor }
.lead:hover { background: color-mix(in oklab, var(--primary) 10%, var(--card)) }
