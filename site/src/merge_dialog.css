.merge { width: 36rem }
form { max-width: none; grid-template-columns: minmax(0, 1fr) }
.side { display: grid; grid-template-columns: minmax(0, 1fr); gap: 0.4rem }
.side :global(input) { width: 100%; max-width: none }
.side :global([role=listbox]) { grid-auto-rows: max-content; max-height: 17rem; overflow-y: auto }
.side :global([role=option]) { padding-block: 0.35rem }

.bug-card { display: flex; flex: 1; align-items: center; justify-content: space-between; gap: 0.75rem; min-width: 0 }
.bug-card > :first-child { min-width: 0 }
.side > .bug-card { padding: 0.6rem 0.85rem; border-radius: var(--radius); background: var(--muted) }
