.board { display: grid; grid-template-columns: minmax(0, 1fr); gap: 2.5rem 3rem; align-items: start }
.to-hearings { display: flex; align-items: center; justify-content: space-between; margin-bottom: -1.5rem; padding: 0.7rem 1rem; border-radius: var(--radius); background: var(--muted); font-weight: 600 }

@media (min-width: 60rem) {
  .board { grid-template: auto 1fr / minmax(0, 7fr) minmax(0, 5fr) }
  .to-hearings { display: none }  /* They're beside the list. */
  .board :global(.hearings) { grid-area: 1 / 2 / 3 }
}
