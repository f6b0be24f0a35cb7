.board { display: grid; grid-template-columns: minmax(0, 1fr); gap: 2.5rem 3rem; align-items: start }

@media (min-width: 60rem) {
  .board { grid-template: auto 1fr / minmax(0, 7fr) minmax(0, 5fr) }
  .board :global(.hearings) { grid-area: 1 / 2 / 3 }
}
