.dossier { display: grid; grid-template-columns: minmax(0, 1fr); gap: 1.75rem 3rem; align-items: start }
.details { max-width: 65ch; font-size: 1.05rem }
h2 { margin-top: 1rem }
.rank b { font: 600 1.9rem var(--font-heading); color: var(--primary-text) }

.facts { display: grid; grid-template-columns: auto 1fr; align-items: baseline; gap: 0.5rem 1rem; margin: 0; padding-top: 1rem; border-top: 1px solid var(--border) }
.facts dt { color: var(--muted-foreground) }
.facts dd { margin: 0; text-align: end }

.links { display: grid; gap: 0.5rem; max-height: 20rem; overflow-y: auto; padding-top: 1rem; border-top: 1px solid var(--border) }

@media (min-width: 56rem) {
  .dossier { grid-template: auto 1fr / minmax(0, 1fr) 22rem }
  aside { grid-area: 1 / 2 / 3 }
}
