/* Every row has the same height, so that the numerals line up with the bugs beside them. */
.places { --row: 4.5rem; --between: 0.5rem; display: grid; grid-template-columns: auto minmax(0, 1fr); gap: 0.9rem }
.numerals span, .free, .places :global(li) { box-sizing: border-box; height: var(--row); margin: 0 0 var(--between) }

.numerals span { display: grid; place-items: center; font: 600 1.9rem var(--font-heading); color: var(--primary-text) }
.numerals .vacant { color: var(--muted-foreground); opacity: 0.5 }

.places :global(:is(ul, ol)) { display: block; margin: 0; padding: 0; list-style: none }
.places :global(li) {
  display: flex;
  align-items: center;
  padding: 0 0.75rem;
  border: 1px solid var(--border);
  border-radius: var(--radius);
  background: var(--card);
  box-shadow: 0 1px 2px rgb(0 0 0 / 6%);
}

.listed { display: flex; flex: 1; align-items: center; gap: 0.75rem; min-width: 0 }
.listed :global(.bug-title) { display: -webkit-box; overflow: hidden; -webkit-box-orient: vertical; -webkit-line-clamp: 1 }
.free { display: grid; place-items: center; border: 1.5px dashed var(--border); border-radius: var(--radius); color: var(--muted-foreground) }

@media (max-width: 40rem) {
  .places { --row: 6rem; gap: 0.5rem }
  .numerals span { font-size: 1.4rem }
  .listed { gap: 0.25rem }
  .listed :global(button) { flex: none; flex-direction: column; gap: 0.15rem; height: auto; padding: 0.35rem 0.25rem }
  .listed :global(.bug-title) { -webkit-line-clamp: 2 }
}
