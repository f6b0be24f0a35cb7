.history { margin: 0; padding: 0; list-style: none }
.history li { position: relative; display: grid; grid-template-columns: 2rem minmax(0, 1fr); gap: 0.75rem; padding-bottom: 1rem }
.history li > div { display: grid; gap: 0.35rem; padding-top: 0.3rem }

/* The thread that joins one marker to the next. */
.history li:not(:last-child)::before {
  content: "";
  position: absolute;
  inset-block: 2rem 0;
  inset-inline-start: 1rem;
  border-inline-start: 1px solid var(--border);
}

.marker { display: grid; place-items: center; height: 2rem; border-radius: 50%; background: var(--muted); color: var(--muted-foreground) }
.deed { margin-inline-end: 0.5rem }
.when { display: inline-block; font-size: 0.85em }
blockquote { justify-self: start; margin: 0; padding: 0.5rem 0.75rem; border-radius: var(--radius); background: var(--muted); color: var(--foreground) }
a { color: var(--muted-foreground) }
