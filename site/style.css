@import "stet/look";

/* The build works out the page's colors from this one. Each screen's own styles are beside it. */
@palette { color: #4a47b8; gray: warm }

:root {
  --font-heading: "Iowan Old Style", Charter, "Bitstream Charter", Georgia, serif;
  --radius: 10px;
}

h2 { font: 600 1.4rem / 1.45 var(--font-heading) }
p { margin-block: 0 }
hgroup p { margin-top: 0.25rem }
.columns { align-items: start; column-gap: 2.5rem }

/* On a tablet, the top bar has no room for its icons. */
@media (48rem <= width < 62rem) {
  .shell > header nav svg { display: none }
}

.signed-out { visibility: hidden }

/* What people have typed keeps its line breaks, and a long address in it wraps. */
.written { white-space: pre-wrap; overflow-wrap: anywhere }

/* Any sentence may have a long name in it. */
p, dd { overflow-wrap: anywhere }

/* A long dialog scrolls behind its buttons. */
dialog:has(.pinned) { padding-bottom: 0; scroll-padding-bottom: 5rem }
dialog .pinned { position: sticky; bottom: 0; margin: 0; padding-block: 0.75rem 1rem; border-top: 1px solid var(--border); background: var(--popover) }
dialog .pinned + * { margin-bottom: 1.5rem }  /* a refusal */
