.welcome {
  display: grid;
  grid-template-columns: repeat(auto-fit, minmax(min(100%, 20rem), 1fr));
  place-content: center;
  align-items: center;
  gap: 2.5rem;
  max-width: 58rem;
  min-height: 100dvh;
  margin-inline: auto;
  padding: 1.5rem;
}
.welcome hgroup :global(svg) { width: 3.5rem; height: 3.5rem; color: var(--primary-text) }
.welcome h1 { margin-block: 0.75rem; font-size: 2.5rem }
.welcome hgroup p { font-size: 1.15rem }

.sign-in { width: 100%; max-width: 24rem; margin-inline: auto }
.sign-in-again { width: 26rem; border: 0; background: none; box-shadow: none }
.sign-in-again[open] { display: grid; gap: 1rem }
.sign-in-again > .row { order: -1 }
.sign-in-again::backdrop { background: var(--background) }
