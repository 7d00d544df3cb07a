.maker {
  display: grid;
  grid-template: auto 1fr / minmax(0, 1fr) 19.5rem;
  min-height: 100dvh;
}

header {
  grid-column: 1;
  display: flex;
  flex-wrap: wrap;
  align-items: center;
  gap: 0.5rem;
  padding: 0.6rem 1rem;
}

h1 { display: flex; align-items: center; gap: 0.5rem; margin: 0 auto 0 0; font-size: 1.35rem }
h1 :global(svg) { color: var(--primary-text) }
.tools { display: flex; flex-wrap: wrap; justify-content: space-between; gap: 0.4rem }

main { grid-column: 1; display: grid; align-content: start; gap: 0.75rem; padding: 0 1rem 1rem }

aside {
  grid-area: 1 / 2 / 3;
  position: sticky;
  top: 0;
  display: flex;
  flex-direction: column;
  gap: 1.5rem;
  height: 100dvh;
  padding: 1rem;
  overflow-y: auto;
  border-left: 1px solid var(--border);
  background: var(--card);
}

@media (max-width: 62rem) {
  .maker { display: block }
  aside { position: static; height: auto; border-left: 0; border-top: 1px solid var(--border) }

  /* This leaves room to scroll everything clear of a block's form. */
  aside:has(:global(#editor)) { padding-bottom: 50dvh }
}

@media (max-width: 44rem) {
  h1 { min-height: 2rem; font-size: 1.2rem }
  .tools { flex-basis: 100% }
}

/* Here Print may need a row to itself, since buttons are larger on a touch screen. */
@media (max-width: 27rem) {
  .tools > :global(.primary) { flex-grow: 1 }
}

@media print {
  .maker { display: none }
}
