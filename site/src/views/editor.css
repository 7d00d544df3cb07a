section { --gap: 0.7rem; outline: none }

.file-name { margin: 0; font-size: 0.85rem; overflow-wrap: anywhere }
.sizes { display: flex; width: 100% }
.sizes button { flex: 1 }

.motifs { display: grid; grid-template-columns: repeat(4, 1fr); gap: 0.4rem }
.motifs button { height: 2.75rem }
.motifs :global(svg) { width: 1.4rem; height: 1.4rem }
.motifs [aria-pressed="true"] { background: var(--primary); color: var(--primary-foreground) }

/* With no sidebar, the form stays at the foot of the window, so the block can be seen above it. */
@media (max-width: 62rem) {
  section {
    position: fixed;
    z-index: 5;
    inset: auto 0 0;
    max-height: 50dvh;
    padding: 1rem;
    overflow-y: auto;
    border-radius: 1rem 1rem 0 0;
    background: var(--card);
    box-shadow: 0 -4px 24px #0004;
  }
}
