.stage {
  --ring: var(--highlight);
  position: relative;
  display: grid;
  grid-template-columns: auto minmax(0, 1fr);
  min-height: clamp(19rem, 38vh, 32rem);
  overflow: hidden;
  border-radius: 0.9rem;
  color: var(--cream);
  background:
    linear-gradient(#ffffff0d 1px, transparent 1px) center / 1.5rem 1.5rem,
    linear-gradient(90deg, #ffffff0d 1px, transparent 1px) center / 1.5rem 1.5rem,
    radial-gradient(at 60% 40%, #35746a, var(--mat) 75%);
}

/* Two sides need more room than one folded flyer does. */
.stage:has(.flat) { min-height: clamp(23rem, 44vh, 36rem) }

.preview { container-type: size; margin: 0; padding: 0 }

.stage :global([role="tablist"]) {
  position: absolute;
  z-index: 1;
  inset: 0.6rem 0.75rem auto auto;
  grid-area: -2 / -2;
  gap: 0;
  padding: 0.2rem;
  border: 0;
  border-radius: 0.6rem;
  background: #16362f;
  box-shadow: none;
}

.stage :global([role="tab"]) {
  min-height: 0;
  margin: 0;
  padding: 0.3rem 0.7rem;
  border: 0;
  border-radius: 0.45rem;
  color: inherit;
  box-shadow: none;
}

.stage :global([role="tab"][aria-selected="true"]) { background: var(--cream); color: var(--mat) }

/* The zoom buttons move to the top, where they don't cover a panel's name. */
.flat :global(div:has(> button)) { inset: 0.65rem auto auto 0.75rem }

@media (max-width: 44rem) {
  .stage { grid-template: auto 22rem / minmax(0, 1fr) }
  .stage:has(.flat) { grid-template-rows: auto 41rem }
}

/* This leaves room for the zoom buttons. */
@media (max-width: 22rem) {
  .stage :global([role="tab"]) { padding-inline: 0.4rem; font-size: 0.9rem }
}
