.storyboard { container-type: inline-size; display: flex; flex-wrap: wrap; gap: 0.75rem }

/* --unit is how long a tenth of a millimeter is on the screen. Both sides fit in one row. */
section { --unit: calc((100cqw - 2.35rem) / var(--sheet-width) / 2) }

h3 {
  margin: 0 0 0.4rem;
  padding-bottom: 0.2rem;
  border-bottom: 2px solid var(--border);
  color: var(--muted-foreground);
  font-size: 0.8rem;
}

.current h3 { border-color: var(--primary-text); color: var(--primary-text) }

.spread { display: flex }
.panel { width: calc(var(--width) * var(--unit)) }
.name { display: flex; align-items: center; gap: 0.3rem; margin: 0.4rem 0 0; font-size: 0.8rem; line-height: 1.15 }

.paper {
  position: relative;
  height: calc(var(--sheet-height) * var(--unit));
  background: var(--ground);
  box-shadow: 0 0 0 1px #8883, 0 2px 6px #0002;
}

.overlay { position: absolute; inset: 0; width: 100%; height: 100%; pointer-events: none }
.aimed, .panel > :global(.dropping) > .paper { z-index: 1; outline: 3px solid var(--selection) }

.vacant {
  position: absolute;
  inset: 0.6rem;
  display: grid;
  place-items: center;
  margin: 0;
  padding: 0.5rem;
  border: 1px dashed;
  border-radius: 0.4rem;
  color: color-mix(in srgb, var(--ink) 65%, var(--ground));
  text-align: center;
  pointer-events: none;
}

/* The sortable list is spaced as rules/layout.stet spaces the printed panel. */
.paper :global(ul) {
  display: flex;
  flex-flow: column nowrap;
  justify-content: center;
  gap: calc(var(--between) * var(--unit));
  height: 100%;
  margin: 0;
  padding: calc(var(--margin) * var(--unit));
}

.paper :global(li) {
  position: relative;
  display: grid;
  grid-template: minmax(0, 1fr) / minmax(0, 1fr);
  align-items: stretch;
  flex: 0 1 auto;
  min-height: 0;
  margin: 0;
  padding: 0;
  border: 0;
  border-radius: 2px;
  background: none;
  box-shadow: none;
}

.from-top :global(ul) { justify-content: flex-start }

/* The spare room goes above the first row that's kept at the foot. On a centered panel the rows
   above that one keep their half of it, since two automatic margins share it equally. */
.paper :global(li:has(.at-foot)),
.paper:not(.from-top):has(.at-foot) :global(li:first-child) { margin-top: auto }
.paper :global(li:has(.at-foot) ~ li) { margin-top: 0 }

.paper :global(li:has(> [aria-pressed="true"])) {
  background: var(--ground);
  box-shadow: 0 0 0 4px var(--ground), 0 0 0 6px var(--selection), 0 8px 20px 4px #0005;
}

/* A row's handle shows only while it might be wanted. */
.paper :global(li > button) {
  position: absolute;
  z-index: 1;
  top: -0.8rem;
  left: -0.7rem;
  width: 1.5rem;
  height: 1.5rem;
  min-width: 0;
  min-height: 0;
  border-radius: 0.35rem;
  padding: 4.5px 7px;
  border: 0;
  background: radial-gradient(#fff 1.2px, transparent 1.6px) 0 0 / 5px 5px content-box, var(--mat);
  opacity: 0;
}

.paper :global(li:is(:hover, :focus-within) > button) { opacity: 1 }

.block { position: relative; height: 100%; border-radius: 2px; outline-offset: 3px; cursor: grab }
.block.missing { outline: 1px dashed var(--alarm) }
.block:hover { outline: 1px dashed var(--selection) }
.block[aria-current="true"], .block:focus-visible { outline: 2px solid var(--selection) }
.block > svg { display: block; width: 100%; max-height: 100%; overflow: visible }

/* A picture may be too thin to point at. */
.block::before { content: ""; position: absolute; inset: min(0px, 50% - 5px) 0 }

/* Here a block's form covers the lower half of the window. */
@media (max-width: 62rem) {
  .block { scroll-margin-block: 1rem 52dvh }
}

@media (max-width: 44rem) {
  section { --unit: calc((100cqw - 1.1rem) / var(--sheet-width)) }
}

/* High contrast would replace a panel's paper, and not its ink. The edge and the selection are in
   that ink, since a color of the person's theme might not show on the paper. */
@media (forced-colors: active) {
  .paper { forced-color-adjust: none; box-shadow: inset 0 0 0 1px var(--ink) }
  .block[aria-current="true"], .block:focus-visible { outline: 3px solid var(--ink) }
}
