.model { display: grid; grid-template-columns: minmax(0, 1fr) 11rem; height: 100% }

.scene { container-type: size; perspective: 340cqh; cursor: grab; touch-action: pan-y; user-select: none }
.scene:active { cursor: grabbing }

/* --unit is how long a tenth of a millimeter is on the screen. */
.leaves {
  --unit: min(84cqh / var(--sheet-height), 92cqw / var(--sheet-width));
  position: absolute;
  top: 52%;
  left: 50%;
  transform: rotateX(-9deg) rotateY(-7deg);
  transform-style: preserve-3d;
}

.leaf {
  position: absolute;
  width: calc(var(--width) * var(--unit));
  height: calc(var(--sheet-height) * var(--unit));
  transform:
    translate3d(calc(var(--x) * var(--unit)), -50%, calc(var(--z) * var(--unit)))
    rotateY(calc(var(--angle) * -1deg));
  transform-origin: left;
  transform-style: preserve-3d;
}

/* This is the leaf's shadow on the mat. */
.leaf::before {
  content: "";
  position: absolute;
  inset: calc(100% - 2.9rem) -12% auto;
  height: 6rem;
  background: radial-gradient(closest-side, #0007, transparent);
  transform: rotateX(90deg);
}

.face { position: absolute; inset: 0; backface-visibility: hidden }
.face.outside { transform: rotateY(180deg) }
.face svg { display: block; width: 100%; height: 100% }
.panel-number { position: absolute; right: 0.1rem; bottom: 0.1rem; scale: 0.85 }

.face::after {
  content: "";
  position: absolute;
  inset: 0;
  background: linear-gradient(90deg, #2a1c0018, transparent 22%) rgb(42 28 0 / calc(var(--slant) * 0.15));
  pointer-events: none;
}

.steps { display: grid; align-content: center; padding: 2.75rem 0.75rem 0.5rem 0 }
button { display: flex; align-items: center; gap: 0.5rem; padding: 0.45rem 0.6rem; border-radius: 0.5rem; color: inherit }
button:hover { background: #ffffff1a }
.step { justify-content: start }
.step::before { content: ""; width: 0.7rem; height: 0.7rem; border: 2px solid; border-radius: 50% }
.step[aria-pressed="true"] { color: var(--highlight) }
.step[aria-pressed="true"]::before { background: currentColor }
.play { justify-content: center; margin-top: 0.75rem; border: 1px solid #fff6 }
small { margin-top: 0.3rem; color: inherit; font-size: 0.75rem; text-align: center; opacity: 0.85 }

@media (max-width: 44rem) {
  .model { grid-template: minmax(0, 1fr) auto / minmax(0, 1fr); padding-top: 2.5rem }
  .steps { display: flex; justify-content: space-evenly; padding: 0.25rem }
  .step {
    flex-direction: column;
    flex-shrink: 1;
    gap: 0.2rem;
    padding: 0.4rem 0.2rem;
    font-size: 0.75rem;
    text-align: center;
    white-space: normal;
  }

  .play, small { display: none }
}
