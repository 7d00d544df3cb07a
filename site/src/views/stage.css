.stage {
  --ring: var(--highlight);
  display: grid;
  grid-template-columns: auto minmax(0, 1fr);
  min-height: clamp(20rem, 41vh, 32rem);
  overflow: hidden;
  border-radius: 0.9rem;
  color: var(--cream);
  background:
    linear-gradient(#ffffff0d 1px, transparent 1px) center / 1.5rem 1.5rem,
    linear-gradient(90deg, #ffffff0d 1px, transparent 1px) center / 1.5rem 1.5rem,
    radial-gradient(at 60% 40%, #35746a, var(--mat) 75%);
}

.preview { container-type: size }

@media (max-width: 44rem) {
  .stage { grid-template: auto 21rem / minmax(0, 1fr) }
}
