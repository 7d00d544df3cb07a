.sides {
  display: grid;
  grid-template-columns: 1fr 1fr;
  gap: 2.5cqw;
  width: min(94cqw, (100cqh - 7rem) * 2.6);
  padding-top: 2.75rem;
}

figure { margin: 0 }
figcaption { margin: 0 0 0.4rem; color: inherit; font-size: 0.8rem; text-align: center }
svg { display: block; width: 100%; box-shadow: 0 6px 18px #0005 }

ol { display: flex; margin: 0.4rem 0 0; padding: 0; list-style: none }
li { flex-basis: 0; margin: 0; font-size: clamp(0.65rem, 1.2cqw, 0.8rem); line-height: 1.25; text-align: center }
small { display: block; color: var(--highlight); font-size: inherit }

.crease { stroke: #999; stroke-width: 6; stroke-dasharray: 30 24 }

@media (max-width: 44rem) {
  .sides { grid-template-columns: 1fr; width: min(90cqw, 20rem) }
}
