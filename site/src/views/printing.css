.print-dialog { width: 48rem; max-width: calc(100vw - 1.5rem) }

.proofs, .advice { display: grid; grid-template-columns: 1fr 1fr; gap: 1rem; margin-block: 1rem }
.proofs { padding: 1rem; border-radius: 0.6rem; background: var(--mat) }
.proofs svg { width: 100%; height: auto }

.stack { --gap: 0.5rem; align-content: start }
ol { padding: 0; list-style: none }

.reminders {
  padding: 0.6rem 0.75rem 0.6rem 1.75rem;
  border-radius: 0.5rem;
  background: color-mix(in srgb, var(--alarm) 11%, var(--card));
  overflow-wrap: anywhere;
}

.fold-mark { stroke: #8a8a8a; stroke-width: 3 }
.fold-number { fill: #777; font-size: 24px }

.printout svg { display: block; max-width: none; break-inside: avoid }
.printout svg + svg { break-before: page }

@media screen {
  .printout { display: none }
}

@media (max-width: 44rem) {
  .advice { grid-template-columns: 1fr }
}
