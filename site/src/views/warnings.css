section { --gap: 0.6rem; outline: none }

.finding {
  --mood: #c07c00;
  display: grid;
  grid-template-columns: auto minmax(0, 1fr);
  gap: 0.5rem;
  padding: 0.7rem;
  border-radius: 0.5rem;
  background: color-mix(in srgb, var(--mood) 11%, var(--card));
}

.finding > :global(svg) { margin-top: 0.15rem; color: var(--mood) }
.cut { --mood: var(--alarm) }
.clear { --mood: var(--selection) }

p { margin: 0; font-size: 0.85rem; overflow-wrap: anywhere }
.row button:not(.ghost) { border: 1px solid var(--border); background: var(--card) }
.row { --gap: 0.25rem; grid-column: 1 / 3; justify-content: end }
