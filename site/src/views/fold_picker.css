.fold-picker { display: grid; gap: 0.4rem; align-content: center; padding: 0.75rem; background: #0002 }

button {
  display: flex;
  align-items: center;
  justify-content: start;
  gap: 0.6rem;
  padding: 0.6rem 0.75rem 0.6rem 0.6rem;
  border-radius: 0.6rem;
  color: inherit;
  text-align: start;
}

button:hover { background: #ffffff1a }
button[aria-pressed="true"] { background: var(--cream); color: var(--mat) }
b { font-size: 1rem }
small { display: block; color: inherit; font-size: 0.75rem; opacity: 0.85 }

svg { flex: none; width: 2.75rem; height: 2.75rem }
path { fill: #fff; stroke: #12302b; stroke-width: 1.3; stroke-linejoin: round }
.shaded { fill: var(--highlight) }

@media (max-width: 44rem) {
  .fold-picker { grid-template-columns: repeat(4, 1fr); padding: 0.5rem }
  button { flex-direction: column; gap: 0; padding: 0.3rem }
  b { font-size: 0.85rem }
  small { display: none }
}
