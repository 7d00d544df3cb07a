.tray { display: flex; flex-wrap: wrap; align-items: center; gap: 0.35rem }
h2 { flex: 1 1 12rem; font-size: 0.9rem; line-height: 1.15 }
button { border: 1px solid var(--border); background: var(--card); cursor: grab; touch-action: none; user-select: none }
button:hover { border-color: var(--selection) }

.carried {
  position: fixed;
  z-index: 10;
  display: flex;
  align-items: center;
  gap: 0.4rem;
  padding: 0.6rem 0.9rem;
  border-radius: 0.5rem;
  background: var(--mat);
  color: var(--cream);
  box-shadow: 0 8px 20px #0005;
  transform: translate(-50%, -60%) rotate(-3deg);
  pointer-events: none;
}

@media (max-width: 76rem) {
  h2 { flex-basis: 100% }
}
