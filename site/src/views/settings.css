.tuck { font-size: 0.8rem }

.themes { display: grid; grid-template-columns: repeat(5, 1fr); gap: 0.4rem }
button { display: grid; justify-items: center; gap: 0.35rem; font-size: 0.72rem; white-space: nowrap }

span {
  display: grid;
  place-items: center;
  width: 2.5rem;
  height: 2.5rem;
  border: 1px solid var(--border);
  border-radius: 50%;
  font: 700 1rem Helvetica, Arial, sans-serif;
  forced-color-adjust: none;
}

.serif { font-family: "Times New Roman", Times, serif }
[aria-pressed="true"] span { outline: 2px solid var(--primary-text); outline-offset: 2px }
