@import "stet/look";

@palette { color: #1f6257; gray: warm }

:root {
  --font-heading: Georgia, "Times New Roman", serif;
  --mat: #24544c;
  --cream: #fbf6ea;
  --highlight: #ffd98a;
  --selection: #2f9e8b;
  --alarm: #ee3345;
}

@media screen {
  body { background: color-mix(in srgb, var(--background) 90%, #a8946c) }
}

h2 { margin: 0; font-size: 1.15rem }
[role="alertdialog"] h2 { margin-bottom: 1rem }
label.inline { display: grid; grid-template-columns: 5rem minmax(0, 1fr); align-items: center }
label.inline > * { grid-area: 1 / 2; margin: 0 }

/* A panel's place in the order of discovery, which looks the same wherever it's shown. */
.panel-number {
  display: inline-grid;
  flex: none;
  place-items: center;
  width: 1.15rem;
  height: 1.15rem;
  border-radius: 50%;
  background: var(--highlight);
  color: #3b2a00;
  font-size: 0.72rem;
  font-weight: 700;
  line-height: 1;
}

/* Paper is white, even on a device that's in dark mode. */
@media print {
  :root, body { background: #fff; color-scheme: light }
}

@page a4 { size: 297mm 210mm; margin: 0 }
@page letter { size: 279.4mm 215.9mm; margin: 0 }
@page legal { size: 355.6mm 215.9mm; margin: 0 }

:root:has(.paper-a4) { page: a4 }
:root:has(.paper-letter) { page: letter }
:root:has(.paper-legal) { page: legal }
