@import "stet/look";

@palette { color: #1f6257; gray: warm }

:root {
  --font-heading: Georgia, "Times New Roman", serif;
  --mat: #24544c;
  --cream: #fbf6ea;
  --highlight: #ffd98a;
  --alarm: #d11a2a;
}

@media screen {
  body { background: color-mix(in srgb, var(--background) 90%, #a8946c) }
}

h2 { margin: 0; font-size: 1.15rem }
