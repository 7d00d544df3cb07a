.shadow { color: #76849b }
.harmful { color: var(--alarm) }
.hole { fill: currentColor; fill-opacity: 0.07; stroke: currentColor; stroke-width: 6; stroke-dasharray: 6 16 }
text { fill: currentColor; font-size: 52px; text-anchor: middle }
.lost { fill: var(--alarm); fill-opacity: 0.25 }

/* A tint alone could be taken for part of a picture. */
.whole { stroke: var(--alarm); stroke-width: 14 }
