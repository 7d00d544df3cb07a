/* These fonts all have the widths in rules/fonts.stet. */
text { font-family: Helvetica, Arial, "Liberation Sans", sans-serif; font-weight: 400; text-rendering: geometricPrecision }
.font-serif_bold, .font-serif_italic { font-family: "Times New Roman", Times, "Liberation Serif", serif }
.font-sans_bold, .font-serif_bold { font-weight: 700 }
.font-serif_italic { font-style: italic }

/* A line that begins in Hebrew or Arabic runs from right to left. */
text { unicode-bidi: plaintext }

.tone-ink { fill: var(--ink) }
.tone-accent { fill: var(--accent-ink) }
.tone-faint { fill: color-mix(in srgb, var(--accent-ink) 16%, var(--ground)) }
.tone-reversed { fill: var(--ground) }

.drawing { color: var(--accent-ink) }
.drawing :global(svg) { width: 44px; height: 44px }
.motif :global(svg) { width: 48px; height: 48px; stroke-width: 1.25 }
.rays { fill: none; stroke: var(--accent-ink); stroke-width: 6; stroke-dasharray: 0.3 1.7 }

.cut-line {
  fill: color-mix(in srgb, var(--accent-ink) 6%, var(--ground));
  stroke: var(--accent-ink);
  stroke-width: 4;
  stroke-dasharray: 20 14;
}
