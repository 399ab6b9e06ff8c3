.plot {
  display: grid;
  align-content: start;
  gap: 0.2rem;
  margin: 0;
  padding: 0.6rem;
  background: var(--card);
  border-radius: 8px;
}

figcaption { margin: 0; color: var(--foreground); font-size: 0.85rem }
svg { width: 100%; max-width: 18rem; margin-inline: auto; overflow: visible }
text { fill: var(--muted-foreground); font-size: 11px }
.tick { text-anchor: middle }
.scale { text-anchor: end }
.grid { stroke: var(--border) }

.series { color: var(--chart-1); fill: currentColor }
.series line { stroke: currentColor; stroke-width: 2.5; stroke-linecap: round }
.series circle { opacity: 0.55 }
.low { color: var(--low) }
.high { color: var(--high-mark) }

/* The low line is dashed, so that the two can be told apart without their colors. */
.series.low line { stroke-dasharray: 5 6 }

.keys { color: var(--muted-foreground); font-size: 0.8rem; text-align: center }
.keys span { margin-inline-start: 0.3rem; white-space: nowrap }
.keys .high { color: var(--high) }

.keys span::before {
  content: "";
  display: inline-block;
  width: 1.1rem;
  margin-inline-end: 0.25rem;
  border-top: 2.5px solid;
  vertical-align: middle;
}

.keys .low::before { border-top-style: dashed }
.keys .high::before { border-color: var(--high-mark) }
