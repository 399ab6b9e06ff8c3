.predict {
  display: grid;
  grid-template-columns: repeat(auto-fit, minmax(min(15rem, 100%), 1fr));
  align-items: start;
  gap: 1rem 1.5rem;
}

.dials { display: grid; gap: 0.6rem }

.forecast {
  display: grid;
  gap: 0.3rem;
  padding: 0.9rem 1.1rem;
  background: var(--paper);
  border-radius: 10px;
}

.forecast > p {
  display: flex;
  align-items: center;
  justify-content: space-between;
  gap: 0.5rem;
  font-size: 0.9rem;
}

output { font: 700 2.4rem/1.1 var(--font-heading); overflow-wrap: anywhere }

.gauge { width: 100%; height: 38px; overflow: visible }
.gauge .axis { stroke: var(--border) }
.gauge .seen { stroke: var(--muted-foreground); stroke-width: 1.5 }
.gauge .noise { stroke: color-mix(in srgb, var(--input) 45%, transparent); stroke-width: 12 }
.gauge .doubt { stroke: var(--mixed); stroke-width: 5 }
.gauge circle { fill: var(--chart-1); stroke: var(--paper); stroke-width: 2 }

ul { margin: 0; padding: 0; list-style: none }
li { display: flex; align-items: baseline; gap: 0.4rem; margin: 0 }

.ranges { font-size: 0.82rem }
.ranges i { flex: none; width: 0.9rem; height: 0.6rem }
.ranges .doubt { height: 0.3rem; background: var(--mixed); translate: 0 -0.1rem }
.ranges .noise { background: color-mix(in srgb, var(--input) 45%, transparent) }
.ranges .seen { border-inline: 1.5px solid var(--muted-foreground); scale: 0.5 1 }

.doubts {
  display: grid;
  gap: 0.45rem;
  padding: 0.75rem 1rem;
  background: var(--mixed-soft);
  border-radius: 10px;
  font-size: 0.88rem;
}

.doubts h3 { color: var(--mixed); font-size: 0.93rem }
.doubts ul { padding-inline-start: 0.6rem; border-inline-start: 2px solid var(--mixed) }
.doubts details { margin: 0; padding: 0; border: 0 }
.doubts details ul { margin-top: 0.45rem }
.doubts li > :is(b, .muted) { flex: none; font-variant-numeric: tabular-nums }
.doubts :global(.letters) { color: var(--mixed); background: var(--card) }
