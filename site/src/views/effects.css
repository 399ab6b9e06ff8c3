.effects { margin: 0 -0.5rem; padding: 0; list-style: none }
.effects > li { margin: 0; border-top: 1px solid var(--border); --fill: var(--input) }
.effects > [data-verdict="stands_out"] { --fill: var(--chart-1) }
.effects > .mixed[data-verdict="stands_out"] { --fill: var(--mixed) }
.effects > [data-verdict="within_noise"] { color: var(--muted-foreground) }

.effect {
  display: grid;
  grid-template-columns: minmax(0, 1.2fr) minmax(0, 1fr) 6.4rem 1rem;
  align-items: center;
  gap: 0.6rem;
  width: 100%;
  padding: 0.4rem 0.5rem;
  color: inherit;
  font-size: 0.93rem;
  text-align: start;
}

.effect:hover, .open { background: var(--paper); border-radius: 8px }
.effect > :global(svg:last-child) { color: var(--muted-foreground) }
.open .effect > :global(svg:last-child) { rotate: 180deg }

.bar { width: 100%; height: 1.5rem }
.bar .band { fill: var(--accent) }
.bar .size { fill: var(--fill); transition: x 0.25s, width 0.25s }
.bar line { stroke: var(--input) }

.average { display: grid; gap: 0.4rem; font-size: 0.93rem }

.legend {
  display: flex;
  flex-wrap: wrap;
  gap: 0.2rem 1rem;
  margin: 0;
  padding: 0;
  list-style: none;
  font-size: 0.82rem;
}

.legend li { display: flex; align-items: center; gap: 0.4rem; margin: 0 }
.key { flex: none; width: 0.9rem; height: 0.7rem; border-radius: 2px; background: var(--chart-1) }
.key.mixed { background: var(--mixed) }
.key.band { background: var(--accent) }

@container (max-width: 31rem) {
  .effect { grid-template-columns: minmax(0, 1fr) 6.4rem 1rem; row-gap: 0.2rem }
  .effect > :global(.blend) { grid-column: 1 / -1 }
}
