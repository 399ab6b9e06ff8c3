.map { display: grid; align-content: start; gap: 3px; margin: 0 }
figcaption { margin: 0 0 0.2rem; color: var(--foreground); font-size: 0.85rem; font-weight: 600 }
.cells { display: flex; gap: 3px }

/* It wraps at the width of the squares, and doesn't widen the map. */
.with-shifts { width: 0; min-width: 100%; margin-top: 0.2rem; color: var(--mixed); font-size: 0.82rem }

.cell {
  position: relative;
  display: grid;
  place-items: center;
  flex: none;
  width: var(--cell-size, 2rem);
  height: var(--cell-size, 2rem);
  border: 1px solid var(--border);
  border-radius: 5px;
  color: var(--muted-foreground);
  background: var(--card);
  font: 0.75rem/1 ui-monospace, "Liberation Mono", monospace;
  cursor: default;
  transition: background 0.25s;
}

.cell.single {
  border-color: var(--input);
  color: var(--foreground);
  font-size: 0.9rem;
  font-weight: 700;
}

.cell.mixed {
  border-color: transparent;
  color: light-dark(oklch(0.36 0.13 var(--hue)), oklch(0.92 0.06 var(--hue)));
  background: light-dark(oklch(0.87 0.09 var(--hue)), oklch(0.42 0.11 var(--hue)));
}

sub {
  position: absolute;
  inset: auto 2px 1px auto;
  font-size: 0.56rem;
  font-weight: 400;
  line-height: 1;
}
