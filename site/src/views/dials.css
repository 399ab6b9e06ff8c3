.dial {
  display: grid;
  grid-template-columns: minmax(0, 1fr) auto;
  align-items: center;
  gap: 0 0.5rem;
  font-size: 0.93rem;
}

.name { overflow-wrap: anywhere }
b { font-weight: 600; font-variant-numeric: tabular-nums }
input { grid-column: 1 / -1; width: 100%; min-height: 1.5rem; margin: 0 }
