.predicted { display: flex; align-items: baseline; gap: 0.5rem; min-width: 8.5rem }
.predicted button { font-weight: 600; font-variant-numeric: tabular-nums }
.unsettled { color: var(--mixed) }
