.predicted { display: flex; align-items: baseline; gap: 0.4rem }
.predicted button { font-weight: 600; font-variant-numeric: tabular-nums }
.unsettled { color: var(--mixed) }
