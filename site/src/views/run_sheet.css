.run-sheet { border-width: 1px 0 0; border-radius: 0 }
.run-sheet :global(th:first-child) { width: 1% }

@media screen {
  .run-sheet { max-height: calc(100dvh - 6.5rem) }
}

.run-number { color: var(--muted-foreground); font-variant-numeric: tabular-nums }
.run-number.follow-up { color: var(--mixed); font-weight: 600 }

.result-field { display: grid; grid-template-columns: 5.5rem auto; align-items: center; justify-content: start; gap: 0 0.15rem }

.result-field input {
  min-height: 0;
  height: 1.8rem;
  padding: 0 0.5rem;
  text-align: end;
  font-variant-numeric: tabular-nums;
}

.result-field input:placeholder-shown { border-style: dashed }
.result-field button { min-height: 0; height: 1.8rem; color: var(--muted-foreground) }
.result-field small { grid-column: 1 / -1 }
.left-out input { color: var(--muted-foreground); background: var(--secondary) }
.left-out input:not(:placeholder-shown) { text-decoration: line-through }
