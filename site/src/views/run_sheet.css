.run-sheet { border-width: 1px 0 0; border-radius: 0 }
.run-sheet :global(th:first-child) { width: 1% }

@media (max-width: 40rem) {
  .result-field { --field-width: 4.2rem }
}

@media screen and (max-width: 40rem) {
  .run-sheet :global(:is(th, td):not(:first-child)) { padding-inline: 0.125rem }

  /* A touch screen would widen this, at the cost of the last setting's column. */
  .result-field button { min-width: 0; max-width: 1.8rem }
}

@media screen {
  /* The results stay in view while a wide sheet scrolls sideways. */
  .run-sheet :global(:is(th, td):last-child) {
    position: sticky;
    inset-inline-end: 0;
    width: 1%;
    background: var(--row-background);
  }

  .run-sheet :global(th:last-child) { z-index: 3 }
  .run-sheet { max-height: calc(100dvh - 6.5rem) }
  .printed-result { display: none }
}

.run { display: flex; align-items: center; justify-content: space-between; gap: 0.1rem }
.run button { width: 1.5rem; min-width: 0; min-height: 0; height: 1.8rem; color: var(--input) }
.run button.joins, tr:is(:hover, :focus-within) .run button { color: var(--muted-foreground) }

.run-number { color: var(--muted-foreground); font-variant-numeric: tabular-nums }
.run-number.follow-up { color: var(--mixed); font-weight: 600 }

.batch {
  display: block;
  width: fit-content;
  padding: 0.05em 0.5em;
  border-radius: 5px;
  font-variant-numeric: tabular-nums;
}

.batch.even { background: var(--secondary) }

.result-field {
  display: grid;
  grid-template-columns: var(--field-width, 5.5rem) auto;
  align-items: center;
  justify-content: start;
  gap: 0 0.15rem;
}

.result-field input {
  min-height: 0;
  height: 1.8rem;
  padding: 0 0.5rem;
  text-align: end;
  font-variant-numeric: tabular-nums;
}

.result-field input:placeholder-shown { border-style: dashed }
.result-field button { min-height: 0; height: 1.8rem; color: var(--muted-foreground) }

.result-field small {
  grid-column: 1 / -1;
  width: 0;
  min-width: 100%;
  text-align: start;
  white-space: normal;
}

.left-out input { color: var(--muted-foreground); background: var(--secondary) }
.left-out input:not(:placeholder-shown) { text-decoration: line-through }

/* Paper can't be scrolled, so the sheet has to fit its width, whatever the wording. The type is as
   large as leaves 7em for each setting and 12em for the other columns. For eight settings on A4,
   that's nearly 8 points. */
@media print {
  .run-sheet { margin: 0; padding: 0; font-size: min(1rem, 100vw / (7 * var(--settings) + 12)) }
  .run-sheet :global(:is(th, td)), .run-sheet :global(:is(th, td):first-child) {
    padding-inline: 0.25em;
  }

  .run-sheet :global(tr) { break-inside: avoid }
  .run-sheet :global(th) { font-size: min(0.8rem, 1em) }
  .run-sheet :global(.level), .run-sheet :global(.level::before) { font-size: 1em }
  .run-sheet :global(th svg), .run button, .result-field button { display: none }

  /* Any word can be broken, but each column has room for a number or a short word. */
  .run-sheet :global(:is([data-letter], .level, th:last-child)) { overflow-wrap: anywhere }
  .run-sheet :global(td:has(.level)) { min-width: 7em }
  .run-sheet :global(.level) { gap: 0.2em; min-width: 0; padding-inline: 0; white-space: normal }

  .result-field { grid-template-columns: minmax(5.5em, max-content); text-align: start }
  .result-field input { width: 5.5em }
  .result-field small { font-size: 1em }
  .result-field:has(.printed-result) input { display: none }
  .result-field :is(.printed-result, small) { white-space: normal; overflow-wrap: anywhere }
}
