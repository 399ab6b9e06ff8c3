.mixed-with-shifts :global(.letters) { color: var(--mixed); background: var(--mixed-soft) }

.shifts { display: grid; gap: 0.3rem }
ul { margin: 0; padding: 0; list-style: none }

/* The figures line up with the effects', which have a chevron after them. */
.shift {
  display: grid;
  grid-template-columns: minmax(0, 1fr) auto;
  align-items: center;
  gap: 0.6rem;
  margin: 0;
  padding-block: 0.4rem;
  padding-inline-end: 1.6rem;
  border-top: 1px solid var(--border);
  font-size: 0.93rem;
}
