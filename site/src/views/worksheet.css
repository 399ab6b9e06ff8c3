.worksheet {
  display: grid;
  grid-template-columns: fit-content(62%) minmax(0, 1fr);
  align-items: start;
  gap: 1rem 1.25rem;
}

.many-settings { --tight: 1 }

.worksheet > header {
  grid-column: 1 / -1;
  display: flex;
  flex-wrap: wrap;
  align-items: center;
  justify-content: space-between;
  gap: 0.5rem 1rem;
}

hgroup p { color: var(--muted-foreground) }
hgroup b { color: var(--foreground); font-weight: 500 }
.tools { --gap: 0.25rem }

.sheet { position: sticky; top: 0.75rem; min-width: 34rem; overflow: hidden }

.sheet > header {
  display: flex;
  align-items: center;
  justify-content: space-between;
  gap: 1rem;
  padding: 0.75rem 1rem;
}

.progress { font-size: 0.9rem }

@media (max-width: 60rem) {
  .worksheet { grid-template-columns: minmax(0, 1fr) }
  .sheet { position: static; min-width: 0 }
}

/* On a phone the sheet takes the page's margins too, so that its columns fit. */
@media screen and (max-width: 40rem) {
  .sheet { margin-inline: calc(-1 * var(--page-margin)); border-inline: 0; border-radius: 0 }
}

@media print {
  .worksheet { display: block }
  hgroup p { overflow-wrap: anywhere }
  .sheet { position: static; min-width: 0; overflow: visible; margin-top: 1rem; border: 0 }
  .sheet > header, .tools, .worksheet > :global(.findings) { display: none }
}
