.detail { display: grid; gap: 0.5rem; padding: 0.2rem 0.5rem 0.6rem; color: var(--foreground) }
.meaning { font-size: 0.9rem }

.plots {
  display: grid;
  grid-template-columns: repeat(auto-fit, minmax(min(13.5rem, 100%), 1fr));
  gap: 0.5rem;
}
