.choices { --choice-width: 8rem }
h3 { margin-top: 0.4rem }

.preview {
  display: flex;
  flex-wrap: wrap;
  align-items: center;
  gap: 0.75rem 2.5rem;
  padding: 0.9rem 1.1rem;
  background: var(--paper);
  border-radius: 10px;
}

.preview > :global(.footnote) { flex: 1 1 14rem }
