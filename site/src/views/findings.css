.findings { container-type: inline-size }
.findings > :global([role="tablist"]) { margin: 0; padding: 0.3rem 1.25rem 0 }

.finding {
  margin: 0;
  display: grid;
  grid-template-columns: minmax(0, 1fr);
  gap: 0.9rem;
  padding: 1rem 1.25rem 1.25rem;
}

.no-results { max-width: 26rem; margin: 3rem auto; text-align: center }
