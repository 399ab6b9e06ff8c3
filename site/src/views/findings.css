.findings { container-type: inline-size }
.findings :global(.finding) { display: grid; grid-template-columns: minmax(0, 1fr); gap: 0.9rem; padding: 1rem 1.25rem 1.25rem }
.no-results { max-width: 26rem; margin: 3rem auto; text-align: center }
