.relabel { width: 36rem }

h2 { margin-bottom: 0.6rem }

/* A long list scrolls by itself, so that the question stays in view with its answers. */
.changes { margin-block: 0.6rem; max-height: 40dvh; overflow-y: auto; overflow-wrap: anywhere }

footer { flex-wrap: wrap }
