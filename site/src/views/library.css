.library { display: grid; grid-template-columns: minmax(0, 1fr); gap: 1rem; max-width: 60rem }

header {
  display: flex;
  flex-wrap: wrap;
  align-items: center;
  justify-content: space-between;
  gap: 0.5rem;
}

h2 { margin-top: 1rem }

.saved { margin: 0; padding: 0; list-style: none; overflow: hidden; outline: none }
.saved li { display: flex; align-items: center; margin: 0; padding-inline-end: 0.6rem }
.saved li + li { border-top: 1px solid var(--border) }
.saved li:has(.open:hover) { background: var(--muted) }
.saved .none { padding: 1.5rem }

.open {
  display: grid;
  flex: 1;
  justify-content: start;
  gap: 0.1rem;
  padding: 0.7rem 1.1rem;
  text-align: start;
  overflow-wrap: anywhere;
  outline-offset: -3px;
}

.examples { display: grid; grid-template-columns: repeat(auto-fit, minmax(17rem, 1fr)); gap: 1rem }
.example { display: grid; grid-template-rows: auto auto 1fr auto; gap: 0.6rem; padding: 1.1rem }
.example p { font-size: 0.93rem }
