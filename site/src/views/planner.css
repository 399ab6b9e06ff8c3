.planner { display: grid; grid-template-columns: minmax(0, 1fr); gap: 1rem; max-width: 52rem }
form { display: grid; grid-template-columns: minmax(0, 1fr); gap: 0; max-width: none }

section {
  display: grid;
  gap: 0.6rem;
  padding: 1.1rem clamp(0.75rem, 3vw, 1.5rem);
  border-bottom: 1px solid var(--border);
}

input, select { width: 100%; min-width: 0 }
input::placeholder { font-style: italic; opacity: 0.7 }

.response { display: grid; grid-template-columns: 2fr 1fr 1.7fr 2fr; gap: 0.5rem }

.settings { display: grid; gap: 0.4rem; outline: none }

.setting {
  display: grid;
  grid-template-columns: 1.2rem 3fr 1.5fr 1.5fr 1.2fr 2.25rem;
  align-items: center;
  gap: 0.5rem;
}

.letters { padding-inline: 0; text-align: center }
.captions { font-size: 0.9rem; font-weight: 500 }
.low { background: var(--low-soft) }
.high { background: var(--high-soft) }
.add { justify-self: start }
.complaint { font-size: 0.9rem }
.settings .complaint { margin-inline-start: 1.7rem }

footer {
  border: 0;
  display: flex;
  flex-wrap: wrap;
  align-items: center;
  justify-content: end;
  gap: 0.5rem;
  margin: 0;
  padding: 1rem clamp(0.75rem, 3vw, 1.5rem);
}

footer p { flex: 1 1 14rem }

@media (max-width: 40rem) {
  .response { grid-template-columns: 1fr 1fr }
  .setting { gap: 0.25rem }
  .setting input { padding-inline: 0.4rem }
}
