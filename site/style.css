@import "stet/look";

@palette { color: #0f766e; gray: warm }

:root {
  --radius: 8px;
  --font-size: 15px;
  --font-heading: Charter, "Iowan Old Style", Georgia, "Liberation Serif", serif;

  /* Low and high have these colors everywhere, and violet means "mixed". */
  --low: light-dark(#2563a8, #8ab8ee);
  --low-soft: light-dark(#e6eff9, #1c2c40);
  --high: light-dark(#9a4a06, #f3b56b);
  --high-mark: light-dark(#d97d10, #f3b56b);
  --high-soft: light-dark(#fdebd2, #402c14);
  --mixed: light-dark(#7236c4, #c4a3f7);
  --mixed-soft: light-dark(#f3ecfd, #2c2340);
  --paper: light-dark(#f6f4ef, #141312);

  --page-margin: clamp(0.6rem, 2.2vw, 2rem);

  /* This is 1 where a table of runs is short of room. */
  --tight: 0;
}

html, body { background: var(--paper) }

h1, h2 { font-family: var(--font-heading); letter-spacing: 0 }
h1 { font-size: 2rem; line-height: 1.15; overflow-wrap: anywhere }
h2 { font-size: 1.3rem }
h3 { font-family: var(--font-sans); font-size: 1rem }
h1, h2, h3, p { margin: 0 }

.app { max-width: 96rem; margin-inline: auto; padding: 0 var(--page-margin) 2rem }
.app > .alert { margin-bottom: 1rem }
.app > main { margin-inline: auto; padding: 0 }

.top {
  display: flex;
  align-items: center;
  gap: 0.5rem;
  min-height: 3.25rem;
  margin-bottom: 0.9rem;
  border-bottom: 1px solid var(--border);
}

.top .brand {
  display: flex;
  align-items: center;
  gap: 0.6rem;
  margin-inline-end: auto;
  font-weight: 600;
}

.logo { flex: none; width: 1.5rem; fill: var(--low) }
.logo .high { fill: var(--high-mark) }
.logo rect { fill: none; stroke: var(--input); stroke-width: 1.5 }

.panel {
  min-width: 0;
  background: var(--card);
  border: 1px solid var(--border);
  border-radius: 12px;
}

.level {
  display: inline-flex;
  align-items: baseline;
  gap: calc(0.4em - 0.2em * var(--tight));
  min-width: calc(3.4em - 1em * var(--tight));
  padding: 0.05em calc(0.5em - 0.2em * var(--tight));
  font-size: calc(1em - 0.1em * var(--tight));
  border-radius: 5px;
  color: var(--low);
  background: var(--low-soft);
  font-variant-numeric: tabular-nums;
  white-space: nowrap;
}

/* The marks are shapes, so that they can't pass for signs, and they differ without color. */
.level::before { content: "▽" / "low"; font-size: 0.8em; line-height: 1 }
.level.high { color: var(--high); background: var(--high-soft) }
.level.high::before { content: "▲" / "high" }

/* A table of runs has many narrow columns, so its headings wrap. */
.runs { --row-background: var(--card); background: var(--card) }
.runs :is(th, td) { height: auto; padding: 0.17rem calc(0.45rem - 0.25rem * var(--tight)) }
.runs :is(th, td):first-child { min-width: 0; padding-inline: calc(0.6rem - 0.3rem * var(--tight)) }

.runs th {
  padding-block: 0.3rem;
  vertical-align: top;
  font-size: calc(0.8rem - 0.1rem * var(--tight));
  line-height: 1.2;
}

.runs th, .runs th * { height: auto; overflow: visible; white-space: normal; text-align: start }
.runs th button { gap: 0.2rem }

/* On paper the data table does away with its buttons' boxes, since a browser wouldn't repeat them
   on later pages. So a heading's button is only laid out on a screen. */
@media screen {
  .runs th [data-letter] {
    display: grid;
    grid-template-columns: auto 1fr;
    justify-items: start;
    width: min-content;
    min-width: 100%;
  }

  .runs th [data-letter] > :not(svg) { grid-area: 2 / 1 / 3 / 3; min-width: min-content }
}

.letters, .runs [data-letter]::before {
  flex: none;
  padding: 0.1em 0.35em;
  border-radius: 4px;
  color: var(--muted-foreground);
  background: var(--secondary);
  font: 600 0.75rem/1.3 ui-monospace, "Liberation Mono", monospace;
  white-space: nowrap;
}

.runs [data-letter]::before { content: attr(data-letter) / "" }

.figure { text-align: end; font-variant-numeric: tabular-nums }
.figure b { font-weight: 600 }
.figure small { color: var(--muted-foreground); font-size: 0.78rem }

.lead { display: grid; gap: 0.2rem }
.lead p { font-size: 0.9rem }
.footnote { color: var(--muted-foreground); font-size: 0.82rem }

/* Radio buttons that are drawn as cards. */
.choices {
  display: grid;
  grid-template-columns: repeat(auto-fit, minmax(var(--choice-width, 10rem), 1fr));
  gap: 0.5rem;
}

.choices .choice {
  display: grid;
  grid-template-columns: auto minmax(0, 1fr);
  align-content: start;
  align-items: center;
  gap: 0.15rem 0.5rem;
  margin: 0;
  padding: 0.6rem 0.75rem;
  border: 1px solid var(--border);
  border-radius: 10px;
  cursor: pointer;
}

.choice input { margin: 0 }
.choices .choice b { grid-area: 1 / 2 }
.choices .choice small { grid-column: 1 / -1; margin: 0; line-height: 1.3 }
.choices .choice:has(:checked) { border-color: var(--chart-1); background: var(--selected) }
.choices .choice:has(:disabled) { opacity: 0.55; cursor: not-allowed }

@media (max-width: 40rem) {
  h1 { font-size: 1.6rem }
  .top .brand span { display: none }
  .runs { --tight: 1 }
}

/* A printout is the run sheet alone, to take to the bench. */
@media print {
  html, body { background: none }
  .app { padding: 0 }
  .top { display: none }
  .runs [data-letter]::before { display: block; width: fit-content }
}
