#!/usr/bin/env node
// The marks for low and high come from the style sheet, which a page test doesn't read back.
import assert from "node:assert/strict";
import { withTab } from "./chromium.mjs";

// Each level in a table as it's drawn, with what the styles put before and after it.
function levelsIn(table) {
  const added = (level, side) => getComputedStyle(level, side).content.match(/^"(.*?)"/)?.[1] ?? "";
  return [...document.querySelectorAll(`${table} .level`)]
    .map((level) => added(level, "::before") + level.innerText + added(level, "::after"));
}

// Every low has one geometric shape and every high another, and nothing else is added to a value.
async function checkMarks(tab, table) {
  const shown = new Set(await tab.run(levelsIn, table));
  const markOf = (value) => [...shown].find((level) => level.endsWith(value))?.replace(value, "");
  const [low, high] = [markOf("18"), markOf("25")];
  for (const mark of [low, high]) assert.match(mark, /^[\u25a0-\u25ff]$/, `${table} has ${mark}`);
  assert.notEqual(low, high);
  assert.deepEqual(shown, new Set([`${low}-20`, `${high}-5`, `${low}18`, `${high}25`]));
}

await withTab(async (tab) => {
  await tab.click("New experiment");
  await tab.type("Result", "Frost");
  for (const [letter, name, low, high] of [["A", "Freezer", "-20", "-5"], ["B", "Room", "18", "25"]]) {
    await tab.type(`Name of setting ${letter}`, name);
    await tab.type(`Low value of setting ${letter}`, low);
    await tab.type(`High value of setting ${letter}`, high);
  }

  await tab.click("4 runs");
  await tab.click("Lay out the run sheet");
  await tab.type("Result of run 1", "3");

  await checkMarks(tab, ".run-sheet");
  await tab.click("Predict");
  await checkMarks(tab, ".ranking");
  await tab.click("Follow up");
  await checkMarks(tab, ".proposed");
  await tab.send("Emulation.setEmulatedMedia", { media: "print" });
  await checkMarks(tab, ".run-sheet");
});
