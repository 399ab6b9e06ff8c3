#!/usr/bin/env node
// Prints run sheets to PDF and reads the pages back. A page test has the print styles, but no pages.
import assert from "node:assert/strict";
import { withTab } from "./chromium.mjs";
import { pagesOf } from "./pdf.mjs";

const papers = { A4: [8.27, 11.69], Letter: [8.5, 11] };

// Each setting has a name, a low, a high and perhaps a unit.
const moulding = {
  result: ["Strength"],
  settings: [
    ["Resin", "Northfield Polymers", "Castlegate Chemicals"],
    ["Mould temperature", "180", "220", "°C"],
    ["Gate", "single edge gate", "double submarine gate"],
    ["Release agent", "silicone spray", "water-based wax"],
    ["Filler", "chopped glass fibre", "chopped carbon fibre"],
    ["Cooling", "air cooled on bench", "quenched in water"],
    ["Drying", "straight from the bag", "dried overnight at 80 °C"],
    ["Regrind", "virgin pellets only", "20% regrind added"],
  ],
};

async function layOut(tab, { result, settings }, runs, batches) {
  await tab.click("New experiment");
  await tab.fill("Result", result[0]);
  await tab.fill("Unit", result[1] ?? "");
  for (const [at, setting] of settings.entries()) {
    if (at >= 4) await tab.click("Add a setting");
    for (const [place, field] of ["Name", "Low value", "High value", "Unit"].entries()) {
      await tab.fill(`${field} of setting ${"ABCDEFGH"[at]}`, setting[place] ?? "");
    }
  }

  await tab.click(`${runs} runs`);
  await tab.click(batches === 1 ? "1 batch" : `${batches} batches`);
  await tab.click("Lay out the run sheet");
}

// What the paper has to say of each run. The page tests check that the screen has it right.
function runsOnScreen() {
  return [...document.querySelectorAll(".run-sheet tbody tr")].map((row) => {
    const mark = (cell) => (cell.matches(".high") ? "▲" : cell.matches(".level") ? "▽" : "");
    const cells = [...row.querySelectorAll(".run-number, .batch, .level")];
    const field = row.querySelector("input");
    const remark = field.readOnly ? "left out" : (row.querySelector(".danger")?.textContent ?? "");
    return cells.map((cell) => mark(cell) + cell.textContent).join("") + field.value + remark;
  });
}

// Wording may wrap anywhere, and a font may join two letters in one glyph.
const squeezed = (text) => text.normalize("NFKC").replace(/\s/g, "");
const textOf = (glyphs) => squeezed(glyphs.map(({ text }) => text).join(""));

// After its headings, each page has nothing but whole runs. They're all there, once and in order.
async function checkPrintout(tab, runCount) {
  const runs = (await tab.run(runsOnScreen)).map(squeezed);
  assert.equal(runs.length, runCount);
  for (const [paper, [paperWidth, paperHeight]] of Object.entries(papers)) {
    const { data } = await tab.send("Page.printToPDF", { paperWidth, paperHeight });
    const toCome = [...runs];
    for (const [at, glyphs] of pagesOf(Buffer.from(data, "base64")).entries()) {
      const [page, text] = [`${paper}, page ${at + 1}`, textOf(glyphs)];
      const start = text.indexOf(toCome[0]);
      assert.ok(start >= 0, `${page} lacks the run ${toCome[0]}`);
      let expected = text.slice(0, start);
      while (expected.length < text.length && toCome.length > 0) expected += toCome.shift();
      assert.equal(text, expected, `${page} doesn't hold whole runs`);
    }

    assert.deepEqual(toCome, [], `${paper} lacks some runs`);
  }
}

await withTab(async (tab) => {
  await layOut(tab, moulding, 16, 2);
  await tab.type("Result of run 1", "41.5");
  await tab.type("Result of run 2", "12");
  await tab.click("Leave out run 2");
  await checkPrintout(tab, 16);
});
