#!/usr/bin/env node
// Prints run sheets to PDF and reads the pages back. A page test has the print styles, but no pages.
import assert from "node:assert/strict";
import { withTab } from "./chromium.mjs";
import { pagesOf } from "./pdf.mjs";

const papers = { A4: [8.27, 11.69], Letter: [8.5, 11] };
const letters = "ABCDEFGH";

// Each setting has a name, a low, a high and perhaps a unit.
const moulding = {
  result: ["Strength"],
  settings: [
    ["Resin", "Northfield Polymers", "Castlegate Chemicals"],
    ["Mould temperature", "180", "220", "°C"],
    ["Gate", "single edge gate", "double submarine gate"],
    ["Release agent", "silicone spray", "water-based wax"],
    ["Filler", "chopped glass fibre", "chopped carbon fibre"],
    ["Cooling", "air cooled on bench", "quenched in water"],
    ["Drying", "straight from the bag", "dried overnight at 80 °C"],
    ["Regrind", "virgin pellets only", "20% regrind added"],
  ],
};

// The same numbers come every time, so that a failure repeats.
let seed = 1;
const below = (count) => (seed = (seed * 48271) % 2147483647) % count;
const oneOf = (choices) => choices[below(choices.length)];

const words = "of the dry wax glass cooled pellets overnight (sieved) µm".split(" ");
const phrase = (count) => Array.from({ length: count }, () => oneOf(words)).join(" ");
const wordings = [
  () => oneOf(words),
  () => phrase(3),
  () => phrase(9),
  () => "polytetrafluoroethylene",
  () => "W".repeat(1 + below(40)),
];

function anyPlan(settingCount) {
  const setting = (_, at) => {
    const wording = oneOf(wordings);
    const levels = below(3) ? [`${wording()} a`, `${wording()} b`] : ["-0.125", `${1 + below(1e6)}`];
    return [`${oneOf(wordings)()} ${at}`, ...levels, oneOf(["", "°C", "kg/m³"])];
  };
  const result = [oneOf([...wordings, () => "W".repeat(70)])(), oneOf(["", "m/s"])];
  return { result, settings: Array.from({ length: settingCount }, setting) };
}

const entries = ["7", "41.5", "-0.000000012345678901234", "jammed, so do it again on Tuesday"];

async function layOut(tab, { result, settings }, runs, batches) {
  await tab.click("New experiment");
  await tab.fill("Result", result[0]);
  await tab.fill("Unit", result[1] ?? "");
  for (const [at, setting] of settings.entries()) {
    if (at >= 4) await tab.click("Add a setting");
    for (const [place, field] of ["Name", "Low value", "High value", "Unit"].entries()) {
      await tab.fill(`${field} of setting ${letters[at]}`, setting[place] ?? "");
    }
  }

  await tab.click(`${runs} runs`);
  await tab.click(batches === 1 ? "1 batch" : `${batches} batches`);
  await tab.click("Lay out the run sheet");
}

function headingsFor({ result, settings }, batches) {
  const heading = (name, unit) => (unit ? `${name} (${unit})` : name);
  const columns = settings.map(([name, , , unit], at) => `${letters[at]} ${heading(name, unit)}`);
  return ["Run", batches > 1 ? "Batch" : "", ...columns, heading(...result)].join(" ");
}

// What the paper has to say of each run. The page tests check that the screen has it right.
function runsOnScreen() {
  return [...document.querySelectorAll(".run-sheet tbody tr")].map((row) => {
    const mark = (cell) => (cell.matches(".high") ? "▲" : cell.matches(".level") ? "▽" : "");
    const cells = [...row.querySelectorAll(".run-number, .batch, .level")];
    const field = row.querySelector("input");
    const remark = field.readOnly ? "left out" : (row.querySelector(".danger")?.textContent ?? "");
    return cells.map((cell) => mark(cell) + cell.textContent).join("") + field.value + remark;
  });
}

// Wording may wrap anywhere, and a font may join two letters in one glyph.
const squeezed = (text) => text.normalize("NFKC").replace(/\s/g, "");
const textOf = (glyphs) => squeezed(glyphs.map(({ text }) => text).join(""));

function overlap(a, b) {
  const shared = Math.min(a.right, b.right) - Math.max(a.left, b.left);
  return shared > 0.2 * a.size && Math.abs(a.baseline - b.baseline) < 0.7 * a.size;
}

// The glyphs start at the first run's first level.
function checkLegible(glyphs, page) {
  for (const [at, glyph] of glyphs.entries()) {
    assert.ok(glyph.size >= 7, `${page} has ${glyph.text} in ${glyph.size} points`);
    const near = glyphs.slice(at + 1, at + 200);
    assert.ok(!near.some((other) => overlap(glyph, other)), `${page} prints over ${glyph.text}`);
  }

  // A level of 180 mustn't be 18 on one line and 0 on the next.
  const gapBefore = ({ left, baseline }, last) => {
    if (!last || left < glyphs[0].left || left > last.right + 2) return " ";
    return baseline < last.baseline - 2 ? "\n" : "";
  };
  const cells = glyphs.map((glyph, at) => gapBefore(glyph, glyphs[at - 1]) + glyph.text).join("");
  assert.doesNotMatch(cells, /[▽▲] ?[-.\d]+\n[.\d]/, `${page} breaks a number`);
}

// Each page has the headings, and then nothing but whole runs. They're all there, once and in order.
async function checkPrintout(tab, runCount, headings) {
  const runs = (await tab.run(runsOnScreen)).map(squeezed);
  assert.equal(runs.length, runCount);
  for (const [paper, [paperWidth, paperHeight]] of Object.entries(papers)) {
    const { data } = await tab.send("Page.printToPDF", { paperWidth, paperHeight });
    const toCome = [...runs];
    for (const [at, glyphs] of pagesOf(Buffer.from(data, "base64")).entries()) {
      const [page, text] = [`${paper}, page ${at + 1}`, textOf(glyphs)];
      const start = text.indexOf(toCome[0]);
      assert.ok(start >= 0, `${page} lacks the run ${toCome[0]}`);
      let expected = text.slice(0, start);
      assert.ok(expected.endsWith(squeezed(headings)), `${page} is headed ${expected}`);
      while (expected.length < text.length && toCome.length > 0) expected += toCome.shift();
      assert.equal(text, expected, `${page} doesn't hold whole runs`);
      checkLegible(glyphs.slice(glyphs.findIndex(({ text }) => "▽▲".includes(text))), page);
    }

    assert.deepEqual(toCome, [], `${paper} lacks some runs`);
  }
}

await withTab(async (tab) => {
  await tab.click("Edit plan");
  await tab.click("32 runs");
  await tab.click("Lay out the run sheet");
  const inkjet = "A Pulse length (µs) B Voltage (V) C Ink temperature (°C) D Nozzle size (µm)";
  await checkPrintout(tab, 32, `Run ${inkjet} Droplet speed (m/s)`);

  await layOut(tab, moulding, 16, 2);
  await tab.type("Result of run 1", "41.5");
  await tab.type("Result of run 2", "12");
  await tab.click("Leave out run 2");
  await checkPrintout(tab, 16, headingsFor(moulding, 2));

  await layOut(tab, moulding, 64, 4);
  await checkPrintout(tab, 64, headingsFor(moulding, 4));

  for (const settingCount of [2, 3, 4, 5, 6, 7, 8, 8]) {
    const runCount = oneOf([16, 32, 64]);
    const [plan, batches] = [anyPlan(settingCount), oneOf([1, 2, 4])];
    await layOut(tab, plan, runCount, batches);
    for (const run of [1, 5, 9, 16]) await tab.fill(`Result of run ${run}`, oneOf(entries));
    for (const run of [5, 6]) await tab.click(`Leave out run ${run}`);
    await checkPrintout(tab, runCount, headingsFor(plan, batches));
  }
});
