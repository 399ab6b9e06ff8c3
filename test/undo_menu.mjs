#!/usr/bin/env node
// Undo from the browser's own menu, which a page test can't choose.
import assert from "node:assert/strict";
import { withTab } from "./chromium.mjs";

function paste(text) {
  const clipboardData = new DataTransfer();
  clipboardData.setData("text/plain", text);
  const event = new ClipboardEvent("paste", { clipboardData, bubbles: true, cancelable: true });
  document.activeElement.dispatchEvent(event);
}

const results = () => [9, 10, 11].map((run) => document.getElementById(`result-${run}`).value);

await withTab(async (tab) => {
  await tab.type("Result of run 9", "51");
  await tab.press({ key: "Enter" });
  await tab.run(paste, "1\n2\n");
  await tab.drawn();
  assert.deepEqual(await tab.run(results), ["51", "1", "2"]);

  // This is the editing command that the menu gives, with no key that the page could act on.
  await tab.press({ key: "Unidentified", commands: ["undo"] });
  assert.deepEqual(await tab.run(results), ["51", "", ""]);
});
