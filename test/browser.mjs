#!/usr/bin/env node
// What Stet's test tabs can't do: give the browser's own commands.
import assert from "node:assert/strict";
import { test } from "node:test";
import { openTab } from "./support/chromium.mjs";

const seed = "[aria-label=Seed]";
const escape = { key: "Escape", windowsVirtualKeyCode: 27 };

test("the browser's Undo and Redo leave her seed and her turned band", async () => {
  const tab = await openTab();
  await tab.type(seed, "Wasdale");
  await tab.click("[aria-label='Edit band 3']");
  await tab.click("#band-3 [role=switch]");
  await tab.press(escape);
  for (const command of ["undo", "redo"]) {
    await tab.command(command);
    assert.equal(await tab.value(seed), "Wasdale");
    const names = await Promise.all([3, 4, 8].map(at => tab.text(`#band-${at} .caption > div`)));
    assert.deepEqual(names, ["Boats turned", "Path", "Hills"]);
  }
});
