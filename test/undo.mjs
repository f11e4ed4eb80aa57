#!/usr/bin/env node
// The browser's own Undo and Redo, which Stet's test tabs can't give.
import assert from "node:assert/strict";
import { test } from "node:test";
import { openTab } from "./support/chromium.mjs";

const seed = "[aria-label=Seed]";
const escape = { key: "Escape", windowsVirtualKeyCode: 27 };

test("the browser's Undo and Redo leave her seed and her turned band", async () => {
  const tab = await openTab();
  await tab.type(seed, "Wasdale");
  await tab.click(await tab.named("Edit band 3"));
  await tab.click(await tab.named("Face the other way"));
  await tab.press(escape);
  for (const command of ["undo", "redo"]) {
    await tab.command(command);
    assert.equal(await tab.value(seed), "Wasdale");
    const names = await Promise.all([3, 4, 8].map(at => tab.text(`#band-${at} .caption > div`)));
    assert.deepEqual(names, ["Boats turned", "Path", "Hills"]);
  }
});

// All that Undo could disturb, apart from a number that she's in.
const readOthers = () => ({
  focus: [...document.querySelectorAll("*")].indexOf(document.activeElement),
  fields: [...document.querySelectorAll("input:not([type=number]:focus)")].map(it => it.value),
  pattern: document.querySelector(".pattern").textContent,
});

test("wherever she typed last, those commands change nothing but a number that she's in", async () => {
  const tab = await openTab();
  const fields = await tab.findFields("text", "number");
  assert.equal(fields.length, 18);
  for (const [at, field] of fields.entries()) {
    await tab.type(field, "60");
    const next = fields[(at + 1) % fields.length];
    for (const place of [next, "[type=number]", "[role=tab]", "h1", field]) {
      await tab.click(place);
      const before = await tab.run(readOthers);
      for (const command of ["undo", "undo", "redo", "redo"]) {
        await tab.command(command);
        assert.deepEqual(await tab.run(readOthers), before, `${command} in ${place}, after ${field}`);
      }
    }
  }
});
