#!/usr/bin/env node
// What Stet's test tabs can't do: give the browser's own commands, and see whether it prints.
import assert from "node:assert/strict";
import { test } from "node:test";
import { openTab } from "./support/chromium.mjs";

const seed = "[aria-label=Seed]";
const printButton = ".masthead .outlined";
const escape = { key: "Escape", windowsVirtualKeyCode: 27 };

test("the browser's Undo and Redo leave her seed and her turned band", async () => {
  const tab = await openTab();
  await tab.type(seed, "Wasdale");
  await tab.click("[aria-label='Edit band 3']");
  await tab.click("#band-3 [role=switch]");
  await tab.press(escape);
  for (const command of ["undo", "redo"]) {
    await tab.command(command);
    assert.equal(await tab.value(seed), "Wasdale");
    const names = await Promise.all([3, 4, 8].map(at => tab.text(`#band-${at} .caption > div`)));
    assert.deepEqual(names, ["Boats turned", "Path", "Hills"]);
  }
});

// Unfolds the page, and gives a selector for each field that can be typed in.
function findFields() {
  for (const fold of document.querySelectorAll("details")) fold.open = true;
  return [...document.querySelectorAll("input")]
    .filter(field => ["text", "number"].includes(field.type))
    .map((field, at) => `[data-field="${field.dataset.field = at}"]`);
}

// All that Undo could disturb, apart from a number that she's in.
const readOthers = () => ({
  focus: [...document.querySelectorAll("*")].indexOf(document.activeElement),
  fields: [...document.querySelectorAll("input:not([type=number]:focus)")].map(it => it.value),
  pattern: document.querySelector(".pattern").textContent,
});

test("wherever she typed last, those commands change nothing but a number that she's in", async () => {
  const tab = await openTab();
  const fields = await tab.run(findFields);
  assert.equal(fields.length, 18);
  for (const [at, field] of fields.entries()) {
    await tab.type(field, "60");
    const next = fields[(at + 1) % fields.length];
    for (const place of [next, "[type=number]", "[role=tab]", "h1", field]) {
      await tab.click(place);
      const before = await tab.run(readOthers);
      for (const command of ["undo", "undo", "redo", "redo"]) {
        await tab.command(command);
        assert.deepEqual(await tab.run(readOthers), before, `${command} in ${place}, after ${field}`);
      }
    }
  }
});

// Gives a function that lists the cast-on of each pattern that has been sent to the printer.
async function watchPrinter(tab) {
  await tab.run(() => {
    window.printed = [];
    window.print = () => printed.push(document.body.textContent.match(/cast on \d+ stitches/)[0]);
  });
  return () => tab.run(() => printed);
}

test("a press that has her count refused prints nothing, and the next prints 96 stitches", async () => {
  const tab = await openTab();
  const printed = await watchPrinter(tab);
  await tab.type("[type=number]", "300");
  await tab.click(printButton);
  assert.deepEqual(await printed(), []);
  assert.match(await tab.text("#notices"), /Stitches around/);
  await tab.click(printButton);
  assert.deepEqual(await printed(), ["cast on 96 stitches"]);
});
