#!/usr/bin/env node
// Presses that follow a refused number. Stet's test tabs can't see whether the page prints.
import assert from "node:assert/strict";
import { test } from "node:test";
import { openTab } from "./support/chromium.mjs";

const enter = { key: "Enter", windowsVirtualKeyCode: 13, text: "\r" };
const tabKey = { key: "Tab", windowsVirtualKeyCode: 9 };
const shiftTab = { ...tabKey, modifiers: 8 };

// Gives a function that lists the cast-on of each pattern that has been sent to the printer.
async function watchPrinter(tab) {
  await tab.run(() => {
    window.printed = [];
    window.print = () => printed.push(document.body.textContent.match(/cast on \d+ stitches/)[0]);
  });
  return () => tab.run(() => printed);
}

test("a press that has her count refused prints nothing, and the next prints 96 stitches", async () => {
  const tab = await openTab();
  const printed = await watchPrinter(tab);
  const printButton = await tab.named("Print pattern");
  await tab.type(await tab.named("Stitches around"), "300");
  await tab.click(printButton);
  assert.deepEqual(await printed(), []);
  assert.match(await tab.text("#notices"), /Stitches around/);
  await tab.click(printButton);
  assert.deepEqual(await printed(), ["cast on 96 stitches"]);
});

const buttonNames = ["Print pattern", "Fit to length", "Make my yarn last"];
const refusedNumbers = ["99999", "-1", "60.25", "e"];

// Each goes from the field that she's in to a button, and presses it.
const ways = {
  pointer: (tab, button) => tab.click(button),
  async enterFirst(tab, button) {
    await tab.press(enter);
    await tab.click(button);
  },
  async tab(tab, button) {
    const stepsTo = button => {
      const stops = [...document.querySelectorAll("button:enabled, input, select, summary")];
      return stops.indexOf(document.querySelector(button)) - stops.indexOf(document.activeElement);
    };
    const steps = await tab.run(stepsTo, button);
    for (let done = 0; done < Math.abs(steps); done++) await tab.press(steps < 0 ? shiftTab : tabKey);
    assert.equal(await tab.run(stepsTo, button), 0);
    await tab.press(enter);
  },
};

for (const [name, goAndPress] of Object.entries(ways)) {
  test(`any refused number stops one press of each button, and a good one none (${name})`, async () => {
    const tab = await openTab();
    const printed = await watchPrinter(tab);
    const fields = await tab.findFields("number");
    assert.equal(fields.length, 11);
    const buttons = await Promise.all(buttonNames.map(tab.named));
    const [printButton, undoButton] = [buttons[0], await tab.named("Undo")];
    await tab.type(await tab.named("Length in cm"), "120");
    await tab.type("#amount-b input", "100");
    await tab.press(enter);
    const outcome = async () => [await tab.text(".charts"), (await printed()).length];
    const takeBack = button => button === printButton || tab.click(undoButton);

    for (const [at, button] of buttons.entries()) {
      for (const [row, field] of fields.entries()) {
        const text = refusedNumbers[(at + row) % refusedNumbers.length];
        const step = `${text} in ${field}, and then ${button}`;
        const before = await outcome();
        await tab.type(field, text);
        await goAndPress(tab, button);
        assert.deepEqual(await outcome(), before, step);
        assert.notEqual(await tab.text("#notices"), "", step);
        await tab.click(button);
        assert.notDeepEqual(await outcome(), before, step);
        await takeBack(button);
      }

      const before = await outcome();
      await tab.type("#amount-a input", `${900 + at}`);
      await goAndPress(tab, button);
      assert.notDeepEqual(await outcome(), before, `a good number, and then ${button}`);
      await takeBack(button);
    }
  });
}
