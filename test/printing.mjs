#!/usr/bin/env node
// The pattern on paper. Stet's test tabs can't make a PDF, or see where a line breaks.
import assert from "node:assert/strict";
import { createHash } from "node:crypto";
import { test } from "node:test";
import { openTab } from "./support/chromium.mjs";

// In pixels, between margins of 14 mm.
const paperWidths = { A4: 687, Letter: 710 };

// The words of up to 12 letters that are broken, and the cells that are off the paper, over the
// picture, or too small for their text.
function findFaults() {
  const faults = [];
  const picture = document.querySelector(".cover .hanging").getBoundingClientRect();
  if (picture.width < 100 || picture.right > innerWidth + 1) faults.push("no room for the picture");
  for (const cell of document.querySelectorAll(".materials :is(th, td)")) {
    const box = cell.getBoundingClientRect();
    if (box.width === 0 || box.left < 0 || box.right > picture.left) faults.push(`lost ${cell.innerText}`);
    const texts = document.createTreeWalker(cell, NodeFilter.SHOW_TEXT);
    while (texts.nextNode()) {
      for (const { 0: word, index } of texts.currentNode.data.matchAll(/\S+/g)) {
        const range = new Range();
        range.setStart(texts.currentNode, index);
        range.setEnd(texts.currentNode, index + word.length);
        if (word.length <= 12 && range.getClientRects().length > 1) faults.push(`broke ${word}`);
        if (range.getBoundingClientRect().right > box.right) faults.push(`spilled ${word}`);
      }
    }
  }
  return faults;
}

// Lays the page out as it's printed on each paper, from a computer and from a phone.
async function checkPapers(tab) {
  await tab.call("Emulation.setEmulatedMedia", { media: "print" });
  for (const isPhone of [false, true]) {
    await tab.call("Emulation.setTouchEmulationEnabled", { enabled: isPhone });
    for (const [paper, width] of Object.entries(paperWidths)) {
      const sheet = { width, height: 4000, deviceScaleFactor: 1, mobile: isPhone };
      await tab.call("Emulation.setDeviceMetricsOverride", sheet);
      assert.deepEqual(await tab.run(findFaults), [], `${paper}, from a phone: ${isPhone}`);
    }
  }
}

async function openNamed(name, amount) {
  const tab = await openTab();
  await tab.findFields();
  await tab.type("#amount-b input", amount);
  await tab.type("[aria-label='Name of yarn C']", name);
  return tab;
}

test("Midnight and Blackcurrant are printed whole, with all six columns", async () => {
  const tab = await openNamed("Blackcurrant", "100");
  await checkPapers(tab);
  const row = await tab.run(() =>
    [...document.querySelectorAll(".materials tr:nth-child(2) td")].map(cell => cell.textContent));
  assert.deepEqual(row, ["B Midnight", "9,136", "228", "250", "100", "2"]);
});

// W is as wide as a letter gets, and a name may have 40.
const names = ["W".repeat(12), `${"M".repeat(12)} ${"W".repeat(12)} Blackcurrant`, "W".repeat(40)];
for (const name of names) {
  for (const amount of ["", "9999"]) {
    test(`${name} leaves the table whole, with an amount of "${amount}"`, async () => {
      const tab = await openNamed(name, amount);
      await tab.type("[type=number]", "240");
      await tab.click("h1");
      await checkPapers(tab);
    });
  }
}

// Each leaves something open over the page, which its selector then finds. A toast has a `data-kind`.
const overlays = {
  "dialog:modal": async tab => {
    await tab.run(() => navigator.clipboard.writeText = async text => window.link = text);
    await tab.click(await tab.named("Copy link"));
    await tab.type("[aria-label=Seed]", "Wasdale");
    await tab.run(() => location.href = link);
  },
  ".band :popover-open": async tab => tab.click(await tab.named("Edit band 3")),
  "[data-kind] button": async tab => tab.click(await tab.named("Copy link")),
  "#notices button": async tab => {
    await tab.type("[type=number]", "300");
    await tab.click("h1");
  },
};

// All that's drawn on the sheets, without the PDF's dates.
async function printSheets(tab) {
  const { data } = await tab.call("Page.printToPDF", { generateTaggedPDF: false });
  const streams = Buffer.from(data, "base64").toString("latin1").match(/stream\n.*?endstream/gs);
  return createHash("sha256").update(streams.join()).digest("hex");
}

for (const [selector, open] of Object.entries(overlays)) {
  test(`${selector} changes nothing on paper`, async () => {
    const [tab, plain] = [await openTab(), await openTab()];
    await open(tab);
    await tab.waitFor(selector);
    await plain.type("[aria-label=Seed]", await tab.value("[aria-label=Seed]"));
    assert.equal(await printSheets(tab), await printSheets(plain));
  });
}
