#!/usr/bin/env node
// A clipboard that's refused, which Stet's test tabs never do.
import assert from "node:assert/strict";
import { test } from "node:test";
import { openTab } from "./support/chromium.mjs";

test("Copy link says so when the browser won't copy", async () => {
  const tab = await openTab();
  await tab.run(() => {
    navigator.clipboard.writeText = () => Promise.reject(new DOMException("", "NotAllowedError"));
  });
  await tab.click(await tab.named("Copy link"));
  await tab.waitFor("[data-kind]");
  assert.match(await tab.text("[data-kind=error]"), /This browser wouldn't copy the link\./);
});
