// Drives the built site in Chromium, for the few steps that Stet's test tabs can't take.
import { spawn, spawnSync } from "node:child_process";
import { once } from "node:events";
import { existsSync, mkdtempSync, readFileSync, rmSync, writeFileSync } from "node:fs";
import { createServer } from "node:http";
import { tmpdir } from "node:os";
import { extname, join } from "node:path";
import { after } from "node:test";

const program = [process.env.CHROME_PATH, process.env.CHROME, "chromium", "google-chrome"]
  .find(name => name && spawnSync(name, ["--version"]).status === 0);
if (!program) {
  writeFileSync(process.env.SKIP_FILE, "Chromium wasn't found.");
  process.exit(0);
}

const types = { ".html": "text/html", ".js": "text/javascript", ".svg": "image/svg+xml" };
const server = createServer((request, response) => {
  const file = join(process.env.SITE, request.url === "/" ? "index.html" : request.url);
  if (!existsSync(file)) return response.writeHead(404).end();
  response.writeHead(200, { "content-type": types[extname(file)] }).end(readFileSync(file));
}).listen(0, "127.0.0.1");
await once(server, "listening");

// Chromium's sandbox doesn't start in a container, and it only opens our own site.
const profile = mkdtempSync(join(tmpdir(), "valley-"));
const browser = spawn(
  program,
  ["--headless", "--no-sandbox", "--remote-debugging-pipe", `--user-data-dir=${profile}`],
  { stdio: ["ignore", "ignore", "ignore", "pipe", "pipe"] },
);

const waiting = [];
let unread = "";
browser.stdio[4].setEncoding("utf8").on("data", text => {
  const messages = (unread + text).split("\0");
  unread = messages.pop();
  for (const message of messages.map(it => JSON.parse(it))) waiting[message.id]?.(message);
});

async function send(method, params, sessionId) {
  const { result, error } = await new Promise(resolve => {
    const id = waiting.push(resolve) - 1;
    browser.stdio[3].write(JSON.stringify({ id, method, params, sessionId }) + "\0");
  });
  if (error) throw new Error(`${method}: ${error.message}`);
  return result;
}

after(async () => {
  send("Browser.close");
  await once(browser, "exit");
  server.close();
  rmSync(profile, { recursive: true, force: true, maxRetries: 10 });
});

// Unfolds the page, and gives a selector for each field of these types.
function findFields(...types) {
  for (const fold of document.querySelectorAll("details")) fold.open = true;
  return [...document.querySelectorAll("input")]
    .filter(field => types.includes(field.type))
    .map((field, at) => `[data-field="${field.dataset.field = at}"]`);
}

// Gives a selector for the one button or field that she knows by this name.
function findControl(name) {
  const nameOf = control => control.ariaLabel ?? (control.labels[0] ?? control).textContent.trim();
  const found = [...document.querySelectorAll("button, input")].filter(it => nameOf(it) === name);
  if (found.length !== 1) throw new Error(`${found.length} controls are named "${name}"`);
  found[0].dataset.name = name;
  return `[data-name="${name}"]`;
}

// Opens the first valley, with nothing saved. Its steps find an element by a CSS selector, which
// `named` gives for a control.
export async function openTab() {
  const { browserContextId } = await send("Target.createBrowserContext");
  const { targetId } = await send("Target.createTarget", { url: "about:blank", browserContextId });
  const { sessionId } = await send("Target.attachToTarget", { targetId, flatten: true });
  const call = (method, params) => send(method, params, sessionId);

  // Calls a function in the page, once that has been drawn.
  async function run(work, ...args) {
    const expression =
      `new Promise(requestAnimationFrame).then(() => (${work})(...${JSON.stringify(args)}))`;
    const { result, exceptionDetails } =
      await call("Runtime.evaluate", { expression, awaitPromise: true, returnByValue: true });
    if (exceptionDetails) throw new Error(result.description);
    return result.value;
  }

  const waitFor = selector => run(async selector => {
    for (let frames = 0; !document.querySelector(selector); frames++) {
      if (frames > 3000) throw new Error(`${selector} never came`);
      await new Promise(requestAnimationFrame);
    }
  }, selector);

  async function click(selector) {
    const [x, y] = await run(selector => {
      const box = document.querySelector(selector).getBoundingClientRect();
      return [box.x + box.width / 4, box.y + box.height / 2];
    }, selector);
    for (const type of ["mousePressed", "mouseReleased"]) {
      await call("Input.dispatchMouseEvent", { type, x, y, button: "left", clickCount: 1 });
    }
  }

  async function press(key) {
    for (const type of ["keyDown", "keyUp"]) await call("Input.dispatchKeyEvent", { type, ...key });
  }

  // Gives one of the Edit menu's commands, with no key for the page to hear.
  const command = name => press({ key: "Unidentified", commands: [name] });

  async function type(selector, text) {
    await click(selector);
    await command("selectAll");
    for (const key of text) await press({ key, text: key });
  }

  const screen = { width: 1400, height: 2000, deviceScaleFactor: 1, mobile: false };
  await call("Emulation.setDeviceMetricsOverride", screen);
  await call("Emulation.setFocusEmulationEnabled", { enabled: true });
  await call("Page.navigate", { url: `http://127.0.0.1:${server.address().port}/` });
  await waitFor(".band");

  return {
    call, run, waitFor, click, press, command, type,
    named: name => run(findControl, name),
    findFields: (...types) => run(findFields, ...types),
    text: selector => run(it => document.querySelector(it).textContent, selector),
    value: selector => run(it => document.querySelector(it).value, selector),
  };
}
