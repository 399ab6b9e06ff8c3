// Opens the built site in Chromium, for what a page test can't see or send. It speaks the DevTools
// protocol through a pipe, so that nothing has to be installed.
import { spawn } from "node:child_process";
import { once } from "node:events";
import { mkdtempSync, rmSync } from "node:fs";
import { readFile } from "node:fs/promises";
import { createServer } from "node:http";
import { tmpdir } from "node:os";
import { extname, join } from "node:path";
import { setTimeout as sleep } from "node:timers/promises";

const types = { ".html": "text/html", ".js": "text/javascript", ".css": "text/css" };

async function serveSite() {
  const server = createServer(async (request, response) => {
    const path = new URL(request.url, "http://site").pathname.replace(/\/$/, "/index.html");
    const body = await readFile(join(process.env.SITE, path)).catch(() => null);
    response.writeHead(body ? 200 : 404, { "content-type": types[extname(path)] ?? "text/plain" });
    response.end(body);
  });
  await once(server.listen(0, "127.0.0.1"), "listening");
  return server;
}

// Returns a function that sends a command and waits for its answer. Each message ends in a zero.
function connect(browser) {
  const waiting = new Map();
  let unread = "";
  browser.stdio[4].setEncoding("utf8").on("data", (text) => {
    const messages = (unread + text).split("\0");
    unread = messages.pop();
    for (const message of messages.map((it) => JSON.parse(it))) waiting.get(message.id)?.(message);
  });

  return async (method, params, sessionId) => {
    const id = waiting.size + 1;
    browser.stdio[3].write(JSON.stringify({ id, method, params, sessionId }) + "\0");
    const { result, error } = await new Promise((resolve) => waiting.set(id, resolve));
    if (error) throw new Error(`${method}: ${error.message}`);
    return result;
  };
}

function tabFor(send) {
  // Calls `code` in the page, so it can use nothing from here but `args`.
  async function run(code, ...args) {
    const expression = `(${code})(...${JSON.stringify(args)})`;
    const answer = await send("Runtime.evaluate", {
      expression,
      awaitPromise: true,
      returnByValue: true,
    });
    if (answer.exceptionDetails) throw new Error(answer.result.description);
    return answer.result.value;
  }

  const drawn = () => run(() => new Promise((done) => requestAnimationFrame(() => done())));

  // Waits for a control with this label or this text, and calls one of its methods.
  async function use(label, method) {
    const tryOnce = (label, method) => {
      const control = [...document.querySelectorAll("button, input")]
        .find((it) => (it.ariaLabel ?? it.labels[0]?.innerText ?? it.innerText).trim() === label);
      control?.focus();
      control?.[method]();
      return control !== undefined;
    };
    while (!(await run(tryOnce, label, method))) await sleep(50);
    await drawn();
  }

  async function press(key) {
    await send("Input.dispatchKeyEvent", { type: "keyDown", ...key });
    await send("Input.dispatchKeyEvent", { type: "keyUp", key: key.key });
    await drawn();
  }

  async function type(label, text) {
    await use(label, "select");
    for (const key of text) await press({ key, text: key });
  }

  // Quicker than `type`, since the text goes in all at once.
  async function fill(label, text) {
    await use(label, "select");
    await send("Input.insertText", { text });
  }

  return { send, run, drawn, press, type, fill, click: (label) => use(label, "click") };
}

// Runs `steps` in a new tab of a browser that has nothing saved.
export async function withTab(steps) {
  const server = await serveSite();
  const profile = mkdtempSync(join(tmpdir(), "worksheet-"));
  const flags = ["--headless", "--remote-debugging-pipe", `--user-data-dir=${profile}`];
  if (process.env.STET_NO_BROWSER_SANDBOX === "1") flags.push("--no-sandbox");
  const browser = spawn(process.env.CHROME_PATH ?? process.env.CHROME ?? "chromium", flags, {
    stdio: ["ignore", "ignore", "ignore", "pipe", "pipe"],
  });
  const closed = once(browser, "close");

  // Chromium quits when its pipe closes, so it doesn't outlive this either.
  setTimeout(() => { throw new Error("The page took over two minutes."); }, 120_000).unref();
  const send = connect(browser);
  try {
    const { targetId } = await send("Target.createTarget", { url: "about:blank" });
    const { sessionId } = await send("Target.attachToTarget", { targetId, flatten: true });
    const tab = tabFor((method, params) => send(method, params, sessionId));
    await tab.send("Page.navigate", { url: `http://127.0.0.1:${server.address().port}/` });
    await steps(tab);
  } finally {
    await send("Browser.close");
    await closed;
    server.close();
    rmSync(profile, { recursive: true, force: true, maxRetries: 5 });
  }
}
