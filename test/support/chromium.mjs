// Drives the built site in a real Chromium, for what a page test can't cause: a tab that's busy in
// real time, or a reset of the browser's graphics.
import { spawn } from "node:child_process";
import { once } from "node:events";
import { mkdtemp, readFile, rm } from "node:fs/promises";
import { createServer } from "node:http";
import { tmpdir } from "node:os";
import { extname, join } from "node:path";
import { setTimeout as sleep } from "node:timers/promises";

export { sleep };

const types = {
  ".html": "text/html",
  ".js": "text/javascript",
  ".css": "text/css",
  ".wasm": "application/wasm",
};

async function serveSite() {
  const site = process.env.SITE ?? "site/tmp/site";
  const server = createServer(async (request, response) => {
    const path = new URL(request.url, "http://localhost").pathname.replace(/\/$/, "/index.html");
    const body = await readFile(join(site, path)).catch(() => "");
    response.writeHead(200, { "content-type": types[extname(path)] ?? "text/html" }).end(body);
  });
  await once(server.listen(0, "127.0.0.1"), "listening");
  return server;
}

// Runs `steps` with a new browser, which is stopped afterward, or after ten minutes.
export async function withBrowser(flags, steps) {
  const server = await serveSite();
  const profile = await mkdtemp(join(tmpdir(), "pond-"));
  const chromium = spawn(
    process.env.CHROME_PATH ?? process.env.CHROME ?? "chromium",
    ["--headless", "--no-sandbox", "--remote-debugging-pipe", `--user-data-dir=${profile}`, ...flags],
    { stdio: ["ignore", "ignore", "ignore", "pipe", "pipe"], timeout: 600_000 },
  );
  const exit = once(chromium, "exit");
  const browser = new Browser(chromium, `http://127.0.0.1:${server.address().port}`);
  try {
    return await steps(browser);
  } finally {
    await browser.send("Browser.close").catch(() => {});
    await exit;
    server.close();
    await rm(profile, { recursive: true, force: true, maxRetries: 5 });
  }
}

class Browser {
  #waiting = new Map();
  #lastId = 0;

  constructor(chromium, origin) {
    this.origin = origin;
    this.pipe = chromium.stdio[3].on("error", () => {});
    let unread = "";
    chromium.stdio[4].setEncoding("utf8").on("data", (text) => {
      const messages = (unread + text).split("\0");
      unread = messages.pop();
      for (const message of messages.map((it) => JSON.parse(it))) {
        this.#waiting.get(message.id)?.(message);
        this.#waiting.delete(message.id);
      }
    });
    chromium.on("exit", () => this.#waiting.forEach((end) => end({ error: "Chromium stopped" })));
  }

  async send(method, params = {}, sessionId) {
    const id = ++this.#lastId;
    this.pipe.write(JSON.stringify({ id, method, params, sessionId }) + "\0");
    const { result, error } = await new Promise((end) => this.#waiting.set(id, end));
    if (error) throw new Error(`${method}: ${JSON.stringify(error)}`);
    return result;
  }

  // Opens the page in a window of its own, unless it's to be a tab in front of the others.
  async open({ width = 1280, height = 800, design, newWindow = true } = {}) {
    const { targetId } = await this.send("Target.createTarget", { url: "about:blank", newWindow });
    const { sessionId } = await this.send("Target.attachToTarget", { targetId, flatten: true });
    const tab = new Tab(this, sessionId);
    await tab.resize(width, height);
    if (design) {
      await tab.send("Page.navigate", { url: `${this.origin}/blank` });
      await tab.run((text) => localStorage.setItem("pond", text), JSON.stringify({ design }));
    }

    await tab.load();
    return tab;
  }
}

class Tab {
  constructor(browser, session) {
    this.send = (method, params) => browser.send(method, params, session);
    this.origin = browser.origin;
  }

  // Calls a function in the page.
  async run(code, ...values) {
    const expression = `(${code})(...${JSON.stringify(values)})`;
    const { result, exceptionDetails } =
      await this.send("Runtime.evaluate", { expression, awaitPromise: true, returnByValue: true });
    if (exceptionDetails) throw new Error(result.description);
    return result.value;
  }

  async until(condition) {
    while (!(await this.run(condition))) await sleep(100);
  }

  async load() {
    await this.send("Page.navigate", { url: `${this.origin}/` });
    await this.until(() => document.querySelector("#water")?.width > 300);
  }

  resize(width, height) {
    const metrics = { width, height, deviceScaleFactor: 1, mobile: false };
    return this.send("Emulation.setDeviceMetricsOverride", metrics);
  }

  // The press and the release are sent together, since a person doesn't wait for a busy page.
  clickAt({ x, y }, clickCount = 1) {
    return Promise.all(["mousePressed", "mouseReleased"].map((type) =>
      this.send("Input.dispatchMouseEvent", { type, x, y, button: "left", clickCount })));
  }

  // The middle of the button or the menu's item whose text begins with `label`.
  find(label) {
    return this.run((label) => {
      const box = [...document.querySelectorAll("button")]
        .find((button) => button.textContent.trim().startsWith(label))
        .getBoundingClientRect();
      return { x: box.x + box.width / 2, y: box.y + box.height / 2 };
    }, label);
  }

  async click(label) {
    await this.clickAt(await this.find(label));
  }

  async choosePond(title) {
    await this.click("Ponds");
    await this.until(() => document.querySelector("[role=menu]") !== null);
    await sleep(300);
    await this.click(title);
  }
}
