// Drives the built site in a real Chromium, in real time, for what a page test's browser can't do.
import assert from "node:assert/strict";
import { spawn, spawnSync } from "node:child_process";
import { existsSync, mkdtempSync, readFileSync, rmSync } from "node:fs";
import { createServer } from "node:http";
import { tmpdir } from "node:os";
import { extname, join } from "node:path";
import { setTimeout as sleep } from "node:timers/promises";

export { sleep };

export const notice = "Newer work is kept. Reload to see it, or Save this film.";

const chromium = process.env.CHROME_PATH ?? process.env.CHROME ??
  ["chromium", "google-chrome"].find(name => !spawnSync(name, ["--version"]).error);

const flags = [
  "--headless", "--no-sandbox", "--remote-debugging-pipe", "--disable-background-networking",
  "--enable-unsafe-webgpu", "--enable-features=Vulkan", "--use-vulkan=swiftshader",
  "--use-angle=swiftshader", "--use-webgpu-adapter=swiftshader",
];

// This runs before each page. Frames are few and nothing is drawn, since a software GPU would fall
// far behind. A file that's saved is left in `window.saved`.
function prepare() {
  const { requestAnimationFrame } = window;
  window.requestAnimationFrame = frame => setTimeout(() => requestAnimationFrame(frame), 250);
  GPURenderPassEncoder.prototype.draw = () => {};
  HTMLAnchorElement.prototype.click = () => {};
  URL.createObjectURL = file => (window.saved = file, "blob:saved");
}

// To pass as `before`. While `window.held` is a list, each use of storage waits in it until it's
// called, or until `window.release()`.
export function slow_storage() {
  const { set } = Object.getOwnPropertyDescriptor(IDBRequest.prototype, "onsuccess");
  Object.defineProperty(IDBOpenDBRequest.prototype, "onsuccess", {
    set(go_on) { set.call(this, () => window.held ? window.held.push(go_on) : go_on()); },
  });
  window.release = () => {
    const held = window.held;
    window.held = null;
    for (const go_on of held) go_on();
  };
}

// To pass as `before`. Reading what's kept fails until `window.can_read` is set.
export function failing_reads() {
  const { get } = IDBObjectStore.prototype;
  IDBObjectStore.prototype.get = function (key) {
    if (!window.can_read) throw new DOMException("It can't be read.", "NotReadableError");
    return get.call(this, key);
  };
}

// Runs one test in a browser of its own, which has nothing kept.
export async function test(title, steps) {
  if (!title.includes(process.argv[2] ?? "")) return;
  const browser = new Browser();
  try {
    await Promise.race([steps(browser), sleep(240_000, null, { ref: false }).then(() => {
      throw new Error("it took too long");
    })]);
    console.log(`ok: ${title}`);
  } catch (error) {
    console.log(`FAILED: ${title}\n${error.stack}`);
    process.exitCode = 1;
  } finally {
    await browser.close();
  }
}

// Waits for something that has no deadline, and leaves time for a busy machine.
export async function eventually(condition) {
  for (const end = Date.now() + 60_000; !await condition(); await sleep(50)) {
    if (Date.now() > end) throw new Error(`never true: ${condition}`);
  }
}

// The next visit is paused, with the film that `save` gave this hash for.
export async function expect_kept(browser, file) {
  const tab = await browser.open("/");
  assert(await tab.offers("Play"), "the next visit isn't paused");
  assert.equal(await tab.save(), file);
}

class Browser {
  #profile = mkdtempSync(join(tmpdir(), "oils-"));
  #process = spawn(chromium, [...flags, `--user-data-dir=${this.#profile}`], {
    stdio: ["ignore", "ignore", "ignore", "pipe", "pipe"],
  });
  #server = createServer((request, response) => this.#serve(request, response))
    .listen(0, "127.0.0.1");
  #answers = [];

  // While this is set, only the page and its first script are sent. Other requests get no answer.
  is_stalled = false;

  constructor() {
    let unread = "";
    this.#process.stdio[4].setEncoding("utf8").on("data", data => {
      const messages = (unread + data).split("\0");
      unread = messages.pop();
      for (const message of messages.map(text => JSON.parse(text))) {
        this.#answers[message.id]?.(message);
      }
    });
  }

  #serve(request, response) {
    const path = request.url.split("?")[0];
    if (this.is_stalled && !/^\/($|assets\/main)/.test(path)) return;
    const file = join(process.env.SITE, path === "/" ? "index.html" : path);
    if (!existsSync(file)) return response.writeHead(404).end();
    response.setHeader("content-type", extname(file) === ".js" ? "text/javascript" : "text/html");
    response.end(readFileSync(file));
  }

  get origin() { return `http://127.0.0.1:${this.#server.address().port}`; }

  async send(method, params, sessionId) {
    const { result, error } = await new Promise(answer => {
      const id = this.#answers.push(answer) - 1;
      this.#process.stdio[3].write(JSON.stringify({ id, method, params, sessionId }) + "\0");
    });
    if (error) throw new Error(`${method}: ${error.message}`);
    return result;
  }

  // Opens a page in a window of its own. `before` runs in it first.
  async open(address, { width = 1100, height = 680, mobile = false, before = () => {} } = {}) {
    const { targetId } =
      await this.send("Target.createTarget", { url: "about:blank", newWindow: true });
    const { sessionId } = await this.send("Target.attachToTarget", { targetId, flatten: true });
    const tab = new Tab(this, sessionId);
    await tab.send("Page.enable");
    await tab.send("Page.addScriptToEvaluateOnNewDocument", {
      source: `(${prepare})(); (${before})();`,
    });
    await tab.send("Emulation.setDeviceMetricsOverride", {
      width, height, mobile, deviceScaleFactor: 1,
    });
    await tab.visit(address);
    return tab;
  }

  async close() {
    const exit = new Promise(done => this.#process.on("close", done));
    this.send("Browser.close");
    await exit;
    this.#server.close().closeAllConnections();
    rmSync(this.#profile, { recursive: true, force: true, maxRetries: 10 });
  }
}

class Tab {
  constructor(browser, session) { Object.assign(this, { browser, session }); }

  send(method, params) { return this.browser.send(method, params, this.session); }

  // Calls a function in the page.
  async run(code, ...values) {
    const { result, exceptionDetails } = await this.send("Runtime.evaluate", {
      expression: `(${code})(...${JSON.stringify(values)})`,
      awaitPromise: true,
      returnByValue: true,
    });
    if (exceptionDetails) throw new Error(result.description);
    return result.value;
  }

  async visit(address) {
    await this.send("Page.navigate", { url: this.browser.origin + address });
    await eventually(async () => await this.offers("Pause") || await this.offers("Play"));
  }

  close() { return this.send("Page.close"); }

  notices() {
    return this.run(() => [...document.querySelectorAll(".notices p")].map(p => p.textContent));
  }

  offers(label) {
    return this.run(label => [...document.querySelectorAll("button:enabled")]
      .some(button => button.textContent === label), label);
  }

  async click(label) {
    await eventually(() => this.offers(label));
    await this.run(label => [...document.querySelectorAll("button")]
      .find(button => button.textContent === label).click(), label);
  }

  // `type` is mousePressed, mouseMoved or mouseReleased.
  mouse(type, x, y, more = {}) {
    const buttons = type === "mouseReleased" ? 0 : 1;
    return this.send("Input.dispatchMouseEvent", {
      type, x, y, button: "left", buttons, clickCount: 1, ...more,
    });
  }

  // Drags Post from (300, 300) to (800, 300).
  async lay_fence() {
    await this.click("Post");
    await this.mouse("mousePressed", 300, 300);
    await this.mouse("mouseMoved", 800, 300);
    await this.mouse("mouseReleased", 800, 300);
  }

  // Presses Save, and returns the file's hash.
  async save() {
    await this.run(() => { window.saved = null; });
    await this.click("More");
    await this.click("Save");
    await eventually(() => this.run(() => window.saved !== null));
    return this.run(async () => {
      const hash = await crypto.subtle.digest("SHA-256", await window.saved.arrayBuffer());
      return new Uint8Array(hash).join();
    });
  }
}
