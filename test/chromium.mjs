// Serves the built site and drives Chromium, for the scripts in this folder.
import assert from "node:assert/strict";
import { spawn } from "node:child_process";
import { once } from "node:events";
import { mkdtempSync, readFile, rmSync } from "node:fs";
import { createServer } from "node:http";
import { tmpdir } from "node:os";
import { join } from "node:path";
import { setTimeout as sleep } from "node:timers/promises";

const server = createServer((request, reply) => {
  const name = request.url === "/" ? "index.html" : request.url;
  readFile(join(process.env.SITE, name), (error, body) => {
    const type = name.endsWith("js") ? "text/javascript" : "text/html";
    reply.writeHead(error ? 404 : 200, { "content-type": type }).end(body);
  });
}).listen(0, "127.0.0.1");
await once(server, "listening");
server.unref();

export function newProfile() {
  const profile = mkdtempSync(join(tmpdir(), "chromium-"));
  process.on("exit", () => rmSync(profile, { recursive: true, force: true, maxRetries: 10 }));
  return profile;
}

export async function startChromium(profile) {
  const browser = spawn(
    process.env.CHROME_PATH ?? "chromium",
    ["--headless", "--no-sandbox", "--remote-debugging-pipe", `--user-data-dir=${profile}`],
    { stdio: ["ignore", "ignore", "ignore", "pipe", "pipe"], timeout: 240_000, detached: true },
  );
  const closed = once(browser, "close");

  // Chromium's messages are JSON, and each ends in a zero byte.
  const waiting = [];
  let unread = "";
  browser.stdio[4].setEncoding("utf8").on("data", (chunk) => {
    unread += chunk;
    if (!chunk.includes("\0")) return;
    const messages = unread.split("\0");
    unread = messages.pop();
    for (const message of messages.map((text) => JSON.parse(text))) waiting[message.id - 1]?.(message);
  });

  let sessionId;
  async function send(method, params = {}) {
    const { result, error } = await new Promise((resolve) => {
      const id = waiting.push(resolve);
      browser.stdio[3].write(JSON.stringify({ id, method, params, sessionId }) + "\0");
    });
    assert.equal(error ?? result.exceptionDetails, undefined);
    return result;
  }

  // Runs an expression in the page until it gives something.
  async function poll(expression) {
    for (;;) {
      const { result } = await send("Runtime.evaluate", { expression });
      if (result.value) return result.value;
      await sleep(50);
    }
  }

  async function openChapter(index) {
    await send("Page.navigate", { url: `http://127.0.0.1:${server.address().port}/` });
    await poll(`document.querySelectorAll("[role=tab]").length`);
    await poll(`document.querySelectorAll("[role=tab]")[${index}].click(), true`);
  }

  // Clicks the first match, or the first with this label, once nothing covers it. It uses the real
  // mouse, since the Replace question is only asked after that.
  async function click(selector, label) {
    const middle = await poll(`{
      const label = ${JSON.stringify(label)};
      const matches = [...document.querySelectorAll(${JSON.stringify(selector)})];
      const found = matches.find((it) => label === undefined || it.textContent.trim() === label);
      found?.scrollIntoView({ block: "nearest" });
      const box = found?.getBoundingClientRect() ?? new DOMRect();
      const [x, y] = [box.x + box.width / 2, box.y + box.height / 2];
      found?.contains(document.elementFromPoint(x, y)) && JSON.stringify({ x, y })
    }`);
    for (const type of ["mousePressed", "mouseReleased"]) {
      await send("Input.dispatchMouseEvent", { type, ...JSON.parse(middle), button: "left", clickCount: 1 });
    }
  }

  const press = (label) => click("button", label);

  // Stores the "lesson" or the "press" for the page's next visit. A lesson that has been changed in
  // the page outranks one that's stored here.
  const store = (key, value) => poll(`localStorage.${key} = ${JSON.stringify(JSON.stringify(value))}`);

  async function quit() {
    send("Browser.close");
    await closed;
  }

  // Ends all of this browser's processes with no chance to save, as a flat battery would.
  async function kill() {
    process.kill(-browser.pid, "SIGKILL");
    await closed;
  }

  const { targetId } = await send("Target.createTarget", { url: "about:blank" });
  ({ sessionId } = await send("Target.attachToTarget", { targetId, flatten: true }));
  return { send, poll, openChapter, click, press, store, quit, kill };
}
