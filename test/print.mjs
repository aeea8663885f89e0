#!/usr/bin/env node
// Prints the largest possible ship from the built site to PDF, since only a real printout shows how
// the browser breaks pages. Each sheet of card has to come out as one page of the chosen size.
import assert from "node:assert/strict";
import { spawn } from "node:child_process";
import { once } from "node:events";
import { mkdtempSync, readFile, rmSync } from "node:fs";
import { createServer } from "node:http";
import { tmpdir } from "node:os";
import { join } from "node:path";

const papersInMm = { a4: [210, 297], letter: [216, 279], a3: [297, 420] };

function largestLesson() {
  const marks = ["disc", "triangle", "square", "diamond", "star", "cross"];
  const boxes = Array.from({ length: 192 }, (_, i) => ({
    number: i + 1,
    port: marks[(i + Math.floor(i / 7)) % 6],
    tonnes: 32,
    slot: {
      span: i % 2 ? "aft" : "fore",
      tier: Math.floor(i / 2) % 3,
      level: Math.floor(i / 6) % 2 ? "deck" : "hold",
      row: Math.floor(i / 12) % 4,
      bay: Math.floor(i / 48),
    },
  }));
  const bays = Array(4).fill({ rows: 4, hold_tiers: 3, deck_tiers: 3 });
  const route = marks.map((mark) => ({ mark, name: "Wilhelmshaven West" }));
  return { title: "The Largest Ship", brief: "", home: "Leith", route, stow: { bays, boxes } };
}

const server = createServer((request, reply) => {
  const name = request.url === "/" ? "index.html" : request.url;
  readFile(join(process.env.SITE, name), (error, body) => {
    const type = name.endsWith("js") ? "text/javascript" : "text/html";
    reply.writeHead(error ? 404 : 200, { "content-type": type }).end(body);
  });
}).listen(0, "127.0.0.1");
await once(server, "listening");

const profile = mkdtempSync(join(tmpdir(), "print-"));
const browser = spawn(
  process.env.CHROME_PATH ?? "chromium",
  ["--headless", "--no-sandbox", "--remote-debugging-pipe", `--user-data-dir=${profile}`],
  { stdio: ["ignore", "ignore", "ignore", "pipe", "pipe"], timeout: 240_000 },
);
browser.on("exit", () => server.close());

// Chromium's messages are JSON, and each ends in a zero byte.
const waiting = [];
let unread = "";
browser.stdio[4].setEncoding("utf8").on("data", (chunk) => {
  unread += chunk;
  if (!chunk.includes("\0")) return;
  const messages = unread.split("\0");
  unread = messages.pop();
  for (const message of messages.map((text) => JSON.parse(text))) waiting[message.id - 1]?.(message);
});

let sessionId;
async function send(method, params = {}) {
  const { result, error } = await new Promise((resolve) => {
    const id = waiting.push(resolve);
    browser.stdio[3].write(JSON.stringify({ id, method, params, sessionId }) + "\0");
  });
  assert.equal(error ?? result.exceptionDetails, undefined);
  return result;
}

// Runs an expression in the page until it gives something.
async function poll(expression) {
  for (;;) {
    const { result } = await send("Runtime.evaluate", { expression });
    if (result.value) return result.value;
    await new Promise((resolve) => setTimeout(resolve, 50));
  }
}

async function openChapter(index) {
  await send("Page.navigate", { url: `http://127.0.0.1:${server.address().port}/` });
  await poll(`document.querySelectorAll("[role=tab]").length`);
  await poll(`document.querySelectorAll("[role=tab]")[${index}].click(), true`);
}

const store = (key, value) => poll(`localStorage.${key} = ${JSON.stringify(JSON.stringify(value))}`);

async function printedPagesInMm() {
  const { data } = await send("Page.printToPDF", { preferCSSPageSize: true });
  const pages = atob(data).matchAll(/\/MediaBox \[0 0 ([\d.]+) ([\d.]+)\]/g);
  return [...pages].map((page) => page.slice(1).map((points) => Math.round((points * 25.4) / 72)));
}

try {
  const { targetId } = await send("Target.createTarget", { url: "about:blank" });
  ({ sessionId } = await send("Target.attachToTarget", { targetId, flatten: true }));
  await openChapter(0);
  await store("lesson", largestLesson());
  for (const [paper, size] of Object.entries(papersInMm)) {
    await store("press", { paper });
    await openChapter(3);
    const sheets = await poll(`document.querySelectorAll(".sheets svg").length`);
    assert.equal(await poll(`document.querySelectorAll(".sheets [data-piece]").length`), 192 + 8);
    assert.deepEqual(await printedPagesInMm(), Array(sheets).fill(size));

    await openChapter(4);
    await poll(`document.querySelectorAll(".handout").length`);
    assert.deepEqual((await printedPagesInMm())[0], size);
    console.log(`${paper}: ${sheets} sheets`);
  }
} finally {
  send("Browser.close");
  await once(browser, "close");
  rmSync(profile, { recursive: true, force: true, maxRetries: 10 });
}
