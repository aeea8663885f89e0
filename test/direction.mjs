#!/usr/bin/env node
// Names that are written from right to left mustn't move what's around them. The page's text is in
// the right order either way, so this measures each letter, which no page test can do.
import assert from "node:assert/strict";
import { readFileSync } from "node:fs";
import { newProfile, startChromium } from "./chromium.mjs";

const { send, poll, openChapter, click, press, store, quit } = await startChromium(newProfile());

// This runs in the page. It finds each letter and each mark that shows, in the document's order.
function glyphsIn(root) {
  const glyphs = [];
  const walker = document.createTreeWalker(root, NodeFilter.SHOW_TEXT | NodeFilter.SHOW_ELEMENT);
  while (walker.nextNode()) {
    const node = walker.currentNode;
    if (node.matches?.(".flag")) {
      glyphs.push({ node, text: `[${node.lastElementChild.dataset.mark}]`, box: node.getBoundingClientRect() });
    }

    for (const { 0: text, index } of (node.data ?? "").matchAll(/[^\s\p{Cf}\p{Cc}]/gu)) {
      const range = new Range();
      range.setStart(node, index);
      range.setEnd(node, index + text.length);
      glyphs.push({ node, text, box: range.getBoundingClientRect() });
    }
  }

  return glyphs.filter(({ box }) => box.width > 0);
}

// What an element of one line shows, from left to right, without its spaces.
const seenIn = (selector) => poll(`{
  const line = document.querySelector("${selector}");
  line && (${glyphsIn})(line).sort((a, b) => a.box.x - b.box.x).map((it) => it.text).join("")
}`);

// This runs in the page too. The names that it's given are made of Hebrew, Arabic and "!", and so
// have to run leftwards. All else on a line has to run rightwards, with each name as one piece.
function linesOutOfOrder(glyphsIn) {
  // What's turned, folded away or shown by the browser itself is measured in a plain copy.
  const copies = document.body.appendChild(document.createElement("div"));
  const addCopy = (text) => copies.appendChild(document.createElement("p")).append(text);
  for (const it of document.querySelectorAll("option, svg text")) addCopy(it.textContent);
  for (const it of document.querySelectorAll("[title]")) addCopy(it.title);

  const lineOf = (node) => {
    const parent = node.parentElement;
    return getComputedStyle(parent).display === "inline" ? lineOf(parent) : parent;
  };

  const isName = (glyph) => /[\u0590-\u06ff!]/.test(glyph.text);
  const isLevel = (a, b) => Math.abs(a.box.y + a.box.height / 2 - b.box.y - b.box.height / 2) < 7;
  const glyphs = glyphsIn(document.body).filter((it) => !it.node.parentElement.closest("svg"));
  const wrong = new Set();
  for (const [line, inLine] of Map.groupBy(glyphs, (it) => lineOf(it.node))) {
    let piece = 0;
    inLine.forEach((glyph, i) => {
      glyph.piece = i > 0 && isName(glyph) && isName(inLine[i - 1]) ? piece : ++piece;
      for (const earlier of inLine.slice(0, i).filter((it) => isLevel(it, glyph))) {
        if (earlier.box.x < glyph.box.x === (earlier.piece === glyph.piece)) wrong.add(line.textContent);
      }
    });
  }

  copies.remove();
  return { wrong: [...wrong], hasNames: glyphs.some(isName) };
}

async function checkScreen(awaited) {
  await poll(`document.querySelectorAll("${awaited}").length`);
  const found = await poll(`JSON.stringify((${linesOutOfOrder})(${glyphsIn}))`);
  assert.deepEqual(JSON.parse(found), { wrong: [], hasNames: true });
}

async function storeRenamed(file, home, names, title = "Week 3") {
  const lesson = JSON.parse(readFileSync(new URL(`../site/src/${file}`, import.meta.url)));
  const route = lesson.route.map((port, i) => ({ ...port, name: names[i] }));
  await store("lesson", { ...lesson, title, home, route });
}

async function checkLine(selector, expected) {
  for (const media of ["print", "screen"]) {
    await send("Emulation.setEmulatedMedia", { media });
    assert.equal(await seenIn(selector), expected);
  }
}

async function checkPapers(home, names) {
  const seen = (name) => (/[a-z]/.test(name) ? name : [...name].reverse().join(""));
  const calls = ["disc", "triangle", "square", "diamond"].map((mark, i) => `[${mark}]${seen(names[i])}`);
  await storeRenamed("older_lesson.json", home, names);
  await openChapter(4);
  await checkLine(".rotation", `From${seen(home)}→${calls.join("→")}`);
  await press("Answer sheet");
  await checkLine(".summary ~ section h3", `${calls[0]}:8extralifts`);
}

async function checkEveryScreen(home, ...names) {
  await storeRenamed("later_lesson.json", home, names);
  await openChapter(1);
  await click("button.tile[aria-pressed=false]");
  await checkScreen(".story");
  await poll(`{
    const list = document.querySelector(".margin select");
    list.value = 1, list.dispatchEvent(new Event("change", { bubbles: true }))
  }`);
  await poll(`document.querySelectorAll(".tile.earlier").length`);
  await click("button.tile[aria-pressed=false]");
  await checkScreen(".story");
  const places = { "III. The Voyage": ".lifts", "IV. The Model": ".sheets", "V. The Papers": ".rotation", "Answer sheet": ".verdict" };
  for (const [place, awaited] of Object.entries(places)) {
    await press(place);
    await checkScreen(awaited);
  }
}

// This changes the lesson, and a changed one outranks any that `storeRenamed` stores later.
async function checkNotices() {
  await storeRenamed("later_lesson.json", "دبي", ["חיפה!", "جدة", "جدة"], "שיעור!");
  await openChapter(0);
  await click(".route li:last-child .port-row button");
  await click(".route li:first-child .port-row button");
  await poll(`document.querySelector(".toasts")?.textContent.includes("no longer loads")`);
  await press("Lessons");
  await press("An Empty Ship");
  await checkScreen("dialog[open]");
}

try {
  await send("Emulation.setDeviceMetricsOverride", { width: 1360, height: 900, deviceScaleFactor: 1, mobile: false });
  await openChapter(0);
  const arabic = ["جدة", "العقبة", "السويس", "بورسعيد"];
  await checkPapers("Felixstowe", ["חיפה", "אשדוד", "Genoa", "Piraeus"]);
  await checkPapers("Felixstowe", arabic);
  await checkPapers("دبي", arabic);

  await checkEveryScreen("دبي", "חיפה!", "!جدة", "אשדוד");
  await checkEveryScreen("חיפה", "חיפה", "جدة", "جدة");
  await checkEveryScreen("٣", "٤", "٥", "٦");

  // A pasted name may bring the invisible characters that steer text, with no end to match them.
  await checkEveryScreen("\u202e!!", "\u2067חיפה", "א\u2069\u202eב", "جدة\u2029جدة");
  await checkNotices();
} finally {
  await quit();
}
