#!/usr/bin/env node
// Names that are written from right to left mustn't move what's around them. The page's text is in
// the right order either way, so this measures each letter, which no page test can do.
import assert from "node:assert/strict";
import { readFileSync } from "node:fs";
import { newProfile, startChromium } from "./chromium.mjs";

const { send, poll, openChapter, quit } = await startChromium(newProfile());

// This runs in the page. It finds each letter and each mark that shows, in the document's order.
function glyphsIn(root) {
  const glyphs = [];
  const walker = document.createTreeWalker(root, NodeFilter.SHOW_TEXT | NodeFilter.SHOW_ELEMENT);
  while (walker.nextNode()) {
    const node = walker.currentNode;
    if (node.matches?.(".flag")) {
      glyphs.push({ node, text: `[${node.lastElementChild.dataset.mark}]`, box: node.getBoundingClientRect() });
    }

    for (const { 0: text, index } of (node.data ?? "").matchAll(/[^\s\p{Cf}\p{Cc}]/gu)) {
      const range = new Range();
      range.setStart(node, index);
      range.setEnd(node, index + text.length);
      glyphs.push({ node, text, box: range.getBoundingClientRect() });
    }
  }

  return glyphs.filter(({ box }) => box.width > 0);
}

// What an element of one line shows, from left to right, without its spaces.
const seenIn = (selector) => poll(`{
  const line = document.querySelector("${selector}");
  line && (${glyphsIn})(line).sort((a, b) => a.box.x - b.box.x).map((it) => it.text).join("")
}`);

const press = (label) => poll(`{
  const button = [...document.querySelectorAll("button")].find((it) => it.textContent === "${label}");
  button?.click(), Boolean(button)
}`);

async function storeRenamed(file, home, names) {
  const lesson = JSON.parse(readFileSync(new URL(`../site/src/${file}`, import.meta.url)));
  const route = lesson.route.map((port, i) => ({ ...port, name: names[i] }));
  await poll(`localStorage.lesson = ${JSON.stringify(JSON.stringify({ ...lesson, home, route }))}`);
}

async function checkPapers(home, names) {
  const seen = (name) => (/[a-z]/.test(name) ? name : [...name].reverse().join(""));
  const calls = ["disc", "triangle", "square", "diamond"].map((mark, i) => `[${mark}]${seen(names[i])}`);
  await storeRenamed("older_lesson.json", home, names);
  for (const media of ["screen", "print"]) {
    await send("Emulation.setEmulatedMedia", { media });
    await openChapter(4);
    assert.equal(await seenIn(".rotation"), `From${seen(home)}→${calls.join("→")}`);
    await press("Answer sheet");
    assert.equal(await seenIn(".summary ~ section h3"), `${calls[0]}:8extralifts`);
  }

  await send("Emulation.setEmulatedMedia", { media: "" });
}

try {
  await send("Emulation.setDeviceMetricsOverride", { width: 1360, height: 900, deviceScaleFactor: 1, mobile: false });
  await openChapter(0);
  const arabic = ["جدة", "العقبة", "السويس", "بورسعيد"];
  await checkPapers("Felixstowe", ["חיפה", "אשדוד", "Genoa", "Piraeus"]);
  await checkPapers("Felixstowe", arabic);
  await checkPapers("دبي", arabic);
} finally {
  await quit();
}
