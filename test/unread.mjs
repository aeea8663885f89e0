#!/usr/bin/env node
// An unread lesson in a real browser's storage. That can have room to save over the text but not to
// copy it, and it has a backup from which a discarded text mustn't return.
import assert from "node:assert/strict";
import { setTimeout as sleep } from "node:timers/promises";
import { newProfile, startChromium } from "./chromium.mjs";

const damaged = `"x".repeat(9000)`;
const browser = await startChromium(newProfile());

// The backup is written a moment after a change, and is read a moment after the page opens.
async function expectState(expected) {
  await sleep(2000);
  const state = await browser.poll(`JSON.stringify({
    notices: document.querySelectorAll(".unread > *").length,
    copies: Object.values(localStorage).filter((text) => text === ${damaged}).length,
    bays: document.querySelectorAll(".bay").length,
  })`);
  assert.deepEqual(JSON.parse(state), expected);
}

try {
  await browser.openChapter(0);
  await browser.press("Add a bay");
  await expectState({ notices: 0, copies: 0, bays: 4 });
  await browser.poll(`
    localStorage.setItem(Object.keys(localStorage).find((key) => key.endsWith("lesson")), ${damaged});
    for (let size = 1 << 23; size > 0; size >>= 1) {
      try { localStorage.setItem(size, "y".repeat(size)); } catch {}
    }
    true
  `);

  await browser.openChapter(0);
  await browser.press("Add a bay");
  await expectState({ notices: 1, copies: 1, bays: 4 });

  // That makes room for the added bay to be saved.
  await browser.press("Discard it…");
  await browser.press("Discard");
  await expectState({ notices: 0, copies: 0, bays: 4 });
  await browser.openChapter(0);
  await expectState({ notices: 0, copies: 0, bays: 4 });
} finally {
  await browser.kill();
}
