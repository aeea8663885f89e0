#!/usr/bin/env node
// Kills the browser soon after a change, which no page test can do. The change has to be there when
// the browser is started again.
import assert from "node:assert/strict";
import { setTimeout as sleep } from "node:timers/promises";
import { newProfile, startChromium } from "./chromium.mjs";

const bays = `document.querySelectorAll(".bay").length`;
const profile = newProfile();

const before = await startChromium(profile);
try {
  await before.openChapter(0);
  assert.equal(await before.poll(bays), 3);
  await before.press("Add a bay");
  await before.poll(`${bays} === 4`);

  // Chromium waits at least five seconds before it writes localStorage to disk.
  await sleep(4000);
} finally {
  await before.kill();
}

const after = await startChromium(profile);
try {
  await after.openChapter(0);
  await after.poll(`${bays} === 4 || performance.now() > 20_000`);
  assert.equal(await after.poll(bays), 4, "the added bay was lost");
} finally {
  await after.quit();
}
