#!/usr/bin/env node
// Every control has to look different while it has the keyboard's focus. Page tests can't read styles.
import assert from "node:assert/strict";
import { newProfile, startChromium } from "./chromium.mjs";

// This runs in the page.
function tryControls() {
  const look = (control) => {
    for (const transition of control.getAnimations()) transition.finish();
    const { outline, outlineOffset, boxShadow } = getComputedStyle(control);
    return [outline, outlineOffset, boxShadow].join();
  };

  const tried = [];
  for (const control of document.querySelectorAll("button, input, select, textarea")) {
    const unfocused = look(control);
    control.focus();
    if (!control.matches(":focus-visible")) continue;
    tried.push({ name: control.ariaLabel ?? control.textContent, shows: look(control) !== unfocused });
  }

  return tried;
}

const { poll, openChapter, quit } = await startChromium(newProfile());
try {
  for (const chapter of [0, 1, 2, 3, 4]) {
    await openChapter(chapter);
    await poll(`document.querySelectorAll("[role=tab]")[${chapter}].ariaSelected === "true"`);
    const tried = JSON.parse(await poll(`JSON.stringify((${tryControls})())`));
    assert.ok(tried.length > 10);
    assert.deepEqual(tried.filter((control) => !control.shows), []);
  }
} finally {
  await quit();
}
