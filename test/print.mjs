#!/usr/bin/env node
// Prints the largest possible ship from the built site to PDF, since only a real printout shows how
// the browser breaks pages. Each sheet of card has to come out as one page of the chosen size,
// and not be shrunk or shifted on it.
import assert from "node:assert/strict";
import { inflateSync } from "node:zlib";
import { newProfile, startChromium } from "./chromium.mjs";

const papersInMm = { a4: [210, 297], letter: [215.9, 279.4], a3: [297, 420] };

function largestLesson() {
  const marks = ["disc", "triangle", "square", "diamond", "star", "cross"];
  const boxes = Array.from({ length: 192 }, (_, i) => ({
    number: i + 1,
    port: marks[(i + Math.floor(i / 7)) % 6],
    tonnes: 32,
    slot: {
      span: i % 2 ? "aft" : "fore",
      tier: Math.floor(i / 2) % 3,
      level: Math.floor(i / 6) % 2 ? "deck" : "hold",
      row: Math.floor(i / 12) % 4,
      bay: Math.floor(i / 48),
    },
  }));
  const later = boxes.slice(0, 108).map(({ number, slot: { tier, ...place } }, i) => ({
    number: 192 + number,
    from: marks[i % 5],
    port: "cross",
    tonnes: 32,
    place,
    turn: tier,
  }));
  const bays = Array(4).fill({ rows: 4, hold_tiers: 3, deck_tiers: 3 });
  const route = marks.map((mark) => ({ mark, name: "Wilhelmshaven West" }));
  return { title: "The Largest Ship", brief: "", home: "Leith", route, stow: { bays, boxes, later } };
}

// Its later containers are all high cubes. Its holds are then so deep that they only just fit A4.
function withHighCubes(lesson) {
  const later = lesson.stow.later.map((it) => ({ ...it, place: { ...it.place, span: "whole" }, height: "high_cube" }));
  return { ...lesson, stow: { ...lesson.stow, later } };
}

const { send, poll, openChapter, store, quit } = await startChromium(newProfile());

const printToPdf = async () => atob((await send("Page.printToPDF", { preferCSSPageSize: true })).data);

function pagesInMm(pdf) {
  const pages = pdf.matchAll(/\/MediaBox \[0 0 ([\d.]+) ([\d.]+)\]/g);
  return [...pages].map((page) => page.slice(1).map((points) => Math.round((points * 25.4) / 72)));
}

// The PDF's drawing commands, for each page.
function drawingsOf(pdf) {
  return [...pdf.matchAll(/\/Contents (\d+) 0 R/g)].map(([, id]) => {
    const start = pdf.indexOf("stream\n", pdf.indexOf(`\n${id} 0 obj`)) + "stream\n".length;
    const packed = Buffer.from(pdf.slice(start, pdf.indexOf("\nendstream", start)), "latin1");
    return inflateSync(packed).toString("latin1");
  });
}

// The corners of each solid line, in millimetres from the paper's corner. Chromium writes dashes as
// filled shapes, so dashed lines aren't among these.
function strokesOf(drawing) {
  const strokes = [];
  const saved = [];
  let place = (...point) => point.map((points) => (points * 25.4) / 72);
  let corners = [];
  for (const line of drawing.split("\n")) {
    const words = line.trim().split(" ");
    const command = words.pop();
    const [a, b, c, d, e, f] = words.map(Number);
    const outer = place;
    if (command === "q") saved.push(place);
    if (command === "Q") place = saved.pop();
    if (command === "cm") place = (x, y) => outer(a * x + c * y + e, b * x + d * y + f);
    if (command === "m" || command === "l") corners.push(place(a, b));
    if (command === "S") strokes.push(corners);
    if (["S", "f", "f*", "n"].includes(command)) corners = [];
  }

  return strokes;
}

// Checks a sheet's bar and margins, and returns the outlines that are to be cut.
function checkedOutlines(drawing, [width, height]) {
  const [bar, ...others] = strokesOf(drawing);
  const ticks = bar.map(([x]) => x);
  assert.equal((Math.max(...ticks) - Math.min(...ticks)).toFixed(1), "50.0");
  for (const [x, y] of [bar, ...others].flat()) {
    assert.ok(Math.min(x, y, width - x, height - y) >= 10, `a line is in the margin, at ${x}, ${y}`);
  }

  return others.filter((corners) => corners.length > 2);
}

try {
  await openChapter(0);
  const jobs = Object.keys(papersInMm).map((paper) => [paper, largestLesson()]);
  jobs.push(["a4", withHighCubes(largestLesson())]);
  for (const [paper, lesson] of jobs) {
    const exactSize = papersInMm[paper];
    const size = exactSize.map(Math.round);
    await store("lesson", lesson);
    await store("press", { paper });
    await openChapter(3);
    const sheets = await poll(`document.querySelectorAll(".sheets svg").length`);
    assert.equal(await poll(`document.querySelectorAll(".sheets [data-piece]").length`), 300 + 8);
    const marks = `[...document.querySelectorAll(".sheets text")].filter((it) => it.textContent === "HC")`;
    assert.equal(await poll(`String(${marks}.length)`), String(3 * lesson.stow.later.filter((it) => it.height).length));
    const card = await printToPdf();
    assert.deepEqual(pagesInMm(card), Array(sheets).fill(size));
    const drawings = drawingsOf(card);
    assert.equal(drawings.length, sheets);
    assert.equal(drawings.flatMap((drawing) => checkedOutlines(drawing, exactSize)).length, 300 + 8);

    await openChapter(4);
    await poll(`document.querySelectorAll(".handout").length`);
    assert.deepEqual(pagesInMm(await printToPdf())[0], size);
    console.log(`${paper}: ${sheets} sheets`);
  }
} finally {
  await quit();
}
