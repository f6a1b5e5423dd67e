#!/usr/bin/env node
// Prints the page to a PDF, since a page test doesn't split it into sheets.
import assert from "node:assert/strict";
import { withTab } from "./browser/chromium.mjs";
import { at, celsius, openNight } from "./browser/nights.mjs";

const papers = {
  Letter: { paperWidth: 8.5, paperHeight: 11 },
  A4: { paperWidth: 8.27, paperHeight: 11.69 },
  "A4 sideways": { paperWidth: 8.27, paperHeight: 11.69, landscape: true },
};

// This runs in the page. A PDF says where its links are, so a link is laid over each element.
function coverWithLinks(selector) {
  return [...document.querySelectorAll(selector)].map((element, index) => {
    const link = Object.assign(document.createElement("a"), { href: `http://localhost/${index}` });
    Object.assign(link.style, { position: "absolute", inset: 0 });
    if (getComputedStyle(element).position === "static") element.style.position = "relative";
    element.append(link);
    return element.id || element.innerText.replace(/\s+/g, " ").slice(0, 40) || element.className;
  });
}

// Each element's name, and its boxes on the sheets. One that's cut in two has two.
async function print(tab, paper, selector) {
  const names = await tab.run(coverWithLinks, selector);
  const pdf = Buffer.from((await tab.send("Page.printToPDF", papers[paper])).data, "base64").toString("latin1");
  const printed = names.map((name) => ({ name, boxes: [] }));
  for (const [sheet, [, links]] of [...pdf.matchAll(/\/Annots \[(.*?)\]/gs)].entries()) {
    for (const [, number] of links.matchAll(/(\d+) 0 R/g)) {
      const link = pdf.match(new RegExp(`\\n${number} 0 obj.*?/Rect \\[(.*?)\\].*?localhost/(\\d+)`, "s"));
      const [left, bottom, right, top] = link[1].split(" ").map(Number);
      printed[link[2]].boxes.push({ sheet, left, bottom, right, top });
    }
  }
  return printed;
}

// Boxes that only touch may share a point, by rounding.
function overlap(one, other) {
  const across = Math.min(one.right, other.right) - Math.max(one.left, other.left);
  const down = Math.min(one.top, other.top) - Math.max(one.bottom, other.bottom);
  return one.sheet === other.sheet && across > 1 && down > 1;
}

function faultsIn(printed) {
  return printed.flatMap(({ name, boxes }, index) => {
    if (boxes.length !== 1) return [`"${name}" is on ${boxes.length} sheets`];
    const covered = printed.slice(index + 1).filter((later) => later.boxes.some((box) => overlap(box, boxes[0])));
    return covered.map((later) => `"${name}" overlaps "${later.name}"`);
  });
}

async function printMorningPeak(tab, paper) {
  await tab.open();
  await tab.click("Morning peak");
  const printed = await print(tab, paper, ".plot, #settings tbody td:first-child, #settings + section h2");
  assert.equal(printed.length, 4 + 13 + 1);
  assert.deepEqual(faultsIn(printed), []);
}

const parts = [
  ".chart, .meter, .snapshot, .plan-controls, .finding, #ledger dl, tbody td:first-child",
  "h2, hgroup p, .points h3, .pinned, legend, .field, .choice, .when",
].join();

// The nights have from 2 to 21 rows and up to four price changes, so the sheets end in many places.
async function printManyNights(tab, paper) {
  const changes = [
    { time: at(0), price: 150 },
    { time: at(2), price: 200 },
    { time: at(5), price: 350 },
    { time: at(7), price: 100 },
  ];
  for (let turn = 0; turn < 10; turn++) {
    await openNight(tab, {
      units: turn % 4 === 2 ? "us" : "metric",
      deepestSetback: celsius(0.6 + (9.4 * turn) / 9),
      price: 120,
      priceChanges: changes.slice(turn % 5),
    });
    await tab.run((pixels) => scrollTo(0, pixels), turn * 300);
    assert.deepEqual(faultsIn(await print(tab, paper, parts)), []);
  }
}

await withTab(async (tab) => {
  for (const paper in papers) {
    await printMorningPeak(tab, paper);
    await printManyNights(tab, paper);
  }
});
