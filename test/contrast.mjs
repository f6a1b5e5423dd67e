#!/usr/bin/env node
// Looks at the charts' own pixels in high contrast, which a page test can't turn on.
import assert from "node:assert/strict";
import { withTab } from "./browser/chromium.mjs";

// This runs in the page. It gives `looksOf(element)`: the colors that stand out from the background
// by 3 to 1, and that each cover a good share of a line, a strip or a key's swatch.
async function readScreenshot(png) {
  const bitmap = await createImageBitmap(new Blob([Uint8Array.from(atob(png), (byte) => byte.charCodeAt(0))]));
  const pen = new OffscreenCanvas(bitmap.width, bitmap.height).getContext("2d", { willReadFrequently: true });
  pen.drawImage(bitmap, 0, 0);
  const colorAt = ({ x, y }) => [...pen.getImageData(x * devicePixelRatio, y * devicePixelRatio, 1, 1).data];

  const linear = (level) => (level <= 10 ? level / 3295 : ((level + 14) / 269) ** 2.4);
  const brightness = ([r, g, b]) => 0.2126 * linear(r) + 0.7152 * linear(g) + 0.0722 * linear(b) + 0.05;
  const background = brightness(colorAt({ x: 1, y: 1 }));
  const standsOut = (color) => Math.max(brightness(color) / background, background / brightness(color)) >= 3;

  function pointsOf(element) {
    const shares = Array.from({ length: 200 }, (_, index) => (index + 0.5) / 200);
    const { x, y, width, height } = element.getBoundingClientRect();
    if (element.matches("li, h3 span")) return shares.map((share) => ({ x: x + share * 10, y: y + height / 2 }));
    if (element.matches("div")) return shares.map((share) => ({ x: x + share * width, y: y + height * 0.9 }));

    // An area is sampled just inside its edge.
    const inward = element.matches(".area") ? 2 : 0;
    return shares.map((share) => {
      const point = element.getPointAtLength(share * element.getTotalLength()).matrixTransform(element.getScreenCTM());
      return { x: point.x, y: point.y + inward };
    });
  }

  window.looksOf = (element) =>
    Object.entries(Object.groupBy(pointsOf(element).map(colorAt).filter(standsOut), String))
      .filter(([, pixels]) => pixels.length >= 16)
      .map(([color]) => color)
      .sort();
}

async function show(tab, scheme, example) {
  const features = [
    { name: "forced-colors", value: "active" },
    { name: "prefers-color-scheme", value: scheme },
  ];
  await tab.send("Emulation.setEmulatedMedia", { features });
  await tab.send("Emulation.setDeviceMetricsOverride", { width: 1280, height: 2400, deviceScaleFactor: 2, mobile: false });
  await tab.open();
  await tab.click(example);
  await tab.run(readScreenshot, (await tab.send("Page.captureScreenshot")).data);
}

function looks(tab, selector) {
  return tab.run((selector) => [...document.querySelectorAll(selector)].map(looksOf), selector);
}

async function expectModesAndPrices(tab, scheme) {
  await show(tab, scheme, "Winter night");
  const modes = await looks(tab, ".modes div");
  assert.equal(new Set(modes.filter((look) => look.length > 0).map(String)).size, 3);
  assert.deepEqual(await looks(tab, ".mode-total"), modes.filter((look, at) => String(look) !== String(modes[at - 1])));
  const [[steady]] = await looks(tab, "li.steady");
  assert.ok((await looks(tab, "#power .steady"))[0].includes(steady), "Holding steady doesn't show");

  await show(tab, scheme, "Morning peak");
  const prices = await looks(tab, ".prices div");
  assert.deepEqual(prices.map((look) => look.length > 0), Array(6).fill(true));
  assert.notDeepEqual(prices[0], prices[1]);
}

await withTab(async (tab) => {
  for (const scheme of ["light", "dark"]) await expectModesAndPrices(tab, scheme);
});
