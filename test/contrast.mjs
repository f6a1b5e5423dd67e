#!/usr/bin/env node
// Looks at the charts' own pixels in high contrast, which a page test can't turn on.
import assert from "node:assert/strict";
import { withTab } from "./browser/chromium.mjs";

// This runs in the page. It gives `looksOf(element)`: the colors that stand out from the background
// by 3 to 1, and that each cover a good share of a line, a strip or a key's swatch.
async function readScreenshot(png) {
  const bitmap = await createImageBitmap(new Blob([Uint8Array.from(atob(png), (byte) => byte.charCodeAt(0))]));
  const pen = new OffscreenCanvas(bitmap.width, bitmap.height).getContext("2d", { willReadFrequently: true });
  pen.drawImage(bitmap, 0, 0);
  const colorAt = ({ x, y }) => [...pen.getImageData(x * devicePixelRatio, y * devicePixelRatio, 1, 1).data];

  const linear = (level) => (level <= 10 ? level / 3295 : ((level + 14) / 269) ** 2.4);
  const brightness = ([r, g, b]) => 0.2126 * linear(r) + 0.7152 * linear(g) + 0.0722 * linear(b) + 0.05;
  const background = brightness(colorAt({ x: 1, y: 1 }));
  const standsOut = (color) => Math.max(brightness(color) / background, background / brightness(color)) >= 3;

  function pointsOf(element) {
    const shares = Array.from({ length: 200 }, (_, index) => (index + 0.5) / 200);
    const { x, y, width, height } = element.getBoundingClientRect();
    const rowOf = (length) => shares.map((share) => ({ x: x + share * length, y: y + height / 2 }));
    if (element.matches("li, h3 span")) return rowOf(10);
    if (element.matches("div")) return rowOf(width);

    const toScreen = element.getScreenCTM();
    if (element.matches(".area")) {
      return shares
        .flatMap((across) => shares.map((down) => new DOMPoint(x + across * width, y + down * height)))
        .filter((point, index) => index % 7 === 0 && element.isPointInFill(point.matrixTransform(toScreen.inverse())));
    }
    return shares.map((share) => element.getPointAtLength(share * element.getTotalLength()).matrixTransform(toScreen));
  }

  window.looksOf = (element) => {
    const points = pointsOf(element);
    return Object.entries(Object.groupBy(points.map(colorAt).filter(standsOut), String))
      .filter(([, pixels]) => pixels.length >= points.length * 0.08)
      .map(([color]) => color)
      .sort();
  };
}

async function show(tab, scheme, example) {
  const features = [
    { name: "forced-colors", value: "active" },
    { name: "prefers-color-scheme", value: scheme },
  ];
  await tab.send("Emulation.setEmulatedMedia", { features });
  await tab.send("Emulation.setDeviceMetricsOverride", { width: 1280, height: 2400, deviceScaleFactor: 2, mobile: false });
  await tab.open();
  await tab.click(example);
  await tab.run(readScreenshot, (await tab.send("Page.captureScreenshot")).data);
}

function looks(tab, selector) {
  return tab.run((selector) => [...document.querySelectorAll(selector)].map(looksOf), selector);
}

async function expectModesAndPrices(tab, scheme) {
  await show(tab, scheme, "Winter night");
  const modes = await looks(tab, ".modes div");
  assert.equal(new Set(modes.filter((look) => look.length > 0).map(String)).size, 3);
  assert.deepEqual(await looks(tab, ".mode-total"), modes.filter((look, at) => String(look) !== String(modes[at - 1])));
  const [[steady]] = await looks(tab, "li.steady");
  assert.ok((await looks(tab, "#power .steady"))[0].includes(steady), "Holding steady doesn't show");

  await show(tab, scheme, "Morning peak");
  const prices = await looks(tab, ".prices div");
  assert.deepEqual(prices.map((look) => look.length > 0), Array(6).fill(true));
  assert.notDeepEqual(prices[0], prices[1]);
}

// This runs in the page. A key stands for whatever has its class in the chart below its caption.
function findFaults() {
  const nameOf = (element) => `${element.closest("[id]").id} ${element.getAttribute("class")}`;
  const marks = ".plot :is(path.line, .dashed, .area, line, .tonight), :is(.modes, .prices) div, .thumb, .bar";
  const keys = ".caption li, .snapshot h3 span";
  const hasSize = (element) => !element.matches("div") || element.offsetWidth > 2;
  const faint = [...document.querySelectorAll(`${marks}, ${keys}`)]
    .filter((element) => hasSize(element) && looksOf(element).length === 0)
    .map((element) => `${nameOf(element)} can't be seen`);

  const unmatched = [...document.querySelectorAll(".caption li")].flatMap((key) => {
    const paint = [...key.classList].find((name) => /^(indoor|steady|thermostat|tonight|mode-(?!total)|price-)/.test(name));
    const shapes = [...key.closest(".caption").nextElementSibling.querySelectorAll(`.${paint}`)];
    const colors = shapes.flatMap(looksOf);
    const isMatched = shapes.length === 0 || looksOf(key).every((color) => colors.includes(color));
    return isMatched ? [] : [`the key "${key.innerText}" doesn't match`];
  });
  return [...faint, ...unmatched];
}

await withTab(async (tab) => {
  for (const scheme of ["light", "dark"]) {
    await expectModesAndPrices(tab, scheme);
    for (const example of ["Winter night", "Morning peak", "Cold snap"]) {
      await show(tab, scheme, example);
      assert.deepEqual(await tab.run(findFaults), []);
    }
  }
});
