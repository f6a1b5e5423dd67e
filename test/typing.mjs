#!/usr/bin/env node
// Types the times of price changes into their closed lists. A browser goes by the keys' own times
// to tell one entry from the next, which a page test can't set, and a busy machine would stretch.
import assert from "node:assert/strict";
import { withTab } from "./browser/chromium.mjs";

let seconds = Date.now() / 1000;

// After a pause, the keys go to whatever has the focus, a fifth of a second apart.
async function type(tab, text) {
  seconds += 2;
  for (const key of text) {
    seconds += 0.2;
    await tab.send("Input.dispatchKeyEvent", { type: "keyDown", key, text: key, timestamp: seconds });
    await tab.send("Input.dispatchKeyEvent", { type: "keyUp", key, timestamp: seconds });
    await tab.drawn();
  }
}

function focusChange(tab, number) {
  return tab.run((id) => document.getElementById(id).focus(), `change-time-${number - 1}`);
}

// Each change as it's listed, with a star on the one whose time has the focus.
function listedChanges(tab) {
  return tab.run(() =>
    [...document.querySelectorAll(".change")].map((change) => {
      const list = change.querySelector("select");
      const time = list.selectedOptions[0].text.replace(/\s/, " ");
      return `${time} $${change.querySelector("input").value}${list === document.activeElement ? " *" : ""}`;
    }),
  );
}

async function typeInMorningPeak(tab, units, number, time) {
  await tab.open();
  await tab.click(units);
  await tab.click("Morning peak");
  await focusChange(tab, number);
  await type(tab, time);
}

async function steadyBill(tab) {
  return (await tab.texts("#ledger dd"))[0];
}

async function typePastALaterChange(tab) {
  await typeInMorningPeak(tab, "°C", 1, "10:00");
  assert.deepEqual(await listedChanges(tab), ["09:00 $0.12", "10:00 $0.35 *"]);
  assert.deepEqual(await tab.texts(".verdict h2"), ["Turning down to 19 °C saves $0.04"]);
  assert.deepEqual(await tab.texts(".advice dd"), ["19 °C", "05:21", "$0.04"]);
  assert.equal(await steadyBill(tab), "$1.85");
}

async function typePastAnEarlierChange(tab) {
  await typeInMorningPeak(tab, "°C", 2, "04:30");
  assert.deepEqual(await listedChanges(tab), ["04:30 $0.12 *", "05:00 $0.35"]);
  assert.equal(await steadyBill(tab), "$3.36");
  await typeInMorningPeak(tab, "°F", 2, "4:30");
  assert.deepEqual(await listedChanges(tab), ["4:30 am $0.12 *", "5:00 am $0.35"]);
}

async function typeIntoNewChanges(tab) {
  await tab.open();
  for (const time of ["07:00", "23:30"]) {
    await tab.click("Add a price change");
    await type(tab, time);
  }
  assert.deepEqual(await listedChanges(tab), ["23:30 $0.25 *", "07:00 $0.25"]);
}

await withTab(async (tab) => {
  await typePastALaterChange(tab);
  await typePastAnEarlierChange(tab);
  await typeIntoNewChanges(tab);
});
