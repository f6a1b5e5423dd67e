#!/usr/bin/env node
// Types the times of price changes into their closed lists. A browser goes by the keys' own times
// to tell one entry from the next, which a page test can't set, and a busy machine would stretch.
import assert from "node:assert/strict";
import { withTab } from "./browser/chromium.mjs";
import { at, celsius, openNight } from "./browser/nights.mjs";

let seconds = Date.now() / 1000;

// After a pause, the keys go to whatever has the focus, a fifth of a second apart.
async function type(tab, text) {
  seconds += 2;
  for (const key of text) {
    seconds += 0.2;
    await tab.send("Input.dispatchKeyEvent", { type: "keyDown", key, text: key, timestamp: seconds });
    await tab.send("Input.dispatchKeyEvent", { type: "keyUp", key, timestamp: seconds });
    await tab.drawn();
  }
}

function focusChange(tab, number) {
  return tab.run((index) => document.querySelectorAll(".change select")[index].focus(), number - 1);
}

// Each change as it's listed, with a star on the one whose time has the focus.
function listedChanges(tab) {
  return tab.run(() =>
    [...document.querySelectorAll(".change")].map((change) => {
      const list = change.querySelector("select");
      const time = list.selectedOptions[0].text.replace(/\s/, " ");
      return `${time} $${change.querySelector("input").value}${list === document.activeElement ? " *" : ""}`;
    }),
  );
}

async function typeInMorningPeak(tab, units, number, time) {
  await tab.open();
  await tab.click(units);
  await tab.click("Morning peak");
  await focusChange(tab, number);
  await type(tab, time);
}

async function steadyBill(tab) {
  return (await tab.texts("#ledger dd"))[0];
}

async function typePastALaterChange(tab) {
  await typeInMorningPeak(tab, "°C", 1, "10:00");
  assert.deepEqual(await listedChanges(tab), ["09:00 $0.12", "10:00 $0.35 *"]);
  assert.deepEqual(await tab.texts(".verdict h2"), ["Turning down to 19 °C saves $0.04"]);
  assert.deepEqual(await tab.texts(".advice dd"), ["19 °C", "05:21", "$0.04"]);
  assert.equal(await steadyBill(tab), "$1.85");
}

async function typePastAnEarlierChange(tab) {
  await typeInMorningPeak(tab, "°C", 2, "04:30");
  assert.deepEqual(await listedChanges(tab), ["04:30 $0.12 *", "05:00 $0.35"]);
  assert.equal(await steadyBill(tab), "$3.36");
  await typeInMorningPeak(tab, "°F", 2, "4:30");
  assert.deepEqual(await listedChanges(tab), ["4:30 am $0.12 *", "5:00 am $0.35"]);
}

async function typeIntoNewChanges(tab) {
  await tab.open();
  for (const time of ["07:00", "23:30"]) {
    await tab.click("Add a price change");
    await type(tab, time);
  }
  assert.deepEqual(await listedChanges(tab), ["23:30 $0.25 *", "07:00 $0.25"]);
}

async function typeAfterRemovingAndAdding(tab) {
  await typeInMorningPeak(tab, "°C", 1, "10:00");
  await tab.run(() => document.querySelector("[aria-label='Remove the change at 09:00']").click());
  await tab.drawn();
  await tab.click("Add a price change");
  assert.deepEqual(await listedChanges(tab), ["10:00 $0.35", "11:00 $0.35 *"]);
  await tab.run(() => document.querySelectorAll(".change .input input")[1].select());
  await type(tab, "0.2");
  await focusChange(tab, 2);
  await type(tab, "03:15");
  assert.deepEqual(await listedChanges(tab), ["03:15 $0.2 *", "10:00 $0.35"]);
  assert.deepEqual(await tab.texts(".advice dd"), ["19 °C", "02:17", "$0.02"]);
  assert.equal(await steadyBill(tab), "$2.57");
}

// A time of day as someone would type it in full, from the minutes since noon.
function clock(units, sinceNoon) {
  const hour = (12 + Math.floor(sinceNoon / 60)) % 24;
  const minute = String(sinceNoon % 60).padStart(2, "0");
  if (units === "metric") return `${String(hour).padStart(2, "0")}:${minute}`;
  return `${hour % 12 || 12}:${minute} ${hour < 12 ? "am" : "pm"}`;
}

// Every time on offer is typed once, into each of four changes in turn. The times jump about, so
// that a change passes none, some or all of the others, in both directions.
async function typeEveryTime(tab, units) {
  const changes = [1, 2, 3, 4].map((number) => ({ time: 420 + number * 210, cents: number * 11 }));
  const inOrder = () => changes.toSorted((one, other) => one.time - other.time);

  // The night is short and has few settings, so that each key is answered quickly.
  await openNight(tab, {
    units,
    setting: celsius(20),
    bedtime: at(1),
    wakeUp: at(4),
    deepestSetback: celsius(1),
    priceChanges: changes.map(({ time, cents }) => ({ time, price: cents * 10 })),
  });

  for (let turn = 0; turn < 72; turn++) {
    const time = 420 + ((turn * 29) % 72) * 15;
    const moved = changes.find((change) => change.time === time) ?? changes[turn % 4];
    await focusChange(tab, inOrder().indexOf(moved) + 1);
    await type(tab, clock(units, time));
    moved.time = time;
    assert.deepEqual(
      await listedChanges(tab),
      inOrder().map((change) => `${clock(units, change.time)} $0.${change.cents}${change === moved ? " *" : ""}`),
    );
  }
}

await withTab(async (tab) => {
  await typePastALaterChange(tab);
  await typePastAnEarlierChange(tab);
  await typeIntoNewChanges(tab);
  await typeAfterRemovingAndAdding(tab);
  for (const units of ["metric", "us"]) await typeEveryTime(tab, units);
});
