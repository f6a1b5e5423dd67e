// Lets a script name the figures of a night. They're in the units of site/src/rules/scenario.stet.

export const celsius = (degrees) => Math.round(degrees * 90);

// A time on the 24-hour clock, in minutes since the noon before the night.
export const at = (hour, minute = 0) => (hour > 12 ? hour - 12 : hour + 12) * 60 + minute;

// The night that the page opens on, in the order in which site/src/link.stet writes it.
const openingNight = {
  units: "metric",
  setting: celsius(16),
  start: "latest",
  recovery: "rush",
  bedtime: at(22),
  wakeUp: at(6, 30),
  heatLoss: 2500,
  heatStorage: 6000,
  outdoorAtBedtime: celsius(5),
  outdoorAtWakeUp: celsius(0),
  outdoorLater: celsius(3),
  mildOutput: 12_000,
  mildCop: 38_000,
  coldOutput: 8000,
  coldCop: 25_000,
  pumpCutoff: celsius(-20),
  backupOutput: 10_000,
  backupGap: celsius(1),
  comfort: celsius(20),
  deepestSetback: celsius(6),
  price: 250,
};

// Opens the opening night with these figures changed. Each price change has a time and a price.
export async function openNight(tab, { priceChanges = [], ...figures }) {
  const changes = priceChanges.flatMap(({ time, price }) => [time, price]);
  const parts = [...Object.values({ ...openingNight, ...figures }), ...changes].join(".");
  await tab.open(`?night=${parts.length}.${parts}`);

  // A damaged link opens the opening example, on which a script could pass without trying its night.
  const [lesson] = await tab.texts(".lesson");
  if (lesson !== "These are your own figures.") throw new Error(`the page turned down ${parts}`);
}
