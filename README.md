# Turning Down the Heat Overnight

A thermostat calculator that shows whether a cooler night saves money, once the morning warm-up and
a heat pump's costly backup heater are counted. It runs in the browser, with no server. It's written
in Stet, whose pages are experimental, and it has only been tried in Chromium.

## Using it

Pick an example, or enter a house's heat loss and stored warmth, the weather and a heat pump's
ratings, in metric or US units. Then move the **Night setting** and **Start warming up** sliders.

- The headline says what the plan saves or costs, against leaving the thermostat alone.
- The charts show the indoor temperature, the power and each minute's heating mode, and mark when
  the backup joins in. Point at a minute to read it, or play the night through.
- **Cheapest night setting** is the recommendation, with the latest time to start warming up. The
  table further down has every other setting.
- The address holds all that you entered, so a reload or a copied link shows the same night.

To work on it, you need Stet and Node 22.15 or later, and Chromium for some of the tests.

    stet run --watch    # serves it at http://127.0.0.1:8080
    stet test           # runs the tests
    stet prove          # proves the claims
    stet release        # writes the site to site/dist

## The rules, and what's proved

These are proved for every input that the form accepts. They're about the page's model of a house,
and about calculations that finish. That none crashes is proved for a single minute, and otherwise
only tested.

1. **Compared plans begin and end at the same indoor temperature.** A comparison can't be made
   unless both plans cover the same minutes, and begin and end with the same stored heat, to the
   joule. So each has paid for all the heat that leaked out, and none is borrowed. Plans that do
   end level are always compared.
2. **Each minute has exactly one heating mode:** off, heat pump, pump and backup, or backup only. It
   names just the heaters that ran, and the four totals add up to the whole night.
3. **A plan that misses the wake-up temperature is never recommended.** Nor is the verdict on such a
   plan marked as a success.
4. **The start is the latest.** It's warm at wake-up, and every later minute isn't.
5. **The setting is the cheapest.** Among the settings on offer, each with its latest start, none
   that can be compared uses less electricity. If any can be compared, one is recommended.
6. No heat appears or vanishes. Neither heater gives more than it can, and the backup never runs
   while the pump has output to spare.
7. Rounding to cents never turns a loss into a saving, and the three parts of the difference add up
   to it exactly.

**These are only tested:**

- The physics: how fast heat leaks, the weather between the three temperatures, the pump's output
  and COP between its ratings, and when the thermostat calls the backup. The tests compare them with
  exponential curves worked out by hand. The proofs above take this model as given.
- Which settings are on offer, that a tie goes to the warmer one, and how the difference is split
  into its three parts.
- All that's drawn or worded, the unit conversions, the form and the links. The page tests read
  back the figures and the curves.

## What was decided

The brief leaves these open.

- **A night runs from bedtime until three hours after wake-up.** That gives a late plan time to pay
  for catching up. If it's still cold then, or the heaters can't hold the house even without a
  setback, no saving is shown at all.
- **"Cheapest" is among plans that warm up as late as possible.** An earlier start can be cheaper,
  as when the cold will stop the pump before dawn. The page doesn't search for those, but says so if
  you find one with the slider.
- **There are two thermostats.** Both call the backup when the pump can't keep up with the leak.
  "Rush the warm-up" also calls it when the room is more than a set gap below its setting. Once
  called, it stays on until the room reaches the setting.
- **The house is one store of heat,** with no sun, wind or warmth from people. The pump can run at
  any share of its output, at the same COP. So it explains an effect, and doesn't predict a bill.
- **Electricity has one price,** in dollars. Settings are 0.5 °C or 1 °F apart, so the two scales
  can get slightly different advice.

## The code

- site/src/rules has the model and its claims, in whole numbers, with no vars or views. Read
  scenario, conditions, thermostat, night, warm_up, comparison and advice, in that order.
- site/src has the page's state, its words, its units and its links, and site/src/views draws them.

The page uses Stet's look, icons, toasts and extra/data_table. It leaves widgets/tooltips, since a
minute's figures have a panel that also works by touch and keys, and widgets/tabs, since the charts
are meant to be seen together. Stet has no part for charts, so those are drawn here.
