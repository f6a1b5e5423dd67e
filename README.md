# Turning Down the Heat Overnight

A thermostat calculator that shows whether a cooler night saves money, once the morning warm-up and
a heat pump's costly backup heater are counted. It runs in the browser, with no server. It's written
in Stet, whose pages are experimental, and it has only been tried in Chromium.

## Using it

Pick an example, or enter a house's heat loss and stored warmth, the weather and a heat pump's
ratings, in metric or US units. Then move the **Night setting** and **Start warming up** sliders.

- The headline says what the plan saves or costs, against leaving the thermostat alone.
- The charts show the indoor temperature, the power and each minute's heating mode, and mark when
  the backup joins in. Point at a minute to read it, or play the night through.
- **Cheapest night setting** is the recommendation, with its time to start warming up. The table
  further down has every other setting.
- If you pay by the time of day, add price changes under **Electricity price**, or try "Morning
  peak".
- If the thermostat can't be set to any minute, tick **Start on a quarter hour**.
- On a touch screen, a slider takes effect once the finger goes sideways or lifts. A swipe that
  scrolls the page changes nothing.
- The address holds all that you entered, so a reload or a copied link shows the same night. It can
  take half a second to catch up with a slider that was dragged.
- A link that has been cut short opens the opening example, with a warning. Older links, which have
  `metric` or `us` straight after `night=`, still open, and the address is then written afresh. But
  a cut in an older link can't always be told, so it may open as another night with no warning.
- An example replaces the form. Undo, or the browser's Back button at any time, brings it back. Back
  returns to all that was there, with the units and the quarter-hour box, while Undo leaves those two
  alone.
- The charts and their keys keep their colors in high contrast, light or dark. On Letter or A4, each
  chart is printed on one sheet.

To work on it, you need Stet and Node 22.15 or later, and Chromium for some of the tests.

    stet run --watch     # serves it at http://127.0.0.1:8080
    stet test --scripts  # runs the tests, and the scripts in test/
    stet prove           # proves the claims
    stet release         # writes the site to site/dist

## Prices and advice

- **A price runs from $0.01 to $2** for each kWh, so free hours can only be approximated.
- **The price can change up to four times,** on different quarter hours from 19:00 to 12:45. A change
  holds from its own minute until the next, and "Electricity price" holds before the first. Prices
  follow the clock: a change at or before bedtime sets the opening price, and one at or after the
  night's end does nothing. Adding a change alters no bill until it's edited.
- **A change's time can be typed** into its list, as the list shows it, such as `04:30` or `4:30 am`.
  Its price and the focus go with it past any other change. A time that another change has can't be
  chosen, so typing that stops at another that begins alike.
- **A bill** is each minute's electricity at that minute's price, added up and rounded once.
- **The recommendation** is the plan with the lowest cost before rounding, of every setting on offer
  with every start from bedtime to wake-up, that's warm at wake-up and ends level. A tie goes to the
  warmer setting, and then to the later start. If it doesn't save a cent, the advice is to leave the
  thermostat alone. If its start isn't the setting's latest, that's given too, with its bill.
- **Each row of the table** has a setting's latest start and its cheapest, and can plot either.
- **When the price varies during the night,** the charts show each period and its price, and "Where
  the money goes" lists each period's kWh. The verdict says when less electricity costs more, or
  more costs less.
- Links, reloads, Back, Undo and a switch of units keep the changes. An older link opens with none.

## Switching units

- **Each temperature is used just as its box shows it,** to a tenth of a degree in the chosen units.
  That includes "Joins when short by" and "Turn down by at most", and nights from older links. So a
  switch can change the answer: 20 °F is used as −6.7 °C while °C is chosen.
- **The other figures are used as they were entered,** though the form shows them rounded after a
  switch. So two forms that read the same can get different answers, if a heat loss, a stored warmth
  or a pump's output was entered in the other units.
- Switching back restores whatever wasn't edited meanwhile, also after a reload.

## Starts on the quarter hour

"Start on a quarter hour" is for thermostats that can't be set to any minute. It's unticked as the
page opens, and in an older link. While it's ticked:

- **Every start that the page names or plots is on a quarter hour,** and every figure is for the
  start that's shown with it. The recommendation is the cheapest of the rows at those starts.
- **A start that the page works out** is the latest, or the cheapest, of the quarter hours that are
  warm at wake-up. That's the nearest one to the unticked answer, unless the nearest wakes up cold or
  another beats it. So "Drafty cabin" goes from 05:23 to 05:15, since 05:30 wakes up cold.
- **"Start warming up" moves a quarter hour at a time.** A start that was pinned earlier is shown at
  the nearest, warm or not: seven minutes past goes back, and eight goes forward. Unticking brings
  its own minute back, unless another start has been chosen since.
- The night is still followed minute by minute, so "Backup joins" and the minute's panel can give
  any minute.
- Links, reloads, Back and a switch of units keep the box as it was. An example, or undoing one,
  leaves it alone.

## The rules, and what's proved

These are proved for every input that the form accepts, with "Start on a quarter hour" ticked or not.
While it's ticked, only quarter hours count as starts. The rules are about the page's model of a
house and the figures that it works out, and not about how those are shown. A plan "ends level" if the
house ends exactly as warm as it began.

1. **Compared plans begin and end at the same indoor temperature.** A comparison can't be made
   unless both plans cover the same minutes, and begin and end with the same stored heat, to the
   joule. So each has paid for all the heat that leaked out, and none is borrowed. If both do end
   level, they're always compared.
2. **Each minute has exactly one heating mode:** off, heat pump, pump and backup, or backup only. It
   names just the heaters that ran, and the four totals add up to the whole night.
3. **A plan that misses the wake-up temperature is never recommended,** whether as the cheapest
   setting, as either start in a row of the table, or with the other thermostat. Nor is the verdict
   on such a plan colored as a success.
4. **The verdict compares the plan on the sliders with holding steady,** in the same house. A setback
   that's compared is colored as a success just when it's warm at wake-up and its bill is lower, and
   as a loss just when its bill is higher. A remark is added just when less electricity costs more,
   or more costs less. The verdict's words, and the amounts in them, are only tested.
5. **Every minute's electricity is charged once, at the price in force in that minute,** for the
   plan and for holding steady alike, and the total is rounded to the nearest cent. With no changes,
   that's all the electricity at the one price. Prices never alter what the house does under a plan,
   so they never move a latest start. Adding a change leaves every minute's price as it was. The
   changes are always in time order, with no two at one time, and the periods cover the night, each
   with its own price.
6. **The table has every setting on offer,** once each. Those are the wake-up temperature and each
   click below it, down to the deepest setback. Of the starts that are warm at wake-up, a row's
   latest is the last, and its cheapest costs the least, with a tie going to the later one. The
   table is empty, and nothing is recommended, only when no plan is both warm at wake-up and level
   at the end.
7. **No plan that the two sliders can make has a lower bill than the recommended one,** if it's warm
   at wake-up and ends level. When a setback is recommended, no such plan costs less before rounding
   either, and a tie goes to the warmer setting and then the later start.
8. **Following the advice never costs more than holding steady.** It's either a setback whose bill
   is at least a cent lower, or, if there's none, to leave the thermostat alone.
9. **The other thermostat is suggested just when its recommended plan has a lower bill.** Holding
   steady costs the same with either, so the two savings can be compared.
10. **"Show it", "Try that" and both starts in a row of the table plot the very plan that they
    name,** whatever was on the sliders.
11. **The backup runs only when the thermostat calls it,** by the rule under "What was decided".
    When it's called, the room reaches its setting in that minute or the backup gives all that it
    has. It runs only while the pump is giving all that it can, and a room never sinks below its
    setting while the backup could give more. The stretches that the chart marks are just the
    minutes in which it ran, and "Backup joins" is the first of them.
12. **No heat appears or vanishes,** and neither heater gives more than it can. The pump's
    electricity is its heat over its COP. The weather passes through the three temperatures, and
    never goes beyond them. Unless it's shut off, the pump meets both of its ratings, and it's never
    better than the better of them.
13. **Rounding to cents never turns a loss into a saving.** "Where the money goes" splits the
    difference from holding steady into three parts: both heaters before the warm-up starts, and
    each heater from then on. They add up exactly. Each is less than a cent from its true amount,
    never has the opposite sign, and is zero if that is.
14. **With the box ticked, every start is on one of the clock's quarter hours:** the plotted plan's,
    both in each row, and so either thermostat's recommendation. A row's starts are the nearest
    quarter hours to its unticked ones, unless that would wake up cold or, for the cheapest, another
    beats it. A start that's pinned between bedtime and wake-up is plotted at the nearest.
15. **A link that the page writes is turned down if it's cut short,** however little or much of its
    end is lost. That a whole link opens as its own night, that one with a stretch missing from its
    middle doesn't open as another, and that the warning shows, are only tested.
16. **Two forms that read the same are the same night,** if they differ only in the scale in which
    their temperatures were entered. Each temperature is used at the nearest tenth of a degree in the
    chosen units, and every other figure as it was entered. That the boxes print that same tenth, and
    that switching back restores an entry, are only tested.

Working out the night, the plan, its bills and either thermostat's advice is proved to finish without
a crash. That the rest never crashes is only tested. That includes the verdict, the three parts, the
chart's marks and editing the price changes.

**This is checked at run time,** on every change: that the plan is worked out from the same house as
the page's other figures, and both thermostats' advice from the same house, clicks and starts.

**These are only tested:**

- The physics: how fast heat leaks, how much heat the house stores for each degree, that the weather
  changes evenly, and the pump's output and COP away from its two ratings. The tests compare them
  with exponential curves worked out by hand, and whole nights' modes with a plain model. The proofs
  above take this model as given, along with what a plan tells the thermostat in each minute, and
  when the night ends.
- The balance point, the coolest that the house gets, and the kWh that are used in each period.
- The wiring in site/src/state.stet and the views: that each rule is given what was entered, that
  each button calls its rule, and that each figure is printed in the right place. The page tests
  press the buttons, and read back the figures and the curves.
- That unticking the box brings a pinned minute back, and that an example or Undo leaves it alone.
- Typing a change's time, swipes, high contrast and printing. Touch and high contrast are emulated,
  and haven't been tried on a real phone or with a system's own themes.
- All that's drawn or worded, the unit conversions, the form, the rest about links, and Back and
  Undo.

## What was decided

The brief leaves these open.

- **A night runs from bedtime until three hours after wake-up.** That gives a late plan time to pay
  for catching up. If it's still cold then, or the heaters can't hold the house even without a
  setback, no saving is shown at all.
- **There are two thermostats.** Both call the backup when the pump gives no more than leaks out, or
  nothing at all. "Rush the warm-up" also calls it when the room is more than a set gap below its
  setting. Once called, it stays on until the pump alone can bring the room to its setting within
  the minute.
- **The house is one store of heat,** with no sun, wind or warmth from people. The pump can run at
  any share of its output, at the same COP. So it explains an effect, and doesn't predict a bill.
- **Prices are in dollars.** A new change goes an hour after the last one, or after bedtime, and
  repeats the price in force there. A change that leaves the price as it was begins no period.
- **Settings are 0.5 °C or 1 °F apart,** so the two scales can get slightly different advice.
- **"Show it" pins the start** unless it's the latest. A pinned start stays put when the form
  changes, until "As late as possible" is ticked.
- **A comma in a number is a decimal mark.** So a heat loss of "1,200" is refused, and has to be
  typed as "1200".

## The code

- site/src/rules has the model and its claims, in whole numbers, with no vars or views. Read
  scenario, conditions, thermostat, night, spacing, warm_up, comparison, steady, outcome, settings,
  starts, advice and idea, in that order, and then price_changes and periods. The claims about the
  buttons, the sliders and the two scales are in site/src/setup.stet, those about the verdict in
  site/src/verdict.stet, and that about links in site/src/link.stet.
- The search tries up to 21 settings with 901 starts, for each thermostat. It follows a warm-up only
  until it's over, and shares the starts that come before the house has cooled to a setting.
- site/src has the page's state, its words, its units and its links, and site/src/views draws them.
- test/ has scripts that drive Chromium, for what a page test can't do: typing at a set pace, high
  contrast and sheets of paper.

The page uses Stet's look, icons, toasts and extra/data_table. It leaves widgets/tooltips, since a
minute's figures have a panel that also works by touch and keys, and widgets/tabs, since the charts
are meant to be seen together. Stet has no part for charts, so those are drawn here.
