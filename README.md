# Turning Down the Heat Overnight

This page shows whether a cooler night saves money, once the morning warm-up and a heat pump's
costly backup heater are counted. You describe a house, its weather and its heating. The page plots
the night, and finds the cheapest night setting and the time to start warming up.

It runs in the browser, with no server. It's written in Stet, whose pages are experimental, and it
has only been tried in Chromium.

## Try it

You need Stet, and Node 22.15 or later. Run this in the project's folder:

    stet run

1. Open http://127.0.0.1:8080. The page begins with a house that's turned down from 20 °C to 16 °C
   at 22:00, and has to be warm again by 06:30.
2. Enter 300 for **Heat loss**. The headline says "Turning down to 16 °C costs $2.45 more", and the
   power chart shows why: "Backup joins at 04:53". Under **Where the money goes**, holding steady
   costs $4.62 and this plan costs $7.07.
3. **Cheapest night setting** recommends 19 °C, warming up from 05:07. Press **Show it**. The backup
   stays off, the bill is $4.51, and the headline says "Turning down to 19 °C saves $0.11".

For your own house, fill in the rest of the form in metric or US units, or begin from an example.
Move the **Night setting** and **Start warming up** sliders to try any plan, or choose one from the
table. Point at a minute of the charts to read it, or play the night through. If you pay by the time
of day, add price changes, and if your thermostat can't be set to any minute, tick **Start on a
quarter hour**.

## What is proved, and what is only tested

Each of the page's rules is given once, under how it's checked. A night runs from bedtime until
three hours after wake-up, which gives a late plan time to pay for catching up. A plan *holds
steady* if it never turns down, and *ends level* if the house ends exactly as warm as it began.

### Proved

These hold for every input that the form accepts. They're about the page's model of a house and the
figures that it works out, and not about how those are shown. The first three come from SPEC.md.

1. **Compared plans begin and end at the same indoor temperature.** A plan is compared with holding
   steady just when both end level, to the joule, so no warmth is borrowed. If it's still cold at
   the end, or the heaters can't hold the house even without a setback, there's no comparison and so
   no saving.
2. **Each minute has exactly one heating mode:** off, heat pump, pump and backup, or backup only. It
   names just the heaters that ran, and the four totals add up to the whole night.
3. **A plan that misses the wake-up temperature is never recommended,** whether as the cheapest
   setting, as either start in a row of the table, or with the other thermostat.

**The advice**

4. **The table has every setting on offer,** once each. Those are the wake-up temperature and each
   click below it, down to the deepest setback. Of the starts from bedtime on that are warm at
   wake-up, a row's latest is the last, and its cheapest costs the least, with a tie going to the
   later one. The table is empty, and nothing is recommended, only when no plan is both warm at
   wake-up and level at the end.
5. **The recommendation is the cheapest plan that the two sliders can make,** of those that are warm
   at wake-up and end level. The lowest cost before rounding wins, and a tie goes to the warmer
   setting and then to the later start. If the winner doesn't save a cent, the advice is to leave
   the thermostat alone, so following it never costs more than holding steady.
6. **The other thermostat is suggested just when its recommended plan has a lower bill.** Holding
   steady costs the same with either, so the two savings can be compared.
7. **"Show it", "Try that" and both starts in a row of the table plot the very plan that they
   name,** whatever was on the sliders.
8. **With "Start on a quarter hour" ticked, only the clock's quarter hours count as starts,** in the
   plotted plan, the table and the advice. A row's starts are the nearest quarter hours to its
   unticked ones, unless that would wake up cold or, for the cheapest, another beats it. So "Drafty
   cabin" goes from 05:23 to 05:15, since 05:30 wakes up cold. A start that's pinned between bedtime
   and wake-up is plotted at the nearest, warm or not: seven minutes past goes back, and eight goes
   forward.

**The money**

9. **A bill is each minute's electricity at that minute's price,** added up and rounded once, to the
   nearest cent. Prices never alter what the house does, so they never move a latest start.
10. **The price can change up to four times,** on different quarter hours from 19:00 to 12:45, and
    the changes are kept in time order. Each holds from its own minute until the next, and
    "Electricity price" holds before the first. Prices follow the clock, so a change at or before
    bedtime sets the opening price, and one at or after the night's end does nothing. A new change
    repeats the price in force, and so alters no bill. The night is cut into periods of one price,
    and a change that leaves the price as it was begins no period.
11. **The verdict compares the plan on the sliders with holding steady,** in the same house. A
    setback that's compared is colored as a success just when it's warm at wake-up and its bill is
    lower, and as a loss just when its bill is higher. Any other plan is neither. A remark is added
    just when less electricity costs more, or more costs less.
12. **Rounding to cents never turns a loss into a saving.** "Where the money goes" splits the
    difference from holding steady into three parts: both heaters before the warm-up starts, and
    each heater from then on. They add up exactly. Each is less than a cent from its true amount,
    never has the opposite sign, and is zero if that is.

**The heaters**

13. **The backup runs only when the thermostat calls it.** Both thermostats call it when the pump
    gives no more than leaks out, or nothing at all. "Rush the warm-up" also calls it when the room
    is more than a set gap below its setting. It then stays on until the pump alone can bring the
    room to its setting within the minute.
14. **The pump goes first.** The backup runs only while the pump is giving all that it can. When
    it's called, the room reaches its setting in that minute or the backup gives all that it has,
    and a room never sinks below its setting while the backup could give more. The chart's marks are
    just the minutes in which it ran, and "Backup joins" is the first of them.
15. **No heat appears or vanishes,** and neither heater gives more than it can. The pump's
    electricity is its heat over its COP, the heat that it gives for each unit of electricity. The
    weather passes through the three temperatures, and never goes beyond them. Unless it's shut off,
    the pump meets both of its ratings, and it's never better than the better of them.

**Units and links**

16. **Each temperature is used at the nearest tenth of a degree in the chosen units,** and every
    other figure as it was entered. That includes "Joins when short by" and "Turn down by at most".
    So two forms that read the same are the same night, if they differ only in the scale in which
    their temperatures were entered. But a switch can change the answer, since 20 °F is used as
    −6.7 °C while °C is chosen.
17. **A link that the page writes is turned down if it's cut short,** however little or much of its
    end is lost.

Working out the night, the plan, its bills and either thermostat's advice is also proved to finish
without a crash. Two things are checked at run time instead, on every change: that the plan is worked
out from the same house as the other figures, and both thermostats' advice from the same house,
clicks and starts.

### Only tested

The proofs take the physics as given, along with what a plan tells the thermostat in each minute and
when the night ends. The physics is how fast heat leaks, how much the house stores for each degree,
that the weather changes evenly, and the pump's output and COP away from its two ratings. The tests
compare it with exponential curves worked out by hand, and whole nights' modes with a plain model.

All that's drawn or worded is only tested, including the verdict's words and amounts. So are the
unit conversions, the balance point, the coolest that the house gets, each period's kWh, and that
the rest of the page never crashes. So is the wiring: that each rule is given what was entered, each
button calls its rule, and each figure is printed in the right place and for the start that's shown
with it. The page tests press the buttons, and read back the figures and the curves.

These rules are only tested too:

- **A start is as late as possible unless it's pinned.** "Start warming up" pins it, and so does
  "Show it" for a start that isn't the latest. The advice then gives the latest too, with its bill.
  A pinned start stays put when the form changes, until "As late as possible" is ticked.
- **"Start on a quarter hour" is unticked as the page opens.** While it's ticked, the start moves a
  quarter hour at a time, though "Backup joins" and the minute's panel can give any minute.
  Unticking it brings a pinned minute back, unless another start has been chosen since.
- **A new price change goes an hour after the last one,** or after bedtime. Its time can be typed as
  its list shows it, such as `04:30` or `4:30 am`, and its price and the focus go with it past any
  other change.
- **When the price varies during the night,** the charts show each period and its price, and "Where
  the money goes" lists each period's kWh.
- **A temperature's box shows the tenth that's used.** Switching units and back restores whatever
  wasn't edited meanwhile, also after a reload.
- **The address holds all that you entered,** so a reload or a copied link shows the same night. A
  link that's cut short opens the opening example with a warning, and one with a stretch missing
  from its middle never opens as another night.
- **Older links still open,** and the address is then written afresh. They have `metric` or `us`
  straight after `night=`. One from before price changes opens with none, and one from before
  quarter hours opens unticked.
- **An example replaces the form,** apart from the units and the quarter-hour box. Undo, or the
  browser's Back button at any time, brings it back. Back returns to all that was there, with the
  units and the quarter-hour box, while Undo leaves those two alone.
- **On a touch screen, a swipe that scrolls the page changes nothing.** A slider takes effect once
  the finger goes sideways or lifts.
- **The charts and their keys keep their colors in high contrast,** light or dark. On Letter or A4,
  each chart is printed on one sheet.

## Limits

- The house is one store of heat, with no sun, wind or warmth from people, and the pump can run at
  any share of its output at the same COP. So the page explains an effect, and doesn't predict a
  bill.
- Prices are in dollars. A price runs from $0.01 to $2 for each kWh, so free hours can only be
  approximated.
- Settings are 0.5 °C or 1 °F apart, so the two scales can get slightly different advice.
- After a switch of units, the form rounds a heat loss, a stored warmth or a pump's output that it
  still uses as entered. So two forms that read the same can get different answers.
- A comma in a number is a decimal mark, so a heat loss of "1,200" is refused. Type "1200".
- A price change can't have another's time. Typing that time stops at one that begins alike.
- The address can take half a second to catch up with a slider that was dragged.
- A cut in an older link can't always be told, so it may open as another night with no warning.
- Touch and high contrast have only been emulated, and not tried on a real phone or with a system's
  own themes.

## Working on it

    stet run --watch     # serves the page, and follows your edits
    stet test --scripts  # runs the tests, some of which need Chromium
    stet prove           # proves the claims
    stet release         # writes the site to site/dist

The model and its claims are in site/src/rules, in whole numbers. Read these in order:

- scenario, conditions and thermostat describe a house, its weather and one minute of heating.
- plan says what a plan means, and night and run work one out. pricing and steady are proofs.
- comparison, outcome and ledger set a plan beside holding steady.
- settings, spacing, warm_up, starts, advice and idea search for the best plan. That tries up to 21
  settings with 901 starts, for each thermostat.
- price_changes edits the prices, and periods, spells and balance work out what the charts mark.

SPEC.md's three rules are the claims on `Comparison` in comparison.stet, the claim on `Minute` in
thermostat.stet, and `a_late_plan_is_never_recommended` in advice.stet.

In site/src, setup.stet holds what has been chosen, and state.stet works out the rest from it. The
other claims are beside their code, in setup, rounding, sliders, buttons, fields, verdict and link.
site/src/views draws the page. The scripts in test/ drive Chromium for what a page test can't do,
which is typing at a set pace, high contrast and sheets of paper.

The page uses Stet's look, icons, toasts and extra/data_table. It leaves widgets/tooltips, since a
minute's figures have a panel that also works by touch and keys, and widgets/tabs, since the charts
are meant to be seen together. Stet has no part for charts, so those are drawn here.
