# Reviews

## 2027-01-09, at a6433de

One small bug, and four things for the owner to decide. None of the spec's three rules was seen to
break.

### What was tried

All of it was on the built page, in Chromium.

- 400 random nights, a third of them with figures at the form's limits, in both units, with the box
  ticked and not. The 3,024 setback rows, the advice, the plotted bill and "Backup joins" were
  compared with a separate model in floating point. Two rows differed. On both, the page was right
  once that model counted in whole joules.
- About 740 random clicks, keys and entries, with examples, Undo, Back, reloads and sorting. After
  each, the form, the figures and the curves matched a fresh page opened at the same address.
- Odd text in the number boxes, damaged and cut links, two Undo notices at once, an example or Back
  straight after a drag, pointing at the charts, a phone's width, and each example in both units,
  ticked and not.
- The longest night, with 21 settings and four price changes: about 0.1 s for a step of a slider.

### Bug: after a switch of units, the answer can contradict the figures in the form

It needs a figure that was entered in one scale to tie with one that's entered in the other.

**Input.** Open the page, choose °F, and enter 20 for "Shuts off below". Choose °C, where it reads
-6.7. Enter -6.7 for all three outdoor temperatures.

**Right answer.** It's never below −6.7 °C, so the pump runs. Holding steady costs $7.30, and "Turning
down to 16 °C costs $2.51 more". The page gives just that if -6.7 is typed over the -6.7 in "Shuts off
below". Two forms that read the same should get the same answer, or else the page should show how
they differ.

**What it did.** Holding steady costs $19.19, and "Turning down to 16 °C saves $0.86". It also says
"At tonight's low of −6.7 °C the pump gives nothing. It can hold the house alone down to −6.7 °C
outdoors."

**A second input.** Open the page, enter a wake-up temperature of 18.9 °C, and choose °F, where it
reads 66. Enter 1 for "Turn down by at most". The table should have 65 °F (README.md, rule 6), which
saves $0.05, as it does once 66 is typed over the 66. It has only 66 °F, and the advice is to leave
it, since "No lower setting saves a cent".

### For the owner to decide

1. **A ticked start often isn't the nearest quarter hour, which the ticket asks for.** README.md
   already asks about this. In the separate model, it was so for 228 of 631 random nights that kept
   their recommended setting. It's nearly always the quarter hour before, but on one night in about
   1,800 it was hours away. Ticking the box moves this night's advice from 05:09 to 01:45, though
   05:00 is warm in time and has the same bill of $4.24:
   `?night=metric.1440.latest.rush.600.1110.1400.12000.-1170.270.0.9000.38000.11000.25000.-540.6000.0.1800.180.250`
2. **A link that's cut short can open as another night, with no warning.** Take the last ten
   characters off the link to "Morning peak", so that it ends in `.120.1020.35`. The peak price
   becomes $0.035, and "costs $0.37 more" becomes "saves $0.20". The form does show the wrong price,
   but whoever gets the link can't know that it's wrong.
3. **Back can untick the box, though Undo doesn't.** Pick "Cold snap", tick "Start on a quarter
   hour", and go Back: the box is unticked. The ticket's "keep the box as it was" can be read either
   way, and the notice offers Back and Undo as two ways to do one thing.
4. **Back straight after a fast drag loses the end of the drag.** Heat loss was dragged to 770, and
   Back and then Forward gave 620. README.md names this half second for the address.

## 2027-01-09, a second review, at 87348c0

One more small bug, and three more things for the owner to decide. No figure was seen to be wrong
for the night in the form. The code is as it was for the review above, so its findings still stand.

### What was tried

This looked where the review above didn't. All of it was on the built page, in Chromium.

- 500 random nights, in both units, with pinned starts and price changes, against a separate model.
  It compared the minute's panel, the mode totals, the three parts and each period's kWh under
  "Where the money goes", "Coolest", "Backup runs", the wake-up report, the balance point, and a
  random point on each of the night's charts, read off its axis labels. The backup's minutes differed
  on 17 nights. On all of them, the page was right once that model counted the pump in whole watts.
- 227 recommended setbacks, each started 1, 5, 15 and 30 minutes early. None woke up cold.
- Leaving for another page and coming Back, with the browser's page cache on and off. Serving the
  site from a subfolder, and copying its link there.
- The keyboard: both ends of each of the form's sliders in both units, typing and stepping through
  the times of price changes, and Ctrl+Z after a switch of units or an example.
- Double clicks, Undo in the middle of an entry, and changing the night while it plays.
- Emulated touch, widths from 320 to 1,400 pixels, high contrast and printing.

### Bug: typing a price change's time can set another time

It needs two changes or more, and a time that's typed into the closed list and takes one change past
another. That list is where "Add a price change" puts the focus.

**Input.** Pick "Morning peak". Move the focus to "Change 1 at", which reads 05:00, and type `10:00`
at an ordinary pace.

**Right answer.** The $0.35 price begins at 10:00, after the night's end. "Turning down to 19 °C
saves $0.04", and that's the advice. The page gives just that if 10:00 is chosen from the list.

**What it did.** The $0.35 price begins at 00:00. "Turning down to 19 °C costs $0.29 more", and the
advice is to leave it at 20 °C. The form does show 00:00, but there's no warning.

**Two more inputs.** In "Morning peak", type `04:30` into "Change 2 at", and it becomes 04:00. Or
open the page, add a change and type `07:00`, and add another and type `23:30`: it becomes 20:00.
Typing works where no change is passed, as with `04:30` into "Change 1 at", or `23:30` into a lone
change.

### For the owner to decide

1. **On a phone, scrolling can change a figure.** At a width of 390 pixels, a swipe upward that began
   on the "Heat loss" slider scrolled the page, and also changed 250 to 650. A bare slider does the
   same under this emulation, so it's the browser's way, and it wasn't tried on a real phone. But the
   form has 15 sliders across its width, and neither Undo nor Back brings the figure back.
2. **Free electricity can't be entered.** A price of 0 is refused, with "Enter 0.01 to 2 $/kWh". So a
   tariff with free nights can only be approximated, and README.md doesn't give this limit.
3. **High contrast and printing each hide something.** In high contrast, the strip of heating modes
   and the color keys for the heaters vanish, and the "Holding steady" power line can barely be seen.
   When "Morning peak" is printed on Letter paper, the table's last row covers the heading "How it's
   worked out".
