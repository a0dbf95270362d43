# Reviews

## 2027-01-08, of f791311

This one looked where the review below didn't. **It found one bug, which is rare.** A timing is rise/hold/return.

### Bug: a throw can be off by up to 62%, where README.md says "several percent"

In "Your turn" or "Levers flex", pick the harmonic at 31/293/31, with 2 N/mm.

| Speed | The page says | The right answer |
|-|-|-|
| 749 rpm | "jumps by 115.3 mm" | 70.8 mm. 746 to 748 rpm are as far off. |
| 739 rpm | "jumps by 66.6 mm", the same in every turn | 109.7 mm, in a bounce whose turns differ |
| 739 rpm, on the 65 Hz lever | "shake: 73.000 mm" | 117.8 mm |

A bounce of one turn can be wrong too. The harmonic at 31/287/37, 2 N/mm and 592 rpm "jumps by 85.5 mm", where 69.2 is right.

The right answers are for the model in the page's small print. Two separate programs agree on the heights to 0.1 mm: one takes 2,000 or more slices to a degree, and the other solves for each take-off and landing. For the table's speeds, the second also gives the same height from 15 different starts, so the page isn't showing another pattern that the machine could settle into. The shake is from the first program alone.

README.md allows a throw's height and its shake to be "off by several percent", and the page gives no warning. The error is rare. A search of 80,000 machines in a port of the flight's rules, half of them chosen to be soft and fast, found nine throws that were off by more than 10%, all with 2 N/mm. No order's verdict depends on it, since these machines all fail "Never jumps".

### For the owner to decide

1. **The force chart doesn't lay a bounce's turns over one another,** as README.md says the charts do. Take the straight ramp at 30/299/31, 2 N/mm and 800 rpm, and turn it to 200° of turn 2. The picture has "74.2 mm of air", but the only force curve at the playhead is turn 1's 60 N. Turn 2's 0 N isn't drawn.
2. **The closing table says that the harmonic's load arrives "in sudden steps" at any timing.** At 180/0/180 it's one whole cosine wave, and its acceleration chart has no step. The table is introduced as being for the reader's timing.
3. **In a light high-contrast theme, the main curves can hardly be seen.** With forced colors the panels turn white, but the height and force curves and the spring stay nearly white. An impact's arrow becomes a black square with no shaft.
4. **In a narrow window, the checklist can hide the control that has the focus.** At 640 × 360, which is a laptop's screen at 200% zoom, press Shift+Tab back from "Start over" in "Levers flex". The timing and lever sliders get the focus under the checklist, which stays at the top. So do the timing sliders and the laws in "Your turn".
5. **On a phone, a scroll that begins on a slider's track moves that slider.** The browser does that, but here it squeezes the other phases too. One upward swipe from the rise's track turned 130/100/100 into 253/7/100, and there's no undo.

### What was tried

All of it but the search was on the built site, in Chromium, with touch and forced colors emulated. No screen reader or other browser was tried.

- **The lever.** The shakes of 1,500 machines, on levers from 30 to 120 Hz, were compared with the fine model. They included 162 bounces of several turns, and speeds just either side of the jump. Where the follower stays on the cam, none was off by more than 0.001 mm. Where it's thrown, three were off by 13 to 20%, and the rest by under 10%.
- **The second order.** For 432 machines, the tick for the shake agreed with the fine model. Nine filled the order, all cycloids or 3-4-5s, as the hint says.
- **The guess, the spring's figure and the closing table,** for 150 cams, against closed formulas. All agreed, except that a short stroke's peak acceleration can be about 0.1% low: 16.93 against 16.95 m/s² for a 31° cycloid.
- **Leaving and coming back.** The essay's links, Back and Forward, another page and back with and without the browser's cache, a reload, and an address that names a chapter.
- **Interrupted slides.** Letting go outside the window, Tab or a right click in the middle, a canceled touch, and two fingers. None left an old timing behind.
- **Changing an earlier entry.** Pressing "Run it up" twice, changing the law during the run and changing it back, and shortening a bounce that's paused in its twelfth turn.
- **Memory,** which didn't grow much over 450 changes of speed with the machine running.

## 2027-01-08, of 22ef393

**No bug was found.** A timing below is rise/hold/return.

### For the owner to decide

Each of these follows from a choice that README.md gives, and was seen on the built page.

1. **A copied table with impacts still has a finite `MAX`.** Its impacts are the word `impact`, which a spreadsheet's `MAX` skips. The straight ramp at 90/60/120, 4 N/mm and 300 rpm says "peak: impact" on the page, but the greatest number in its force column is 120.0, which is only the spring at full lift. The machine that "Your turn" opens with gives 449.6. The ticket's designer is sizing parts, and could take either for a peak. Is the word warning enough?
2. **Even with no impact, the table's greatest force can be under the page's peak.** It has only whole degrees, and only the value after a step, as the ticket asks. The parabolic at 30/60/120, 4 N/mm and 100 rpm has "peak: 144 N", and 138.8 in the table.
3. **Some throws are off by a few percent,** since a follower is only let go at a half degree. The cycloid at 30/299/31, 2 N/mm and 455 rpm "jumps by 64.9 mm", where a model with far finer steps gives 68.7. Of 700 machines that were chosen to throw hard, 21 were off by more than 0.5 mm, and the worst by 5.5 mm in 106.
4. **"Never jumps" can be ticked at 1 rpm too many.** The cycloid at 147/60/147, 4 N/mm and 517 rpm "stays on the cam", though the exact cam needs a slight pull between two steps. No law, stroke or spring is off by more than 1 rpm, and no such machine was found that fills an order.

### What was tried

All of it but the search was on the built site, in Chromium. No screen reader, spreadsheet or other browser was tried.

- **The numbers.** For 500 machines, the copied rows, impacts, loss of contact and shake were compared with a separate model at 200 slices to a degree, leaving out bounces of several turns. The few that differed had a take-off or a landing between two steps, as in 3 above.
- **The largest input.** A search of 24 million machines, in a port of the flight's rules, found none that never settles, and no throw above 193.4 mm. Its longest bounce has 12 turns: the 3-4-5 at 48/261/42, 2 N/mm and 733 rpm. The page draws that, fits it from a width of 340 up, and copies its 4,320 rows in 25 ms. The longest in levers.tests has four.
- **The edges.** Either side of the jump speed, of each goal of the first order, and a hold of 0°. A ramp at 10 rpm.
- **The controls.** A slider dragged too far and back, a knob dragged twice round the dial, touch, the keyboard, sorting the table, and changing the cam after a guess. Changing it back brings back that cam's answer, with no new guess.
- **The clipboard.** Allowed, denied, and on a plain http address, where it still copies.
- **2,500 random changes** with the machines running. Nothing panicked, each timing totaled 360°, and each slider agreed with its label.
