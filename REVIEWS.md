# Reviews

## 2027-01-08, of 22ef393

**No bug was found.** A timing below is rise/hold/return.

### For the owner to decide

Each of these follows from a choice that README.md gives, and was seen on the built page.

1. **A copied table with impacts still has a finite `MAX`.** Its impacts are the word `impact`, which a spreadsheet's `MAX` skips. The straight ramp at 90/60/120, 4 N/mm and 300 rpm says "peak: impact" on the page, but the greatest number in its force column is 120.0, which is only the spring at full lift. The machine that "Your turn" opens with gives 449.6. The ticket's designer is sizing parts, and could take either for a peak. Is the word warning enough?
2. **Even with no impact, the table's greatest force can be under the page's peak.** It has only whole degrees, and only the value after a step, as the ticket asks. The parabolic at 30/60/120, 4 N/mm and 100 rpm has "peak: 144 N", and 138.8 in the table.
3. **Some throws are off by a few percent,** since a follower is only let go at a half degree. The cycloid at 30/299/31, 2 N/mm and 455 rpm "jumps by 64.9 mm", where a model with far finer steps gives 68.7. Of 700 machines that were chosen to throw hard, 21 were off by more than 0.5 mm, and the worst by 5.5 mm in 106.
4. **"Never jumps" can be ticked at 1 rpm too many.** The cycloid at 147/60/147, 4 N/mm and 517 rpm "stays on the cam", though the exact cam needs a slight pull between two steps. No law, stroke or spring is off by more than 1 rpm, and no such machine was found that fills an order.

### What was tried

All of it but the search was on the built site, in Chromium. No screen reader, spreadsheet or other browser was tried.

- **The numbers.** For 500 machines, the copied rows, impacts, loss of contact and shake were compared with a separate model at 200 slices to a degree, leaving out bounces of several turns. The few that differed had a take-off or a landing between two steps, as in 3 above.
- **The largest input.** A search of 24 million machines, in a port of the flight's rules, found none that never settles, and no throw above 193.4 mm. Its longest bounce has 12 turns: the 3-4-5 at 48/261/42, 2 N/mm and 733 rpm. The page draws that, fits it from a width of 340 up, and copies its 4,320 rows in 25 ms. The longest in levers.tests has four.
- **The edges.** Either side of the jump speed, of each goal of the first order, and a hold of 0°. A ramp at 10 rpm.
- **The controls.** A slider dragged too far and back, a knob dragged twice round the dial, touch, the keyboard, sorting the table, and changing the cam after a guess. Changing it back brings back that cam's answer, with no new guess.
- **The clipboard.** Allowed, denied, and on a plain http address, where it still copies.
- **2,500 random changes** with the machines running. Nothing panicked, each timing totaled 360°, and each slider agreed with its label.
