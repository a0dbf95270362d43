# When the Follower Jumps

An essay to play with, for junior machine designers, on how a smooth-looking cam can throw its follower into the air. It's a web page with no server, written in Stet. Stet's pages are experimental, and this one has only been tried in Chromium.

Read it from the top:

1. Pick one of five motion laws, which all lift the follower by 20 mm.
2. Drag the rise's green knob, or use the sliders. The cam and its charts are redrawn together.
3. Guess the speed at which contact fails, and run the machine up to find out.
4. Fit a stiffer spring, and compare the speed that it buys with the load that it costs.
5. Fill an order for 600 packs a minute, with every control at once, and copy the machine's numbers for a spreadsheet.
6. Add a springy lever and a sealing jaw, watch the jaw shake, and fill a second order for a delicate film.

Each machine can be paused and turned by hand, waits while its angle slider has the focus, and starts paused if your device asks for less motion. Nothing is saved.

    stet run --watch                  # serves the page, with Node 22.15 or later
    stet prove --thorough             # proves the claims
    stet test --thorough --scripts    # runs the tests, which need Chromium and Python 3
    stet release                      # writes the site to site/dist

## The rules, and what's proved

A turn is worked out in 720 steps of half a degree, with lifts and forces in whole micrometers and micronewtons. The proofs are about those steps, and about calls that end without a panic. They say nothing of what happens between two steps. The very first pull can fall between two, so a jump speed is sometimes 1 rpm higher than the exact one. "Never jumps" is then ticked at 1 rpm too many.

A flight starts and lands at its true moments between the steps, so it dates from up to a step before its first mark. A throw's height is within 2% of the small print's model, or 0.2 mm if that's more, and its shake within 2% or 0.01 mm. That's only tested, and it has one limit:

- **A few bounces are so touchy that no figure is the right one.** The cycloid at 36/278/46 (rise/hold/return), 2 N/mm and 706 rpm gives anything from 85 to 120 mm, by how finely it's worked out. The page shows one settled pattern, the same on every visit, and gives no warning. In a search, a landing that was moved by a thousandth of a step changed the height by over 2% for none of 150,000 machines of any kind, and for 30 of 150,000 fast ones with steep strokes and 2 N/mm. The widest spread was from 81 to 130 mm.

**Rise, hold, return and rest total exactly 360 whole degrees.** This is proved for every timing that the page can make, and so is that each phase starts where the last one ends.

**Loss of contact is marked only where the cam would have to pull.** Given the motion at each step, it's proved that:

- a step is marked exactly when the follower must slow down harder than the spring can slow it, or lose velocity at once;
- the height and force charts are given just those marks, and the height chart says "stays on the cam" exactly when there are none;
- some step needs a pull at the jump speed and at every higher one up to 800 rpm, and none does at any lower one;
- the follower leaves the cam only at a marked step, even at the end of a turn, and never leaves if there's no mark;
- a lower speed or a stiffer spring never adds a mark.

**An abrupt change in velocity is an impact, and never has a finite acceleration.** It's proved that:

- a step is an impact, which holds no number, exactly when the velocities on its two sides differ, and the acceleration chart is given arrows at just those steps;
- a straight ramp's impacts are exactly its corners, whatever the timing, and it loses contact at any speed, with any spring;
- on a running machine, the force chart is given arrows exactly where the follower lands or is on the cam at a corner, and the picture's flash is timed from the latest of those impacts;
- a flight can only end in such a landing, even as the picture starts over;
- a cam with an impact is given no peak acceleration or peak load, and one that throws its follower is given no peak load;
- a cam that has an impact, or throws its follower, never fills an order.

**The numbers belong together.** It's proved that:

- a machine's motion is its own cam's, and its marks and flight are for its own speed and spring;
- the answer to a guess is the jump speed of the cam that the guess was made for, with the 4 N/mm spring;
- a guess counts as answered exactly when the machine is fast enough to lose contact, or has stopped speeding up;
- a peak load or acceleration is one that some step has, and no step has more;
- each goal of the first order is met, and that order is filled, exactly when the machine does what's asked. A peak of exactly 280 N passes.

**The force chart has every turn's force.** It's proved that the force that's worked out for a step of any turn is 0 in the air, is the push that the follower needs on the cam, or 0 where that would be a pull, and is left out exactly at that turn's impacts. That each turn then gets its curve is only tested. A machine of one turn has one curve, and a curve that crosses an arrow is another turn's.

**The picture has room for the whole throw.** It's proved that:

- it makes room for the follower's greatest height in any turn, and isn't zoomed out unless that's above 50 mm;
- for any throw of up to a meter, the tip and the spring's two ends are placed inside it, and the spring is under the frame and at least as long on the screen as a 50 mm throw leaves it.

That the follower is then drawn at the height that its chart gives is only tested, by measuring the page. So is that no throw reaches 200 mm.

**The lever never changes the follower.** It's proved that adding any lever leaves the machine as it was, and that the flex chart is given that machine's marks and arrows. That "Your turn" and "Levers flex" then draw the same follower is only tested.

**The shake is one that the jaw really has, and the second order goes by it.** Given the jaw's height at each step, to the micrometer, it's proved that:

- some step of the hold has the shake, and none has more, in any turn and counting both ends;
- there's no shake exactly when the hold is 0°;
- the order's three shakes are those of its own machine on levers of 70, 80 and 90 Hz;
- each goal of the second order is met, and the order is filled, exactly when the machine does what's asked, on all three levers;
- once it's filled, the jaw is within 0.070 mm of the seal line at every step of the hold, on each of them;
- the close-up's scale reaches as far as the jaw does at every step of a hold.

The flex, and so the jaw's height, is only tested. Generated machines are compared with a slow model that runs the jaw from a standstill, at 32 slices to a step. That the jaw is then drawn in view is tested by measuring the page.

**The copied numbers flag every impact.** Given where the follower is at each step, it's proved that:

- a row is worked out for each whole degree of each turn;
- a row is flagged exactly when the follower has an impact at its angle or half a degree before, even as the picture starts over, and its acceleration and force then say `impact`;
- no force is negative, and any that's given in the air is 0;
- where the follower is on the cam and needs no pull, a row has the cam's own height and speed. Unless it's flagged, it has the cam's acceleration and force too, from just after that angle.

The height, speed and acceleration of a follower that's in the air or being let go are only tested, against closed formulas and the laws of motion. Putting the rows together, and all that the button does, are only tested too.

Nothing says that the table holds the peak force. It has only whole degrees, so its greatest force can be a few percent under the page's peak. If it has an impact, there's no peak at all.

**The proofs stop here, and the rest is only tested:**

- That the motion itself is right. The laws' formulas are compared with their numerical derivatives and the handbooks' peaks, and the jump speeds with a separate model. The peak speed has only examples.
- That the four smooth laws have no corners, and that no law hides a jump in velocity between two steps. Every law is tried at every length of rise and return.
- The flight's path, and so the moment at which it lands. Generated machines are compared with a closed formula, and their heights and shakes with a slow model that works out the whole bounce from the small print.
- That every flight does come down, and that the bouncing falls into a pattern.
- Turning numbers into curves, including the break that a curve has at an impact.
- Turning numbers into words, on the page and in the copied table. That includes the units, the rounding, the height in "jumps by", and the verdict on a guess.
- All that the views do: which machine each figure gets, drawing its marks, arrows and words, the table's order, hiding the jump speeds until a guess is answered, and the controls. Page tests read curves and figures back, and compare them with answers that were worked out separately.

That a lift is from 0 to 20 mm, and that a slider's speed or spring is in range, are checked at run time.

## The lever and the second order

- The follower drives a jaw through a lever that rings at 30 to 120 whole Hz, with 5% of critical damping on its flex. The flex is the jaw's height minus the follower's. The lever never changes the follower.
- The jaw follows the real follower, in the air too. A corner or a landing changes the follower's velocity at once, and not the jaw's. The machine is shown after long running, so ringing carries from each turn into the next.
- The shake is the jaw's greatest distance from 20 mm at any half-degree step of the hold, both ends included, in any turn. It's shown to 0.001 mm, and a hold of 0° says "no hold".
- "Levers flex" has a machine of its own, which runs from 100 to 800 rpm. "Use my machine from above" copies the law, timing, spring and speed of "Your turn" once, raises the speed to 100 if it's lower, and leaves the lever alone.
- The close-up has one scale for each machine, which keeps the jaw in view throughout the hold.
- The second order wants 450 rpm or more, the first order's other four goals, and a shake of 0.070 mm or less, as shown, on levers of 70, 80 and 90 Hz. The lever slider has no say, and "no hold" fails.
- The table's shakes are for the reader's timing at 100 rpm, 4 N/mm and 65 Hz. They show before a guess too.

## Copying the numbers

- "Copy the numbers", in "Your turn", puts a table on the clipboard for the machine that's on the screen. It changes no setting, and doesn't start or stop the machine.
- The table has tabs between its cells and a newline after each row. Its headings are `Angle (deg)`, `Height (mm)`, `Speed (mm/s)`, `Acceleration (m/s2)` and `Force (N)`. There's a row for each whole degree from 0, and a bounce of several turns counts on from 360, in the order that the picture plays them.
- The height, speed and acceleration are the follower's own, in the air too, and up is positive. The force is the one on the cam, and is 0 in the air. Where a value steps at a row's angle, the row has the one just after. So a follower that's being let go already has its spring's acceleration, and a force of 0.
- **An impact's acceleration and force cells say `impact`.** The ticket asks for numbers, but the brief never gives an impact a finite acceleration. These are the impacts that the force chart has arrows for, and one that falls between two rows is on the later row. A spreadsheet's `MAX` skips words and still gives a number, so don't size a part from a table that says `impact` anywhere.
- The height has three decimals, the acceleration two, and the speed and force one. A number has a point and a plain hyphen, and no unit or thousands separator. One that rounds to zero has no minus.
- A press is answered beside the button, and to a screen reader, by "Copied." or "This browser wouldn't copy it.". The message goes when the law, timing, spring or speed changes, and doesn't come back if the change is undone. It moves no control.

## Touch, the keyboard and high contrast

- **Scrolling the page changes no setting.** A finger on a slider's track does nothing until it lifts or slides sideways. So a swipe that scrolls doesn't pause a machine, stop a run or take away an answer either. A finger's drag that's interrupted is undone, on a slider as on a knob.
- **A control that's reached by Tab or Shift+Tab is wholly clear of the checklist,** in any window from 340 × 360 up. The checklist stays at the top of a window that's 800 pixels wide or less.
- **With forced colors, light or dark, every drawing keeps its own colors on its own dark backdrop,** so red still means a loss of contact. The curves, spring, follower, lever, jaw and knobs stand out from what's behind them by 3 to 1 or more, and the legend has its keys. The words and controls round a drawing, and the knobs above the charts, take the theme's colors.

These three are only tested, in Chromium, with touch and forced colors emulated. Stet's page tests can't force colors, so test/forced_colors.py takes pictures of the built site.

## Decisions where the brief is silent

- The follower is a rigid 2 kg with a pointed tip, and every spring is squeezed by 10 mm at rest. There's no friction, gravity or rebound, and only the lever flexes.
- Red is the mark for a loss of contact. A thrown follower stays in the air past the red, so its flight is drawn in its own color. A force of exactly zero isn't marked.
- A landing on a ramp's top corner gets two arrows, one up for the catch and one down for being let go again. A corner that the follower flies over gets none on the force chart.
- A rise or a return takes at least 30°. The rest makes up any change, and when it's used up the hold gives way, then the return, then the rise.
- Changing the cam asks for a new guess. The spring's figure and the table's jump speeds are hidden whenever a guess is being asked for, or the machine is still running up to its answer. "Show it anyway" shows them for the rest of the visit.
- The spring's figure keeps its spring and speed while it's hidden. Its playback starts afresh.
- Hidden jump speeds don't sort. A sort by them comes back when they do, unless the reader has chosen another meanwhile. A column that was added to it with Shift goes on sorting by itself.
- A phase's name is left out of the bar above the charts if it has no room, or would be under a knob.
- The first order has a cam of its own.
- A machine is shown once its bouncing has settled into a pattern. With the softest spring, above about 650 rpm, that can be several turns long, and in rare cases about 20. The picture then plays them all, and the charts lay one over another.
- The picture draws the follower at its true height, to its cam's scale. For a throw past 50 mm it zooms out inside the same box, and keeps that scale through all the machine's turns. A stiff spring is drawn with fewer coils if they would touch at the top of the throw.
- The journey has a landing at the first step after it, and its arrow is there. The lever gets the jolt at its true moment between the two steps, and if the next step is marked, the follower is thrown again from that moment. A flight that's clear of the cam at two steps in a row doesn't land between them.
- A pattern's end is within a micrometer of its start. A bounce that hadn't repeated in over a hundred turns would be allowed a wider seam, but the search found none.
- The flex chart has the red marks too. Its curve has no break at an impact, since the flex only has a kink there.
- The close-up is marked 0.5 mm either side of the seal line, so that small shakes can be compared. A greater shake zooms it out to 1, 2 or 5 mm, and so on, so a new lever can change the scale. Outside the hold the jaw may leave the picture, and the heading says how far it is from the line.
- The "mm of air" label is never under 11 pixels, and takes a second line where one doesn't fit.

## The code

In site/src, rules/ has the physics and the claims, and drawing/ turns those into curves and the copied table. Neither has vars or views. parts/ has the figures and controls, with every slider made from parts/track.stet, chapters/ has the essay, and design.stet and trial.stet hold the state that chapters share. "Levers flex" also reads the settings of "Your turn", in chapters/challenge.stet, to copy them. The clipboard is behind a port, in parts/copier.stet, so that a test can have the browser refuse.

It uses Stet's look, icons and extra/data_table. Three parts were left. widgets/range_slider has two thumbs on a line, where the timing needs three that push each other, on a circle too. widgets/tabs switches among panels, where the five laws are one setting and are best seen side by side. widgets/toasts shows a notice in the window's corner for a time, where "Copied." belongs beside its button until the machine changes.
