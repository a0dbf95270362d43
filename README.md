# When the Follower Jumps

This essay lets junior machine designers feel how a smooth-looking cam can throw its follower into the air. The reader picks one of five motion laws, reshapes the rise, guesses the speed at which contact fails, and sees what a stiffer spring costs. Then there are two customers' orders to fill, the second with a springy lever and a sealing jaw.

It's a web page with no server, written in Stet, and it saves nothing. It's for building a feel, and not for signing off a design.

## Running it

You need Stet, and Node 22.15 or later. Run this in the project's folder, and open the address that it prints.

    stet run

Scroll to "Your turn". Its follower "jumps by 11.3 mm", and the checklist says "Not yet". Press "Harmonic", set the rise to 120°, and set the spring to 6 N/mm. The charts now say "stays on the cam" and "peak: 238 N", and the checklist says "Ship it!".

These are the other commands. The tests need Chromium and Python 3.

    stet run --watch                  # serves the page, and follows your edits
    stet prove --thorough             # proves the claims
    stet test --thorough --scripts    # runs the tests
    stet release                      # writes the site to site/dist

## What is proved

A turn is worked out in 720 steps of half a degree, with lifts and forces in whole micrometers and micronewtons. The proofs are about those steps, and about calls that end without a panic. They take the cam's motion, a flight's path and the jaw's height as given.

**Rise, hold, return and rest total exactly 360 whole degrees,** and each starts where the last one ends.

**Loss of contact is marked only where the cam would have to pull.**

- A step is marked exactly when the follower must slow down harder than its spring can slow it, or lose velocity at once.
- The height, force and flex charts are given just those marks, and the page says "stays on the cam" exactly when there are none.
- The follower leaves the cam only at a marked step.
- Some step needs a pull at the jump speed and at every higher one up to 800 rpm, and none does at a lower one. A lower speed or a stiffer spring never adds a mark.

**An abrupt change in velocity is an impact, and never has a finite acceleration.**

- A step is an impact, which holds no number, exactly when the velocities on its two sides differ. The acceleration chart is given arrows at just those steps.
- A straight ramp's impacts are exactly its corners, and it loses contact at any speed, with any spring.
- A flight can only end in a landing, even as the picture starts over. The force and flex charts are given arrows exactly where the follower lands or is on the cam at a corner, and the picture's flash is timed from the latest of those.
- A cam with an impact is given no peak acceleration. A machine with an impact or a throw is given no peak load, and never fills an order.

**The numbers belong to the machine that's shown.**

- A machine's motion, marks and flight are for its own cam, speed and spring, and no lever changes them.
- A peak load or acceleration is one that some step has, and no step has more.
- The force at a step of any turn is 0 in the air, and is left out exactly at that turn's impacts. On the cam it's the push that the follower needs, or 0 where that would be a pull.
- A guess's answer is the jump speed of the cam that it was made for, with the 4 N/mm spring. It counts as answered exactly when the machine is fast enough to lose contact, or has stopped speeding up.
- The shake is one that some step of a hold has, and no such step has more. It's left out exactly when the hold is 0°, and the close-up's scale reaches at least that far.

**Each goal is met, and each order is filled, exactly when the machine does what's asked.** The second order's shakes are its own machine's. Once it's filled, the jaw is within 0.070 mm of the seal line at every step of the hold, on all three levers.

**The picture has room for the throw.** It allows for the follower's greatest height in any turn, and only zooms out if that's above 50 mm. For a throw of up to a meter, the tip and both ends of the spring are placed inside it. The spring is under the frame, and is never shorter on the screen than a 50 mm throw leaves it.

**The copied numbers flag every impact.** A row is worked out for each whole degree of each turn. Its acceleration and force say `impact` exactly when the follower has one at that angle or half a degree before. No force is negative, and any in the air is 0. A follower that's on the cam and needs no pull has the cam's own numbers.

## What is only tested

- **The cam's motion** is compared with numerical derivatives and the handbooks' peaks, and the jump speeds with a separate model. Every law is tried at every length of stroke, to see that only the ramp has corners, even between two steps. The peak speed has only examples.
- **A flight's path and landing** are compared with a closed formula, and with a slow model of the page's small print. Only tests say that every flight comes down, that the bouncing settles, and that no throw reaches 200 mm.
- **The lever's flex, and so the jaw's height,** is compared with a slow model that runs the jaw from a standstill.
- **The copied numbers of a follower that's in the air or being let go** are compared with closed formulas and the laws of motion.
- **Turning numbers into curves and words** is tested on examples and generated machines. That takes in a curve for each turn, its breaks, the units, the rounding, the height in "jumps by", a guess's verdict and the copied text.
- **All that the views do** is tested by reading the page back and measuring it. That takes in which machine each figure gets, where the follower and jaw are drawn, the table's order, hiding the jump speeds, the controls and the copy button.
- **Touch, the keyboard and forced colors** are tested in Chromium, which emulates touch and forced colors.

That a lift is from 0 to 20 mm, and that a speed or a spring is in range, are checked as the page runs. Stet's pages are experimental, and no other browser, screen reader or spreadsheet has been tried.

## Rules and limits

A timing is written as rise/hold/return.

### The cam and its follower

- Every law lifts the follower by 20 mm. The follower is a rigid 2 kg with a pointed tip, and every spring is squeezed by 10 mm at rest. There's no friction, gravity or rebound.
- A rise or a return takes at least 30°. The rest makes up any change. When it's used up the hold gives way, then the return, then the rise.
- A force of exactly zero isn't a loss of contact.
- **Limit:** the first pull can fall between two steps, so a jump speed can be 1 rpm too high, and "Never jumps" is then ticked at 1 rpm too many. A search found no such machine that fills an order.
- **Limit:** a peak can fall between two steps too, so a short stroke's peak acceleration can be about 0.1% low.

### Throws and landings

- A flight starts and lands at its true moments between the steps, so it dates from up to a step before its first mark. If the step after a landing is marked, the follower is thrown again from the moment that it landed. A flight that's clear of the cam at two steps in a row doesn't land between them.
- A machine is shown once its bouncing has settled into a pattern. With the softest spring at high speed that can be several turns long, and in rare cases about 20.
- A pattern's end is within a micrometer of its start. A bounce that hadn't repeated in over a hundred turns would be allowed a wider seam, but a search found none.
- A throw's height is within 2% of the small print's model, or 0.2 mm if that's more, and its shake is within 2% or 0.01 mm.
- **Limit:** a few bounces are so touchy that no figure is the right one. The cycloid at 36/278/46, 2 N/mm and 706 rpm gives from 85 to 120 mm, by how finely it's worked out. The page shows the same pattern on every visit, with no warning. A search found no such bounce in 150,000 machines of any kind, and 30 in 150,000 fast ones with steep strokes and 2 N/mm. The widest spread was from 81 to 130 mm.

### The pictures and charts

- Each machine can be paused and turned by hand. It waits while its angle slider has the focus, and starts paused if the device asks for less motion.
- Red marks a loss of contact. A thrown follower stays in the air past the red, so its flight has its own color.
- The picture plays every turn of a pattern, and the charts lay one over another. So a force curve that crosses an arrow is another turn's. The flex curve has no break at an impact, since it only has a kink there.
- A landing's arrow is at the first step after it. One on a ramp's top corner gets two, up for the catch and down for being let go again.
- The follower is drawn at its true height, to its cam's scale. A picture that zooms out keeps its box, and one scale through all its turns. A stiff spring has fewer coils if they would touch at the top of the throw.
- The "mm of air" label is never under 11 pixels, and takes a second line if it must. A phase's name is left out of the bar above the charts if it has no room, or would be under a knob.

### The guess and the closing table

- Changing the cam asks for a new guess. Changing it back before the next guess brings back its answer.
- The spring's figure and the table's jump speeds are hidden until the guess is answered. "Show it anyway" shows them for the rest of the visit. The figure comes back with the spring and speed that it had, and its playback starts afresh.
- Hidden jump speeds don't sort. A sort by them comes back when they do, unless the reader has chosen another meanwhile. A column that was added to it with Shift goes on sorting by itself.
- The table's shakes are for the reader's timing at 100 rpm, 4 N/mm and 65 Hz, and show before a guess too.
- **Limit:** "Load arrives" describes the law, whatever the timing. The harmonic at 180/0/180 has no step in its acceleration, and still says "in sudden steps".

### The lever and the jaw

- The follower drives the jaw through a lever that rings at 30 to 120 whole Hz, with 5% of critical damping on its flex. The flex is the jaw's height minus the follower's.
- The jaw follows the real follower, in the air too. A corner or a landing changes the follower's velocity at its true moment, and not the jaw's. Ringing carries from each turn into the next.
- The shake is the jaw's greatest distance from 20 mm at any step of the hold, in any turn and counting both ends. It's shown to 0.001 mm, and a hold of 0° says "no hold".
- The close-up is marked 0.5 mm either side of the seal line. A greater shake zooms it out to 1, 2 or 5 mm, and so on, and it keeps that scale through every turn. Outside the hold the jaw may leave the picture, and the heading says how far it is from the line.

### The two orders

- Each order has a machine of its own, and the second's runs from 100 to 800 rpm. "Use my machine from above" copies the first's law, timing, spring and speed once, and raises the speed to 100 if it's lower.
- Both orders want a hold of 60° or more, a rest of 40° or more, no jump, and a peak of 280 N or less.
- The first, in "Your turn", wants 600 rpm or more.
- The second, in "Levers flex", wants 450 rpm or more, and a shake of 0.070 mm or less, as shown, on levers of 70, 80 and 90 Hz. The lever slider has no say, and "no hold" fails.

### Copying the numbers

- "Copy the numbers", in "Your turn", puts that machine's table on the clipboard, with tabs between its cells and a newline after each row. Its headings are `Angle (deg)`, `Height (mm)`, `Speed (mm/s)`, `Acceleration (m/s2)` and `Force (N)`. The angles start at 0, and count on from 360 in the order that the picture plays its turns.
- The height, speed and acceleration are the follower's own, and up is positive. The force is the one on the cam. Where a value steps at a row's angle, the row has the one just after, so a follower that's being let go already has its spring's acceleration and a force of 0.
- The height has three decimals, the acceleration two, and the speed and force one. A number has a point and a plain hyphen, and no unit or thousands separator. One that rounds to zero has no minus.
- A press is answered beside the button, and to a screen reader, by "Copied." or "This browser wouldn't copy it.". The message goes for good when the law, timing, spring or speed changes.
- **Limit:** a spreadsheet's `MAX` skips the word `impact` and still gives a number, so don't size a part from a table that has that word. Even without one, the table has only whole degrees, so its greatest force can be a few percent under the page's peak.

### Touch, the keyboard and high contrast

- A finger on a slider's track does nothing until it lifts or slides sideways, so a swipe only scrolls. A finger's drag that's interrupted is undone, on a slider as on a knob.
- The checklist stays at the top of a window that's 800 pixels wide or less. A control that's reached by Tab or Shift+Tab is wholly clear of it, in any window from 340 × 360 up.
- With forced colors, every drawing keeps its own colors on its own dark backdrop, and the legend has its keys. The curves, spring, follower, lever, jaw and knobs stand out by 3 to 1 or more. The words, the controls and the knobs above the charts take the theme's colors.

## The code

The code is in site/src, with each file's tests beside it.

- rules/ has the physics and most of the claims. Start at machines.stet. followers.stet says what the follower can be doing at a step, flights.stet how it flies, and settling.stet how its pattern is found.
- drawing/ turns those numbers into curves and the copied table. Like rules/, it has no vars or views.
- parts/ has the figures and controls, and chapters/ has the essay. design.stet and trial.stet hold the state that chapters share, and chapters/challenge.stet the machine that "Levers flex" copies.
- page_helpers.tests has the page tests' shared steps, rules/samples.tests the generated machines, and rules/small_print.tests the slow model. Stet's page tests can't force colors, so test/forced_colors.py, at the project's top, takes pictures of the built site.

The page uses Stet's look, icons and extra/data_table, and leaves three of its parts. widgets/range_slider has two thumbs on a line, where the timing needs three that push each other, on a circle too. widgets/tabs switches among panels, where the five laws are one setting and are best seen side by side. widgets/toasts shows a notice in the window's corner for a time, where "Copied." belongs beside its button until the machine changes.
