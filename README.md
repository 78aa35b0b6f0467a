# Shepherds of the Rings

A hundred thousand chunks of ice circle a planet. Drop small moons among them, and watch the moons clear gaps, raise ripples and herd narrow bands. Calm ice is blue. Kicked ice glows gold until collisions calm it again.

    stet run    # serves it at http://127.0.0.1:8080, for a browser that has WebGPU

- **Drag a moon** from the tray into orbit, or from one orbit to another. Dashed circles show where the ice would keep time with it. Sliders set its mass and orbit, and there can be eight.
- **Touch a gap,** in the rings or on the strip, to ask which moon made it. The strip shows the density of each orbit over the whole time since 0:00.
- **Look back** at an earlier moment with the slider, and **go on from there** to try something else. **Undo** takes back the latest change to a moon. A dashed line on the graph then shows how the abandoned try ended.
- **Ride along** with a moon to hold it still while the ice streams past. Drag the sky to pan, and scroll or pinch to zoom.
- **Shatter** a moon, and the ice that it gathered spreads into a new ring of its color.
- **Merge** a moon with its nearest neighbor, to see what one moon of their joint mass would do.
- **Speed up time,** or start over with one of five experiments.
- **With a keyboard,** Enter adds a moon from the tray. In the picture, the arrows pan, and + and − zoom. On the strip, the arrows ask about each orbit in turn. On "Look back", they go from moment to moment.

## The rules

**Ice in the rings, on moons, fallen and escaped always totals 100,000.** That holds at any time shown, and none of it is on a moon that isn't there, however late a count comes back.

**A gap is credited to a moon only if it contains that moon's orbit, or an orbit whose period is in a small whole-number ratio to the moon's.** Otherwise it's unexplained. The moons are those of the time shown.

**A moment is always shown just as it was,** with its own ice, moons and figures. Looking back changes neither it nor the present.

**A merge leaves one moon fewer, keeps the moons' total mass exactly, and changes no third moon's orbit or mass.** The merged moon's orbit is never outside the two that it came from.

**A tap on the picture, a pinch or a scroll of the page never changes a moon,** and every tap on the picture is answered for the place that was tapped.

**One drag of a slider is at most one change,** and one "Undo" takes back just one change.

These settle what the brief left open:
- A gap is a run of 500 km lanes that have under half of the starting density, with denser ice on both sides. A chunk's lane goes by the size of its orbit, which decides its period.
- A faint ring can close a gap too. Go outward from the outermost lane of 50% or more, to the first lane under 10%. Take the densest lane beyond that, the nearest of equals. If it has 20% or more, the lanes between it and that outermost lane are one gap. The same holds going inward from the innermost lane of 50% or more. A shallower dip or a fainter ring doesn't count, and with no lane of 50% there's no gap.
- A touch goes by the sizes of orbits, even where they're oval, as in "Keep time" and "A giant". There, bright ice can cross a gap's circular outline, and a touch on dark space can get a neighbor's answer.
- A finger that stays within ten pixels of where it landed is a tap, and never a drag, in the picture or on the tray. A mouse may slip five pixels on a moon or the tray, and four on the sky.
- A tap or a click that slips is answered for where it's lifted. One that lands on or near a moon also selects that moon, in the past too.
- If a second finger lands on the picture while the first is down there and hasn't begun to drag a moon, the two are a pinch, wherever they landed. Neither then moves or selects a moon, or is a tap. **This can't tell a pinch from two visitors who reach in together.** Once a moon is being dragged, another finger can pan or ask, even from beside another moon.
- A swipe that starts on a slider and scrolls the page only scrolls. So a finger or a pen sets nothing when it lands on one. It's a tap, which sets the slider, if it lifts within 15 pixels, and a drag if it goes farther than that and mostly along the slider. Two fingers that land on one slider set nothing. The strip is no slider, and answers a finger as it lands, even one that goes on to scroll.
- A mouse may miss a gap by three pixels, and a finger by nine. "Next gap" goes outward from the touched gap, and otherwise starts at the innermost.
- A ratio is small if neither number is over five and they differ by at most two. So 4:1 and 5:2 don't count, and nor does a near miss. Even with one moon, many narrow gaps are unexplained, and some become so as they drift off their ratio.
- If several moons qualify, one inside the gap comes first, the heaviest if there are several. Otherwise the greatest weight wins. A moon's weight is ten times its mass if it has a ratio there whose numbers differ by one, and otherwise just its mass. The stronger ratio settles equal weights, and a moon that has several is credited by its strongest.
- The answer is a suggestion, so a moon that has just been dropped into an old gap can be credited, ahead of the distant moon that opened it.
- From the strongest, the ratios of the ice's laps to the moon's are 1:1, 2:1, 1:2, 3:2, 2:3, 4:3, 3:4, 5:4, 4:5, 5:3, 3:5, 3:1 and 1:3. So those whose numbers differ by one come first, from the simplest, and then those that differ by two, from the nearest to the moon. This order is a convention, and isn't worked out from the moon's pull.
- Ice has escaped once it's seven planet radii out, at 420,000 km. Lanes and collisions reach that far, but the strip stops at 228,000 km, so a gap can run off its end. If it's touched, an arrow there says so.
- A shattered moon's ice counts as in the rings at once, and the next moon of its name starts with none.
- A count that was begun before a moon was shattered or merged is never taken, so the figures and the gaps wait for the next. The strip still records its densities, at the time when it was begun.
- Shattering a moon while it's being dragged ends the drag, and so do starting over, looking back and undoing.
- A ride follows its moon to a new orbit, or into a new experiment that has a moon of its name. It waits while she looks back at a time without that moon.
- If the browser takes the GPU away, the ice starts over when it's back, and the page says so. The present's moons and speed are kept.
- A reload or starting over discards the moons without asking.

### Merging
- The button names the selected moon's nearest neighbor by orbit. Of two that are equally near, that's the inner one, and of two in the same orbit, the first listed. It's disabled with just one moon, if the sum would be over 1% of the planet, and while she looks back.
- The heavier keeps its name, color, direction from the planet and place in the list. If their masses are equal, the selected one does. The other's name is free for a new moon, which starts with no ice.
- The mass is the exact sum, until she moves its slider. From between two stops, one step goes to the next stop on that side.
- The orbit is the average of the two, weighted by mass, to the nearest 100 km, and a half goes outward. The page only makes orbits of whole hundreds. Given others, the rounding would stop at the two orbits.
- **The merged moon holds the ice that both had gathered,** so a merge changes none of the four figures. The ticket left this open.
- The merged moon is selected, and a ride with either goes on with it. The clock and the speed go on as they were. The page says that a moon has merged until there's other news, or its name is back in orbit.
- A drag of either moon is called off first, so it counts as in the orbit that it came from. A slider's drag ends where it has got to. A third moon's drag goes on, as does one from the tray.
- The keyboard stays on the button, or goes to the merged moon in the list if the button is now disabled.

### Time, and going back
- The clock is the rings' own, from 0:00 for each disk. It goes with the ice, so it's sixteen times as fast at 16×, stands still in a hidden tab, and runs slow below 20 frames a second.
- Regular moments are kept at 0:00 and every 15 seconds. The spacing doubles at 4:00, 8:00, 16:00 and so on, and those off the new spacing are dropped. It follows the clock back, but a dropped moment doesn't return.
- A moment is also kept from just before each of the latest eight changes: adding, moving or shattering a moon, setting its mass, or merging two. Only these moments name a change. Starting over or losing the GPU forgets every moment.
- One drag of a moon or a slider is one change, even if it ends where it began. So are one slider's steps that are under a second apart by the wall's clock, if no other change is between them and they don't cut in on a drag. Looking back or undoing ends either kind. A moon's drag that's called off is none.
- A drag of Mass or Orbit ends where it has got to when any other change is made, or when she undoes, looks back or starts over. So does a press that hasn't set anything yet. That finger or mouse then sets nothing until it's lifted and pressed again, and the slider shows the moon's real value. A key or another pointer that sets the same slider meanwhile makes a change of its own, however soon.
- A moment that's kept during a drag of Mass or Orbit has the value reached so far.
- For a moon that's dragged in the picture, the change's moment is from when the drag began, unless a second hand makes another change meanwhile. Then it's from when the moon is let go. Any moment that's kept during such a drag has the moon in its old orbit, and going on from it calls that drag off.
- Each moment's own ice is counted once. Until that count is back, which is usually at once, the moment shows no figures.
- While she looks back, time stands still, and neither moons nor speed can be changed. Her touch stays at its distance. The strip still runs to the present, and a line marks the moment.
- "Go on from here" and "Undo" make a moment the present, paused. They drop all that's later, and use up a change's moment. A count from the abandoned try is never shown, even on the strip.
- The dashed line is a count of the abandoned present's own ice. It stays until the next such return or a new disk, and is never touched or credited.
- **A second try needn't repeat the first exactly.** The ice moves in steps that follow the frames and the speed, and small differences grow. So a narrow gap can come and go between tries by chance.
- The strip is drawn to an even scale of time, from about four counts for each second of the wall's clock, and blends from one to the next. It keeps fewer as the run grows, so it's coarse after going far back in a long run.

## What's proved

A few times a second, the page *counts* the ice: each chunk reports where it is, and the GPU's answer comes back a little later. The *four figures* are the ice in the rings, on moons, fallen and escaped. A *disk* lasts until the ice starts over.

**The count.** There are always exactly 100,000 chunks, and the four figures add up to that. Adding up the chunks' reports gives the right four figures, ice on each moon and density of each lane. A new disk's figures have all of its ice in the rings.

**The moons.** These hold after any order of picking up, putting down, shattering, merging, reusing a name, counting and starting over:
- All ice that's counted as on moons is on a moon that exists, and the moons' own figures add up to it. For a fresh count from the GPU, this rests on the check below.
- Shattering removes just that moon, and counts just its ice as back in the rings. Putting a moon down changes no figure. Neither changes any other moon, and a new disk has just the moons that it was given, if their names differ.
- A stale count changes none of the present's figures. A count is stale if it or a later one has been taken, or if it was begun before a shattering, a merge, a new disk or going back. Any other is taken, however many are under way. Time alone changes no figure.
- There are at most eight, each with its own name, and another can be added until there are eight. Time changes no moon's orbit or mass.

**A merge,** given the moon that's selected:
- It's with the nearest neighbor, with ties settled as above. In the present, it's refused only if the moon is alone or the sum is over 1%, and then nothing changes.
- It leaves one moon fewer and the same total mass. Every other moon is just as it was, with its own figure for ice.
- The merged moon has the exact sum, and the name and direction of the heavier, or of the selected one if they're equal. Its orbit is never outside the two. If those are whole hundreds, it's their weighted average to the nearest 100 km, with a half going outward.
- It's counted as having the ice of both. The four figures and the clock don't change, and neither moon is left in the visitor's hand.

**Looking back,** on one disk:
- The moments are in order, none is later than the present, and at most eight are from changes. In each one, as in the present, the four figures total 100,000, and none of the ice is counted on a moon that isn't there.
- Choosing a stop on the slider shows that moment, or the present. It changes no moment, nor the strip, nor the present's ice, moons, time or figures. While a moment is shown, time, dragging, adding, sliding, shattering, merging and undoing all do nothing.
- Shattering a moon, merging two, or adding one without a drag, first keeps a moment with the present's ice, moons and time. Picking a moon up keeps none.
- Those changes, the sliders and the passing of time may drop an older moment, but never alter one. That isn't proved for putting down a dragged moon.
- A count can change nothing of a moment but its figures, and those only once. A count that was begun for the present or for another moment never does.
- "Go on from here" gives the present the ice, moons, time and figures of the moment that's shown, and leaves nothing later among the moments or on the strip. No count that's still under way then ever reaches the present's figures or the strip.
- "Undo" goes back to a moment in the same way. That it's offered when it should be, and picks the latest change, is only tested.
- A touch blames only a moon of the time shown.

**Mass and Orbit,** given which pointer made each step:
- After a step has changed a moon, the latest change is a change by that slider to that moon. So a step is never undone as part of another slider's change, or of adding, shattering or merging. A moon's drag in the picture and its Orbit both count as moving it, so keeping those two apart is only tested.
- Putting a moon down, shattering, merging, looking back at a moment and going back each end every press on these sliders, and a new disk has none. A step ends every press but its own.
- A step from a press that has ended changes nothing. In the present, any other step is done to the moon.

**A touch,** given the densities and the moons, apart from one that's being carried:
- From 60,000 to 420,000 km, it finds a gap exactly when there's one in reach, faint-sided or not, and then the nearest. Otherwise it finds the density of the lane that was touched.
- That gap is credited exactly when, by Kepler's third law, it holds an orbit in a small ratio to one of the moons. At 1:1, that's the moon's own orbit.
- The credited ratio is small, and is the strongest that the credited moon has in that gap.
- If there are moons inside the gap, the heaviest of them is credited. Otherwise no moon that qualifies has a greater weight, or the same weight and a stronger ratio. So none of them is over ten times as heavy.
- No two gaps overlap. Every lane of a gap is under 50%, and the lanes on both sides of it have 20% or more.

**Where the proofs stop.** They trust the GPU and the browser, and say nothing of a step that panics or never ends. They begin at what each chunk reports, and end before the page puts a figure or an answer into words. They assume that the page never gives two disks the same number. These links between the proved parts are only tested:
- That adding, dragging or shattering is really done to the present's moons. For a merge or a slider, only the control itself is left to the tests.
- That a count is made from the chunks' reports, and reaches the present's figures when it comes back.
- That the figures on show, and the densities that a touch goes by, are those of the time shown.

## What's checked as it runs

A count from the GPU that has ice on a moon that doesn't exist is never shown. It's a panic, which stops the counting.

## What's only tested

- All of the motion: that orbits are stable, moons kick ice aside, collisions calm it, a moon clears a gap, shepherds herd a band, a resonance opens a gap, and the family and the giant carve theirs. The giant's is found even while the ring beyond it is faint.
- Just where a chunk lands, falls or escapes, and that it reports this, or else its right lane. Wherever it can stay, it's counted and can collide.
- That the chunks themselves are only ever on moons that exist, that a shattered moon gives back just its own, and that a merged moon holds those of both. This is tried on generated orders of the visitor's steps, with several counts under way that come back late and in any order.
- The sentence for each ratio and each moon's name, and that an unexplained gap is only said to have no small ratio.
- Which moments are kept and dropped, against a plain model: the spacing, the latest eight changes, and the earlier ones that outlast going back. What counts as one change, and the moment that's kept for a drag.
- That a moment's chunks and figures are really its own, on generated orders of steps with late counts, and that the dashed line is of the abandoned present.
- Telling taps, drags, pinches and scrolls apart, on drawn places, slips and slants. That a slider knows which pointer made a step, that one drag of it is at most one change, and that it shows the real value once its drag has ended.
- The rest of a merge: the button's words and when it's disabled, the sentences, the list's order, the selection, the ride, the speed, the keyboard's place, and which drags end.
- The strip: that it covers the whole time, and that a gap is beside each label if it was there at that time, even with slow frames or late counts.
- The page, in a browser with a software GPU: its figures and sentences, the place and the moons that it asks about, its controls, by pointer and by keyboard, two people using them at once, its layout at many widths, its clock, looking back and trying again, a lost GPU, and pixels of the planet, ice, moons, guides and strip.

The tests' fingers are Chromium's simulated ones, and no real phone, pen or other browser has been tried. The test's GPU answers at once, so no test gives the page itself a late count, and the frame rate hasn't been measured on a real GPU. With all 24 moments that it can keep, the page holds about 85 MB, most of it on the GPU.

## How true to life it is

Each chunk falls freely under the planet and the moons. Nothing in the motion knows about ratios, so the resonances arise by themselves. But the planet is fixed, and moons keep to circles, ignore each other and gain no mass from their ice. Collisions are shared among the chunks in a small cell, and aren't found in pairs. The moons are far heavier than Saturn's shepherds, and each gently pushes aside the ice near its own orbit, so that a gap takes a minute and not an age.

## The code

It's written in Stet, in site/src.

| | |
|-|-|
| rules/ | The census, which counts are fresh, the gaps, the credit, mergers, the clock, which moments are kept and the strip's rows, in whole numbers, with their claims |
| motion/ | Gravity and collisions, on the GPU |
| world.stet, scenes.stet, finding.stet | The world and its latest count, the experiments, and the answer to a touch, with the claims about moons and touches |
| timeline.stet | The present, its moments, looking back and going back, with their claims |
| picture/ | The shaders |
| page/, app.stet | The page's state and views |

Check it with `stet prove --thorough` and `stet test --thorough --scripts`. The tests need Chromium, and take fifteen to thirty-five minutes.

Of Stet's parts, the page uses the look and extra/gestures. It leaves extra/zoomable, which enlarges a finished picture, since the rings are drawn afresh at each scale. It leaves extra/data_table too, since the ledger is five fixed figures with nothing to sort or search, and extra/undo, since its steps can't be looked at, or put in order among the regular moments.
