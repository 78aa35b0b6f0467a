# Shepherds of the Rings

This is a planetarium exhibit that shows how small moons shape a planet's rings. A hundred thousand chunks of ice circle a planet in a web page. A visitor drops moons among them, and watches the moons clear gaps, raise ripples and herd narrow bands. She can touch a gap to ask which moon made it, and go back in time to try something else.

## Try it

Run this in the project's folder, and open http://127.0.0.1:8080 in a browser that has WebGPU.

    stet run

1. Press "Clear a gap". A small moon called Pan appears, 133,500 km from the planet's center.
2. Press "4×". Calm ice is blue, and the ice that Pan kicks glows gold until collisions calm it again.
3. Press "Pause" when the clock under the picture reaches 1:00, which takes about fifteen seconds. A dark gap has opened along Pan's orbit. The strip below the clock shows how it grew, since it records the density of each orbit from 0:00 on.
4. Click in the gap. The page answers "Probably Pan. Pan orbits inside the gap from 126,000 to 141,500 km." Your distances may differ a little.
5. Press "Shatter". Pan is gone, so the answer becomes "Unexplained."

Then drag a moon of your own from the tray into the rings, or start over with another of the five experiments.

## What's proved, and what's only tested

A few times a second, the page *counts* the ice: each chunk reports where it is, and the GPU's answer comes back a little later. The *four figures* are the ice in the rings, on moons, fallen and escaped. A *disk* lasts until the ice starts over, and a *moment* is a copy of an earlier time that she can look back at.

### Proved

These hold for every input, and after any order of steps.

- **No ice is lost.** There are always 100,000 chunks, and the four figures add up to that, in the present and in every moment. Adding up the chunks' reports gives the right figures, ice on each moon and densities. A new disk has all of its ice in the rings, and time alone changes no figure.
- **Ice is counted only on moons that exist,** and their own figures add up to the ice on moons. For a fresh count, this is checked on every call: one that has ice on a missing moon is never shown, and stops the counting with a panic.
- **A stale count changes none of the present's figures,** and any other is taken.
- **A change to one moon leaves the others alone.** Putting a moon down changes no figure, and shattering one counts just its ice as back in the rings. Time changes no orbit or mass. There are at most eight moons, each with its own name, and another can be added until there are eight.
- **A merge makes the moon that the rules below describe,** from the right neighbor. It keeps the total mass, the four figures, the clock and every other moon, and the merged moon is counted as having the ice of both. In the present, it's refused only if the moon is alone or the sum is over 1%, and then nothing changes.
- **A touch gets the answer that the rules give,** for the densities and the moons that it's given. From 60,000 to 420,000 km, it finds the nearest gap exactly when one is in reach, and otherwise the density of the lane. It credits that gap exactly when a moon qualifies, and then names the right moon and its strongest ratio. It blames only a moon of the time shown, and no two gaps overlap.
- **Looking back changes nothing.** It shows the chosen moment, and meanwhile time and every change to a moon do nothing. The moments are in order, none is later than the present, and at most eight are from changes. Shattering, merging, or adding a moon without a drag, first keeps a moment of the present. Those changes, the sliders and time never alter an older moment, and a count can only set its own moment's figures, once.
- **Going back restores a moment's ice, moons, time and figures,** and leaves nothing later among the moments or on the strip. No count that's still under way then reaches the present's figures or the strip.
- **A step of Mass or Orbit is never undone as part of another kind of change,** or of a change to another moon. A step from a press that has ended changes nothing, and in the present any other is done to the moon.
- **These drags end when they should.** Any change to a moon ends every press on Mass or Orbit, apart from the one that made it. Shattering or merging calls off a drag of the moons involved, and of no other. No drag is under way while she looks back, after she goes back, or on a new disk.

The proofs trust the GPU and the browser, and say nothing of a step that panics or never ends. They begin at what each chunk reports, and end before the page puts a figure or an answer into words. They assume that the page never gives two disks the same number.

### Only tested

- **All of the motion is only tested.** That includes stable orbits, kicks, collisions, what each experiment carves, where a chunk lands, falls or escapes, and that it reports this truly. It also includes that the chunks themselves are only on moons that exist, through shatterings, merges and late counts.
- **So are the links between the proved parts.** Tests check that adding, dragging and shattering are really done to the present's moons, and that a count is made from the chunks' reports and reaches the figures. They check that a moment's chunks, the figures on show and the densities that a touch goes by are those of the time shown.
- **So is most of "Undo".** Tests check which moments are kept and dropped, what counts as one change, and that "Undo" is offered when it should be and picks the latest. They check the moment that's kept for a moon's drag, and that such a drag and the Orbit slider are undone apart. It isn't proved that putting down a dragged moon leaves the older moments alone.
- **So is all that the page does and shows.** Tests tell taps, drags, pinches and scrolls apart, and check that the page lets go of a drag that has ended. They cover the sentences, the figures, the controls, the selection, the ride, the keyboard, two people at once, the layout at many widths, the clock, a lost GPU, the strip and its dashed line, and pixels of the picture.

The page's tests run in Chromium, with simulated fingers and a software GPU. No real phone, pen or other browser has been tried, and the frame rate hasn't been measured on a real GPU. The tests' GPU answers at once, so late counts are only tried on the code behind the page.

## Known limits

- A screen reader isn't told the news under the title, such as "Pandora has merged into Prometheus." On a phone, that news is out of sight from "Merge".
- On a phone that's held sideways, at 844 by 390, only the disk's rim shows while the tray is in sight.
- "Go on from here" can't be taken back. "Undo" then goes to a still earlier change.
- A reload, or one press on an experiment, discards the moons and the moments without asking.
- Two visitors who reach into the picture together are taken for a pinch.
- The credit for a gap is only a suggestion, so it can name the wrong moon or none, as "The credit for a gap" explains. A young gap can also be missed, as Tethys's is at 0:08 in "A giant".
- In forced colors, the swatches of the strip's key are all white, and the moons' dots above the strip are gone.
- After a right click on the sky, the picture can stick to the mouse until the next click, if the browser's menu takes the button's release.

## The rules

This is the only home of the rules. Those in bold must always hold.

### The ice and its count

**Ice in the rings, on moons, fallen and escaped always totals 100,000.** That holds at any time shown, and none of it is on a moon that isn't there, however late a count comes back.

- Ice has escaped once it's seven planet radii out, at 420,000 km. Lanes and collisions reach that far.
- A count is stale if it or a later one has been taken, or if it was begun before a shattering, a merge, a new disk or going back. A stale count is never taken, so the figures and the gaps wait for the next. The strip still records its densities, at the time when it was begun, unless it's from another disk or an abandoned try.
- If the browser takes the GPU away, the ice starts over when it's back, and the page says so. The present's moons and speed are kept.

### Moons

- There can be eight moons. She drags one from the tray or from its orbit, and dashed circles show where the ice would keep time with it. A tap or Enter on the tray adds one where there's room.
- Sliders set the selected moon's mass and orbit. An orbit is from 72,000 to 220,000 km, in whole hundreds, and a moon that's let go nearer or farther gets that limit.
- A shattered moon's ice counts as in the rings at once, and spreads into a new ring of its color.
- The name of a moon that's shattered or merged away is free for a new moon, which starts with no ice.

### Merging

**A merge leaves one moon fewer, keeps the moons' total mass exactly, and changes no third moon's orbit or mass.** The merged moon's orbit is never outside the two that it came from.

- The button names the selected moon's nearest neighbor by orbit. Of two that are equally near, that's the inner one, and of two in the same orbit, the first listed. It's disabled with just one moon, if the sum would be over 1% of the planet, and while she looks back. A double click merges just once.
- The heavier keeps its name, color, direction from the planet and place in the list. If their masses are equal, the selected one does.
- The mass is the exact sum, until she moves its slider. From between two stops, one step goes to the next stop on that side.
- The orbit is the average of the two, weighted by mass, to the nearest 100 km, and a half goes outward. Given orbits that aren't whole hundreds, which the page never makes, the rounding would stop at those two.
- The merged moon holds the ice that both had gathered, so a merge changes none of the four figures.
- The merged moon is selected, and the clock and the speed go on as they were. The page says that a moon has merged until there's other news, or its name is back in orbit.

### Gaps

- A gap is a run of 500 km lanes that have under half of the starting density, with denser ice on both sides. A chunk's lane goes by the size of its orbit, which decides its period.
- A faint ring can close a gap too. Go outward from the outermost lane of 50% or more, to the first lane under 10%. Take the densest lane beyond that, the nearest of equals. If it has 20% or more, the lanes between it and that outermost lane are one gap. The same holds going inward from the innermost lane of 50% or more. A shallower dip or a fainter ring doesn't count, and with no lane of 50% there's no gap.
- She can touch a gap in the rings or on the strip. A mouse may miss it by three pixels, and a finger by nine. The nearest gap in reach is the one that's found, and if there's none, she's told the density of any ice that she touched.
- A touch goes by the sizes of orbits, even where they're oval, as in "Keep time" and "A giant". There, bright ice can cross a gap's circular outline, and a touch on dark space can get a neighbor's answer.
- "Next gap" goes outward from the touched gap, and otherwise starts at the innermost.

### The credit for a gap

**A gap is credited to a moon only if it contains that moon's orbit, or an orbit whose period is in a small whole-number ratio to the moon's.** Otherwise it's unexplained. The moons are those of the time shown, apart from one that's being dragged.

- A ratio is small if neither number is over five and they differ by at most two. So 4:1 and 5:2 don't count, and nor does a near miss. Even with one moon, many narrow gaps are unexplained, and some become so as they drift off their ratio.
- If several moons qualify, one inside the gap comes first, the heaviest if there are several. Otherwise the greatest weight wins. A moon's weight is ten times its mass if it has a ratio there whose numbers differ by one, and otherwise just its mass. The stronger ratio settles equal weights, and a moon that has several is credited by its strongest.
- From the strongest, the ratios of the ice's laps to the moon's are 1:1, 2:1, 1:2, 3:2, 2:3, 4:3, 3:4, 5:4, 4:5, 5:3, 3:5, 3:1 and 1:3. So those whose numbers differ by one come first, from the simplest, and then those that differ by two, from the nearest to the moon. This order is a convention, and isn't worked out from the moon's pull.
- The answer is a suggestion, so a moon that has just been dropped into an old gap can be credited, ahead of the distant moon that opened it.

### Taps, pinches and scrolls

**A tap on the picture, a pinch or a scroll of the page never changes a moon,** and every tap on the picture is answered for the place that was tapped.

- A finger that stays within ten pixels of where it landed is a tap, and never a drag, in the picture or on the tray. A mouse may slip five pixels on a moon or the tray, and four on the sky.
- A tap or a click that slips is answered for where it's lifted. One that lands on or near a moon also selects that moon, in the past too.
- If a second finger lands on the picture while the first is down there and hasn't begun to drag a moon, the two are a pinch, wherever they landed. Neither then moves or selects a moon, or is a tap, and one that's left by itself pans. Once a moon is being dragged, another finger can pan or ask, even from beside another moon.
- A swipe that starts on a slider and scrolls the page only scrolls. So a finger or a pen sets nothing when it lands on one. It's a tap, which sets the slider, if it lifts within 15 pixels, and a drag if it goes farther than that and mostly along the slider. Two fingers that land on one slider set nothing.
- The strip is no slider, and answers a finger as it lands, even one that goes on to scroll.

### What ends a drag

A moon's drag that's *called off* is no change, and the moon counts as having stayed where it came from. A drag of Mass or Orbit is never called off, but *ends* at the value that it has reached.

| What happens | A moon's drag | A drag of Mass or Orbit |
|-|-|-|
| She lets go | puts the moon down, or is called off if that's outside the picture | ends |
| The browser cancels the touch | is called off | ends |
| She undoes, looks back or starts over, or the GPU is lost | is called off | ends |
| The dragged moon is shattered, or is either moon of a merge | is called off first | ends |
| Any other change is made | goes on | ends |

The last three rows also end a press on Mass or Orbit that hasn't set anything yet. That finger or mouse then sets nothing until it's lifted and pressed again, and the slider shows the moon's real value.

### Changes, and undoing them

**One drag of a slider is at most one change,** and one "Undo" takes back just one change, the latest.

- A change is adding, moving or shattering a moon, setting its mass, or merging two.
- One drag of a moon or a slider is one change, even if it ends where it began.
- One slider's steps are one change if they're under a second apart by the wall's clock, and no other change, looking back or undoing comes between them. But a key or another pointer that cuts in on that slider's drag makes a change of its own, however soon.
- For a moon that's dragged in the picture, the change's moment is from when the drag began. If a second hand makes another change meanwhile, it's from when the moon is let go.
- A moment that's kept during a moon's drag has the moon in its old orbit, and going on from it calls that drag off. One that's kept during a drag of Mass or Orbit has the value reached so far.

### Time, and going back

**A moment is always shown just as it was,** with its own ice, moons and figures. Looking back changes neither it nor the present.

- The clock is the rings' own, from 0:00 for each disk. It goes with the ice, so it's sixteen times as fast at 16×, stands still in a hidden tab, and runs slow below 20 frames a second.
- "Herd a band", "Keep time" and "A family" start at 4×, and the others at 1×.
- Regular moments are kept at 0:00 and every 15 seconds. The spacing doubles at 4:00, 8:00, 16:00 and so on, and those off the new spacing are dropped. It follows the clock back, but a dropped moment doesn't return.
- A moment is also kept from just before each of the latest eight changes, and only these moments name a change. Starting over or losing the GPU forgets every moment.
- Each moment's own ice is counted once. Until that count is back, which is usually at once, the moment shows no figures.
- While she looks back, time stands still, and neither moons nor speed can be changed. Her touch stays at its distance.
- "Go on from here" and "Undo" make a moment the present, paused. They drop all that's later, and use up a change's moment.
- A second try needn't repeat the first exactly. The ice moves in steps that follow the frames and the speed, and small differences grow. So a narrow gap can come and go between tries by chance.

### The strip

- The strip shows the density of each orbit over the whole time since 0:00. While she looks back, it still runs to the present, and a line marks the moment.
- It's drawn to an even scale of time, from about four counts for each second of the wall's clock, and blends from one to the next. It keeps fewer as the run grows, so it's coarse after going far back in a long run.
- It stops at 228,000 km, so a gap can run off its end. If that gap is touched, an arrow there says so.
- After she goes back, a dashed line on the graph shows a count of the abandoned present's own ice. It stays until the next such return or a new disk, and is never touched or credited.

### The view and the keyboard

- She drags the sky to pan, and scrolls or pinches to zoom, from half to six times the first size.
- "Ride along" holds a moon still while the ice streams past. A ride follows its moon to a new orbit, into a merge with another, or into a new experiment that has a moon of its name. It waits while she looks back at a time without that moon, and otherwise ends when the moon is gone.
- In the picture, the arrow keys pan, and + and − zoom. On the strip, the arrows ask about each orbit in turn. On "Look back", they go from moment to moment.
- After a merge, the keyboard stays on the button, or goes to the merged moon in the list if the button is now disabled.

## How true to life it is

Each chunk falls freely under the planet and the moons. Nothing in the motion knows about ratios, so the resonances arise by themselves. But the planet is fixed, and moons keep to circles, ignore each other and gain no mass from their ice. Collisions are shared among the chunks in a small cell, and aren't found in pairs. The moons are far heavier than Saturn's shepherds, and each gently pushes aside the ice near its own orbit, so that a gap takes a minute and not an age.

## The code

It's written in Stet, in site/src. Each claim stands beside the code that it's about.

| Where | What's there |
|-|-|
| rules/ | The census, which counts are fresh, the gaps, the credit, mergers, the clock, which moments are kept and the strip's rows, in whole numbers |
| motion/ | Gravity and collisions, on the GPU |
| world.stet, world/ | The ice, the moons and time, with parts for spare moons, merging, counts and snapshots |
| timeline.stet, timeline/ | The present, its moments, looking back and going back. drags.stet has all that ends a drag |
| scenes.stet, finding.stet | The experiments, and the answer to a touch |
| picture/ | The shaders |
| page/, app.stet | The page's state and views. presses.stet tells taps, drags, pans and pinches apart |
| visitor.tests | The helpers that the page's tests share, to press, drag and read the page |

Check it with `stet prove --thorough` and `stet test --thorough --scripts`. The tests need Chromium, and take fifteen to thirty-five minutes. With all 24 moments that it can keep, the page holds about 85 MB, most of it on the GPU.

Of Stet's parts, the page uses the look and extra/gestures. It leaves extra/zoomable, which enlarges a finished picture, since the rings are drawn afresh at each scale. It leaves extra/data_table too, since the ledger is five fixed figures with nothing to sort or search, and extra/undo, since its steps can't be looked at, or put in order among the regular moments.
