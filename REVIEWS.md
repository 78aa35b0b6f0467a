# Reviews

## 2027-01-08, of 42387f4

One small bug, which takes two hands. Nothing broke the count of the ice, the credit for a gap, or a merge.

### The bug

**A slider's drag is undone as part of another change, if a second hand changes the same moon meanwhile.**
- Input: pause a smooth disk, and tap "Small". With one finger, drag Mass from 0.002% to 0.007%, and keep it down. With a second, drag Pan in the picture from 132,000 to 180,000 km, and let go. Drag the first finger on to 1%, and let go. Press "Undo" once.
- Right answer: just one of the two is taken back. README.md says that one drag of a slider is one change, and that "Undo" takes back the latest. If the drag goes on past the move, what follows the move should at least be a change of its own, which would give 0.007% at 180,000 km.
- What it did: Pan had 0.007% at 132,000 km, so one press took back both the move and the rest of the slider's drag. The last moment was "0:00, before Pan was moved", and none named the change to 1%. The same happens if the second hand presses an arrow key on Orbit. A second "Undo" gives 0.002%, as it should.

### For the owner to decide

I saw each of these, and none breaks a rule.
- **One tap on an experiment discards every moon and moment,** without asking, and "Undo" is then disabled. On a phone, those buttons are just above the list of moons.
- **On a phone, a swipe to scroll that starts on Mass or Orbit also sets it.** One took a merged 0.014% to 0.3%. "Undo" brings it back. This may be how Chromium treats any slider, but these are as wide as the screen.
- **On a phone, "Pandora has merged into Prometheus." is out of sight.** At 390 by 844, it was about 400 pixels above the screen after a tap on the button.
- **A new moon takes the credit for an old gap.** In "Keep time" at 1:16, the gap at 118,000 km is "Probably Janus." Put a small moon at 115,000 km while paused, and it's "Probably Pan."
- **A lone moon's gap can be unexplained, or missed.** At that same time, the gap from 123,000 to 128,500 km is "Unexplained." In "A giant", a touch on Tethys's orbit says "Probably Tethys." at 0:04 and 0:12, but "No gap here." at 0:08, where the ice is at 25%.
- **A gap is unexplained while its moon is carried,** even just seven pixels from where it was.
- **A moment that's kept during a drag of the Orbit slider has the orbit reached so far,** and going on from it keeps that. README.md says that a moment during "a drag" has the old orbit, which holds only for a drag in the picture.

### What I tried
- 450 random steps through the page, against a model of my own: adding, both sliders, merging, shattering, running, riding, looking back and undoing. The moons matched after each, as did the figures after each merge and undo, and the ice always added up.
- A merged mass by mouse and by key, double clicks, two hands on the sliders and the picture, fingers on a phone, and the layout at 320 pixels.
- The served page in real time, with each answer from the GPU held back by up to four seconds, which no test does. I merged, shattered, reused a name and undid with counts under way, and then crashed the GPU's process. The figures always added up, and the moons came back. Thirty rounds of starting over and undoing left no GPU buffers behind.
- On the CPU: a smooth disk for 16:00, four experiments for 5:00 each, eight moons of 1% that were then all shattered, and "Clear a gap" at 20, 60 and 240 steps a second, which gave the same gap.
- Six slips, planted together in a copy, left all 153 claims proved: the present ignores its counts, shattering and the sliders leave the moon alone, a count misreports one moon, a moment shows the present's figures, and "Undo" goes to the oldest change. I didn't run the tests against them.

I had no real GPU, and no browser but Chromium.

## 2027-01-08, a second review, of 92896f2

One more small bug, which also takes two hands. Nothing broke the count of the ice, the credit for a gap, or a merge. The code is as it was at the review above.

### The bug

**A slider's drag goes on through "Undo" or starting over, and then breaks up into several changes.**
- Input: start "Clear a gap", and pause. With a finger, drag Mass from 0.004% to 0.02%, and keep it down. With the mouse, press "Undo", which gives 0.004%. Drag the same finger on to 0.05%, 0.1% and 0.2%, resting a second and a half before each, and let go.
- Right answer: README.md says that undoing ends a drag, and that one drag of a slider is one change. So Pan stays at 0.004%, or at the least, the rest of the drag is one change. Without the "Undo", the same drag is one.
- What it did: Pan had 0.2%, and three moments were called "0:00, before Pan had its mass set". The next "Undo" gave 0.1%, which the finger had only passed through. With "A family" pressed in place of "Undo", the old drag took the new experiment's Pan from 0.0003% to 0.2%, again as three changes.

### For the owner to decide

I saw each of these, and none plainly breaks a rule. The phone was 390 pixels wide.
- **A pinch moves a moon if a finger lands near one.** In "A family" at 0:00, a pinch that began 15 pixels from Pan didn't zoom. It panned, and took Pan from 95,000 to 204,400 km. A tap beside Pan that slipped six pixels took it to 112,200 km. "Undo" is the way back.
- **A tap on the tray does nothing if the finger slips six pixels.** The browser still calls it a click, and "4×" took a tap that slipped fourteen.
- **A touch in a gap, close to its moon, leaves the last answer on show.** In "Herd a band" at 1:00, touch Prometheus's gap, and then Pandora's, 17 pixels from Pandora. That selects Pandora, and the page still says "Probably Prometheus."
- **"Undo" after a mistaken "Go on from here" loses more.** The button is next to "Back to now", and can't be taken back. I went on from 1:00 of a run of 1:16, and "Undo" then gave 0:00 with no moons, and replaced the dashed line of 1:16.
- **After a right click on the sky, the picture can stick to the mouse** until the next click. It does if the page never gets the button's release, as can happen when a browser opens its menu. I left the release out by hand, since I had no window to open a real menu in.
- **On a phone that's held sideways, the tray and the rings hardly fit together.** At 844 by 390, with the tray in sight, only the rim of the disk is.
- **Some things are lost on visitors who use assistive settings.** The news, such as "Pandora has merged into Prometheus.", isn't marked for a screen reader to announce. In forced colors, the five swatches of the strip's key are all white, and the moons' dots above the strip are gone.

### What I tried
- 4,590 random steps on the built page in real time, with up to three fingers down while buttons were pressed, and with touches that the browser cancels. The ice added up after each. After each round of 45, the moons' own ice added up, the picture had the list's moons, and the tray worked. Nothing panicked.
- The browser's own doings: a hidden tab, a frozen one, leaving and coming back by "Back", no WebGPU, and windows from 1 to 17,000 pixels wide. Memory stayed level in the hidden tab, over a run to 12:29, and over 300 jumps of "Look back".
- The mouse and keys: a slider that's let go far away, two buttons at once, Enter held on "Merge", a double click on "Shatter", and "Look back" held at its end while new moments come.
- On the CPU: a smooth disk for two hours, which never had a gap, and each of the five experiments for 40:00. I also ran a lone moon for 3:00 at each of five masses and eight orbits, from the least to the greatest. Whenever there was a gap at its orbit, it was credited.

I had no real GPU, phone or screen reader, and no browser but Chromium. As the issue asked, I didn't go over what README.md calls proved.
