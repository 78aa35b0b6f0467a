# Shepherds of the Rings

A hundred thousand chunks of ice circle a planet. Drop small moons among them, and watch the moons clear gaps, raise ripples and herd narrow bands. Calm ice is blue. Kicked ice glows gold until collisions calm it again.

    stet run    # serves it at http://127.0.0.1:8080, for a browser that has WebGPU

- **Drag a moon** from the tray into orbit, or from one orbit to another. Dashed circles show where the ice would keep time with it. Sliders set its mass and orbit, and there can be eight.
- **Touch a gap,** in the rings or on the strip, to ask which moon made it. The strip shows the density of each orbit over the last two minutes.
- **Ride along** with a moon to hold it still while the ice streams past. Drag the sky to pan, and scroll or pinch to zoom.
- **Shatter** a moon, and the ice that it gathered spreads into a new ring of its color.
- **Speed up time,** or start over with one of five experiments.

## The rules

**Ice in the rings, on moons, fallen and escaped always totals 100,000.**

**A gap is credited to a moon only if it contains that moon's orbit, or an orbit whose period is in a small whole-number ratio to the moon's.** Otherwise it's unexplained.

The brief left these open, so they were decided here:
- A gap is a run of 500 km lanes that have under half of the starting density, with denser ice on both sides. A chunk's lane goes by the size of its orbit, which decides its period. So where orbits are very oval, a gap's circular outline only roughly matches the dark space in the picture.
- A ratio is small if neither number is over five and they differ by at most two.
- If several moons qualify, one inside the gap comes first, then the stronger ratio, then the heavier moon. It's a suggestion, since a moon that has just been dropped into an old gap is credited too.
- Ice has escaped once it's seven planet radii out.
- If the browser takes the GPU away, the show starts over when it's back.

## What's proved

- There are always exactly 100,000 chunks. The four figures add up to that, and each is the number of chunks that were reported in that state.
- A credited moon is one of those that were asked about, and by Kepler's third law the gap holds an orbit with the stated ratio to it. At 1:1, that means its own orbit.
- A gap is unexplained only if none of those moons has a small ratio in it. A distant moon is never blamed while another's orbit is inside the gap.
- Whatever is found to be a gap is thin throughout and has ice on both sides, by the densities that were given.

The proofs trust the GPU and the browser, and cover calls that return.

## What's only tested

- All of the motion: that orbits are stable, moons kick ice aside, collisions calm it, shepherds herd a band, and a resonance opens a gap.
- When a chunk lands, falls or escapes, that it reports this, and that a shattered moon gives back just its own ice.
- Each lane's density and each moon's own count, that no gap is missed, which gap a touch picks, and that the heavier of two moons is credited.
- The page, in a browser with a software GPU: its figures and sentences, which moons it asks about, its controls, and pixels of the planet, ice, moons, guides and strip.

Pinching isn't tested, and the frame rate hasn't been measured on a real GPU.

## How true to life it is

Each chunk falls freely under the planet and the moons. Nothing in the motion knows about ratios, so the resonances arise by themselves. But the planet is fixed, and moons keep to circles, ignore each other and gain no mass from their ice. Collisions are shared among the chunks in a small cell, and aren't found in pairs. The moons are far heavier than Saturn's shepherds, and each gently pushes aside the ice near its own orbit, so that a gap takes a minute and not an age.

## The code

It's written in Stet, in site/src.

| | |
|-|-|
| rules/ | The census, the gaps and the credit, in whole numbers, with their claims |
| motion/ | Gravity and collisions, on the GPU |
| world.stet, scenes.stet, finding.stet | The world, the experiments, and the answer to a touch |
| picture/ | The shaders |
| page/, app.stet | The page's state and views |

Check it with `stet prove --thorough` and `stet test --thorough --scripts`. The tests need Chromium, and take a few minutes.

Of Stet's parts, the page uses the look and extra/gestures. It leaves extra/zoomable, which enlarges a finished picture, since the rings are drawn afresh at each scale. It leaves extra/data_table too, since the ledger is five fixed figures with nothing to sort or search.
