# The Gas That Remembers

A picture is inked onto the 110,000 particles of a lattice gas. They hop across a honeycomb and collide until the picture is an even haze. Run the same rules backward and it returns, unless you've disturbed even one particle. Then a burning front spreads from that spot, and the picture comes back with a bite missing.

    stet run      # serves it at http://127.0.0.1:8080, for a browser that has WebGPU
    stet test     # runs the tests, some of them in Chromium
    stet prove    # proves the rules

## What you can do

A lecture plays by itself until you take over. It waits to be asked if your device prefers less motion.

- **Work the lever,** which has three speeds each way. It stops at the start and at a turning point 80 steps out, and you can push on past either. The later you disturb the gas, the larger the bite.
- **Nudge** one particle, or drag out a **wall**. That moment becomes the turning point. Go back to see the bite, and then forward again to watch the damage shrink into the place where it began.
- **Stamp** a picture, or draw your own with the **pen**. Drawing starts a new run from the gas as it is, so if you draw on a haze, the old picture is waiting in the past.
- Hold the **lens** over the gas to watch single particles collide.
- Follow the entropy and the damage on the chart, or turn off the marks to see the bare bite.

## The rules

Each cell has room for one particle in each of six headings. In a step, every particle hops to the next cell. Where the momenta in a cell cancel, its particles all swerve left, swerve right or go straight on, which was settled for each cell when the box was filled. A wall sends particles back the way they came. A twin box that nobody touches runs alongside, and neither box keeps any earlier state.

These are proved:

- **An untouched run reverses bit for bit.** Whenever it's back at step 0, by any sequence of steps, the gas equals the gas that it started with. The starting gas in that claim exists only in the proof, and isn't in the built page (experiment.stet).
- Any step of any gas is undone by a step the other way, whatever walls it has (gas.stet).
- **Collisions keep the number of particles, and their momentum.** A bounce off a wall keeps only the number (cell.stet). No step, nudge or wall changes the number in the box (experiment.stet).
- **A cell counts as damaged exactly when its particles differ from the undisturbed run's** at the same step, in heading or in ink. An untouched run has no damage, and the first nudge of one damages exactly one cell (experiment.stet).

These are only tested:

- That pictures dissolve, that damage spreads but never outruns a particle, that collisions keep each particle's ink, and that walls don't leak.
- The lever, the tools, the entropy, the fingerprint, and what the lecturer says about the damage.
- All that's drawn, including that the marks land on the damaged cells. The front's glow spills a few cells past its marks. The lens has no glow, so it shows just which cells are marked.

The page has only been run on Chromium's software GPU, so its frame rate on a real one hasn't been measured.

## The code

It's all in site/src. The gas moves on the CPU, by the very code that's proved, and the GPU draws it.

| For | Read |
|-|-|
| The rules | cell, lattice, gas and experiment, in that order |
| The apparatus | world, instruments, plane, and pictures with its drawings |
| The words | script, lecture and hints |
| The shaders | scene, snapshot, damage, lens and rings |
| The page | app, bench, controls, readouts and keys |

The page uses Stet's look, icons, tooltips and shortcuts. It leaves out extra/zoomable, which would enlarge the canvas's pixels and take over dragging. The lens draws the cells afresh, and dragging is for walls and the pen.
