# The Gas That Remembers

This is a web page for a physics lecture on why time seems to run one way. A picture is inked onto the 110,000 particles of a lattice gas, which hop across a honeycomb and collide until the picture is an even haze. Run the same rules backward and it returns, unless you've disturbed even one particle. Then a burning front spreads from that spot, and the picture comes back with a bite missing.

## A first run

Start the page from this folder, and open http://127.0.0.1:8080 in a browser that has WebGPU.

    stet run

A lecture begins to play. Take over from it with the steps below, and watch the figures beside the box. The *fingerprint* is a checksum of all the particles, and a cell is *damaged* if it differs from the same cell in a twin box that nobody touches.

| Do this | What you'll see | Step | Damaged cells | Fingerprint now |
|-|-|-|-|-|
| Click **Butterfly**. | The lecturer stops, and the box has a fresh butterfly. | 0 | 0 | 8e1677e2 |
| Click **Forward**. | It dissolves, and time stops at the *turning point*. | 80 | 0 | c49bcd0d |
| Press `N`, with the pointer outside the box. | One particle in the middle is nudged onto a new heading. | 80 | 1 | 523e0adb |
| Click **Backward**. | The butterfly returns with a bite out of its middle, and the table of trials gets a row. | 0 | 12,584 | 881d7e2c |
| Click **Take back**. | The gas runs out to the nudge, and undoes it. | 80 | 0 | c49bcd0d |
| Click **Backward**. | The butterfly returns whole. | 0 | 0 | 8e1677e2 |

The caption now says "All 110,111 particles are back where they began, bit for bit."

There's more to try:

- Type a later turning point. The later you disturb the gas, the larger the bite.
- After a bite, run forward again, and watch the damage shrink into the place where it began.
- Drag out a **wall**, and rub out all or part of it with the **eraser**.
- Stamp another picture, or draw your own with the **pen**.
- Hold the **lens** over the gas to watch single particles collide.
- Follow the entropy and the damage on the chart, or turn off the marks to see the bare bite.

A few words recur below. Opening the page, stamping or drawing begins a *run*. A *disturbance* is a nudge, a wall or an erasure, and a run is *untouched* while it has none. A *trip* is the gas running to a disturbance's step, to take it back.

## What's proved, and what's only tested

    stet prove    # proves the claims, in a few minutes
    stet test     # runs the tests, which can take half an hour, since many run in Chromium

The physics is proved. An untouched run reverses bit for bit, collisions keep the number of particles and their momentum, and a cell is marked as damaged exactly where it differs from the undisturbed run. It's also proved that each tool changes only what it should, that taking back is exact, that a trial's row has the true counts, and that the pen asks before it makes a drawing's damage permanent.

Those proofs say what each action does by itself. **How the page's controls set off the actions is only tested,** apart from the pen's question, and so is everything that's drawn or shown. That includes taking over from the lecturer, which can move the lever and the turning point even where a proof says that a tool moves neither. The proofs don't rule out an action stopping with an error, and they trust the browser and its GPU. Whatever the compiler hasn't proved safe, such as an index or a sum, is checked as the page runs.

### Where each proof stops

Each heading names the modules in site/src that have its claims.

**Reversing** (gas, experiment, world, lever, lecture, bench and app)

- Any step of any gas is undone by a step the other way. So an untouched run has its starting gas whenever it's back at step 0. The copy that it's compared with exists only in the proof.
- Running time only steps the gas, once for each step that passes, apart from the undo that ends a trip. A single step goes exactly one, and holds the lever.
- The picture doesn't come back by being stamped again. Only opening the page, a stamp or the pen begins a run, and the lecturer only does so by stamping. Speaking, pausing and setting the lever leave the gas alone.
- Except on a trip, the lever always stops at the start, and nowhere else but the turning point. It follows its handle, but a move toward Hold never starts time, speeds it up or turns it around.
- It's only tested that the slider uses that rule and knows where a held handle was, that time moves at all, how fast and which way, and that it does stop at the turning point.
- It's neither proved nor tested that the page saves no frame. It saves none, but no claim would stop bench.stet from swapping in a copy of the gas.

**Collisions** (cell, lattice, gas and experiment)

- A step is one hop and one collision in each cell, and nothing else. Inside the rim, both go just as [the gas's rules](#the-gas) say. Each particle keeps its ink, which never affects where it goes.
- The whole box's momentum changes only at walls, by twice that of the particles that bounce.
- No step, nudge, wall, erasing or take-back changes how many particles there are, or how many have each ink.
- A new box has walls on its rim and nowhere else, and no rim ever has a gap.
- It's only tested that a new box is about a quarter full, and that a dragged wall doesn't leak.

**Damage** (snapshot, gas, experiment and world)

- The GPU is sent the gas's own particles and walls. While the marks are on, a cell is marked just where it differs from this run's twin, in heading or in ink. None is marked otherwise, or in an untouched run.
- The first nudge damages exactly one cell. In a step, damage only reaches a cell from a neighbor, or begins at or beside one that's been walled or opened.
- The counts of particles and damaged cells are right. They and the fingerprint, which leaves out the walls, are never out of date.
- It's only tested that the screen shows each mark and count in its place, on 400 cells across a front and some 150 under the lens, and that the marks color no sound cell among the 400.

**The tools** (tools, world and pictures)

- A nudge turns one particle within its reach, and never one in a wall. It does nothing only if none there can turn.
- A wall covers the cells along its stroke, and the eraser opens just those that [its rules](#the-eraser) say. Neither changes a particle or any other ground, and the ground under a wall is never lost.
- The eraser moves the turning point if it opens a cell, and otherwise changes nothing but a trip. Except on a trip, it leaves the lever alone.
- The pen inks the particles along its stroke and no others. Neither it nor a stamp's ink moves or turns one.
- A tool that changes no particle and no wall leaves the step, the damage, the figures and the chart as they were.
- It's only tested which cells a stroke or a nudge reaches, that the nudged particle is close to the pointer, and that a nudge or a wall moves the turning point.

**Taking back** (disturbance, experiment, trimming, trips and world)

- Every particle and cell is left as it was just before the disturbance or its stroke began, wherever time has been since, except that a trimmed cell stays open. That holds for any number of them, and with none left the gas is the untouched run's.
- The undo is given only the gas and the cells that were changed, so it can't copy from the twin. The earlier gases exist only in the proof.
- Trimming adds no disturbance, and a wall that's trimmed to nothing is gone. The count in place is 0 exactly when the run is untouched.
- Take back acts at once or sets off a trip, as [its rules](#taking-back) say, and the undo holds the lever and moves the turning point. Each action that should cancel a trip does, and cancelling loses no disturbance.
- It's only tested that a trip arrives, that the pen's question cancels one while typing and the lens don't, where a stroke begins and ends, which cells are trimmed, how many are counted as in place when there are any, and when the button is disabled.

**The pen's question** (app)

- By mouse, finger or keyboard, the pen only makes a drawing's damage permanent just after a yes.
- It's only tested what the question says, that a yes draws and a no loses nothing, that the press can't answer it, that it's asked in no other state, and that a picture counts as a drawing once the pen has changed it.

**Trials** (trials)

- A row can only be added at step 0, with a disturbance in place. It counts the cells that then differ from the run's starting gas, and its nudges, walls and steps are right too.
- The rows are the newest 20, numbered in order, and none ever changes.
- It's only tested which arrivals add a row, what the picture is called, that only Clear and a reload empty the table, and what the table, the plot and the CSV show.

The rest is only tested too: the turning point's field and what resets it, that pictures dissolve and damage spreads, the entropy, the fingerprint's formula, the lecture's order and words, the captions, the keys, and asking before a drawing is erased.

## The rules

### The gas

Each cell has room for one particle in each of six headings. In a step, every particle hops to the next cell in its heading. Where the momenta in a cell cancel, its particles all swerve left, swerve right or go straight on. That's the cell's *ground*, which was settled when the box was filled. A wall covers the ground, and sends particles back the way they came.

Neither the box nor its twin keeps any earlier state. A disturbance remembers only its kind, its step, how far time had run, and what was in the cells that it changed.

### The lecture

- It plays by itself until you take over, but waits to be asked if your device prefers less motion.
- "Let me try" takes over, and holds the lever. The lever, a single step, Take back, a stamp, entering a turning point and any tool but the lens all do that first.
- Once you've taken over, the lecturer's disturbances count as yours.

### The lever and the keys

- The lever has three speeds each way, and slows near the start. It stops at the start and, on the way out to either side, at the turning point. You can push on past either.
- A handle that's held stays where it is when time stops, and springs back once it's let go.
- Moving the handle toward Hold slows time if it's running, and otherwise leaves it still. Moving it away from Hold, to either side, is a push, and runs time at that notch.
- Step back and Step forward go one step, and hold the lever. Their keys are `,` and `.`, and Take back's is `Z`.
- To use a tool by keyboard, tab to the box and aim with the arrow keys. Enter uses the tool, and Shift with an arrow drags it.

### The turning point

- It's 80 at first, and after a reload.
- The field takes a whole number from 1 to 2,000, with or without its comma, when you press Enter or leave it. Anything else is refused with a message, and doesn't even interrupt the lecturer.
- A click or a touch anywhere else enters what's typed first, just as Enter would. A button then does what it read when it was pressed, so "Let me try" never plays the lecture.
- It moves to the present step when a disturbance is made or taken back, and when a wall is trimmed. The lecture moves it too. It never moves to step 0.
- A stamp, the pen, and taking over an untouched run from the lecturer put it back to the last number typed.

### Taking back

- A disturbance is one nudge, or one wall or erasure from press to release, that changed something. By keyboard, a stroke lasts while Shift is held. One that's dragged while time runs is a disturbance for each step at which it grew.
- They're undone last first. So if another is made or taken back in the middle of a drag, the rest of that stroke is a new one.
- One that was made at this step is undone at once. Otherwise the gas runs there on the fastest notch, and stops nowhere on the way. At the undo, the lever holds.
- The lever, a single step, or using any tool but the lens cancels a trip, and the disturbance stays. A tool does so even if it changes nothing, or if the pen only asks, and it holds the lever. Typing a turning point doesn't cancel one.
- A new run has no disturbance in place, and the walls that it inherits are part of its box.

### The eraser

- A click or a drag opens every wall cell along a stroke as wide as the pen's, whoever built it, but never the rim. An opened cell has its own ground again. A stroke that opens no cell leaves the run as it was.
- At the step where a wall was built, the eraser only *trims* it, unless a disturbance at another step has come between. What's left is still one wall, even in two pieces, and Take back removes that. Trimming isn't a disturbance, and can't be taken back.
- Anywhere else, or on an inherited wall, particles have already bounced off those cells, or still do in the twin. So the stroke is a disturbance of its own, an *erasure*. Taking it back closes the cells again, and the wall's own turn comes after that.
- A wall with no cell left isn't counted, in place or in later rows. If it went by an erasure, it counts again once that's taken back.

### Drawings

- The pen begins a new run from the gas as it is. So if you draw on a haze, the old picture is waiting in the past. Any earlier damage stays in the gas, but is no longer marked or counted.
- The page asks before a stamp, the lecture or leaving erases a drawing.
- If the picture is a drawing and a disturbance is in place, the pen asks first, since its new run would leave nothing to take back. It asks in no other state, and so not on a stamped picture or an undisturbed haze. If a key disturbs a drawing while the pen is down, the pen asks as soon as it moves.
- That question ends the stroke. A no changes nothing else, and a yes inks the spot that was pressed.

### Trials

- Arriving at step 0 from another step, with a disturbance in place, adds a row and a point on the plot. It doesn't if the lecturer or a trip brought the gas there, or if nothing has been disturbed, trimmed or taken back since the last row, even one that's been cleared.
- A row has its number, the picture ("Drawing" once the pen has changed it), its nudges and walls, how many steps from the start the farthest disturbance was, and the damaged cells on that arrival. It never changes.
- An erasure is neither a nudge nor a wall. A row's steps do go by erasures, and by the walls that they removed, since the damage began there.
- The newest 20 are kept, through stamps and the lecture, until "Clear" or a reload, which restart the numbering. They can be downloaded as CSV.

### The caption

- It calls a step "your turning point" only if it's that far from the start.
- At step 0, it asks for a drawing only on a Blank that the pen hasn't changed.
- If the last disturbance in place was made at step 0, it says there that the start is disturbed, unless time has run since and no cell is damaged. Then it says that all the particles are back.
- If the last was made at another step, and over 85% of the cells are damaged at step 0, it advises taking back and turning around sooner.

## Limits

- A drawing is only in the gas. It's gone after a reload, and there's no sixth stamp for it.
- The lever has no third stop. Draw on the haze at step 58, and the old picture is at step -58, which the lever runs past unless that's the turning point.
- At step 80 the butterfly's shape is gone, but its colors still lie in broad patches, and the entropy is 88%. It's 98% at step 360, but a nudge that late spoils the whole picture.
- A nudge takes the nearest cell, and the first particle there that can turn, though the lens lets you aim at another.
- A wall hides the marks under it, yet the figure and the trials count those cells.
- A wall that's wholly erased at another step can give a row with damage, but 0 nudges and 0 walls.
- After a nudge in the past, "Return to the turning point" doesn't say which side.
- A tool's tip can cover the inks, and take the first click.
- In a high-contrast theme, the lever's handle and the inks can't be made out.
- With a touch screen, the page scrolls sideways at 320 pixels wide.
- The page has only been run on Chromium's software GPU, so its frame rate on a real one hasn't been measured.

## The code

It's all in site/src. The gas moves on the CPU, by the very code that's proved, and the GPU draws it.

| For | Read |
|-|-|
| The physics | cell, lattice, gas, disturbance, and experiment with its part trimming, in that order |
| The apparatus | lever, turning_point, world with its parts tools and trips, instruments and trials |
| Places and pictures | plane, shapes, ink, and pictures with its drawings |
| The words | script, lecture and hints |
| The shaders | scene, snapshot, damage, lens and rings |
| The page's state | bench, with its parts typing and questions |
| The views | app, controls, readouts, results, plot and keys |

The page uses Stet's look, icons, dialog, tooltips, shortcuts and extra/data_table. Stet has no part for plots here, so that's SVG. The page leaves out extra/undo, which keeps whole earlier values, and those would be saved frames. It also leaves out extra/zoomable, which would enlarge the canvas's pixels and take over dragging. The lens draws the cells afresh, and dragging is for walls and the pen.

### The tests

A .tests file beside a module checks that module without a page, and those of experiment and hints also compare it with a plain model. The tests that open the page are in site/src/page, with one file for each topic. To run one file, name it, as in `stet test site/src/page/walkthrough.tests`.

| For | Read in site/src/page |
|-|-|
| The helpers that read the page, and that work it | looking and working |
| The first run above | walkthrough |
| The controls | handle, typing, keys, eraser, take_back, questions and lecture |
| What's shown | pixels, caption, readouts, results, layout and gpu |

A test's time limit is only there to end a hang, so it's several times what the test takes on a slow, busy machine. A slow test gets 5 minutes. It gets 30 if it runs the page with a GPU or goes through a long list of moves, and 2 hours if it sits through the lecture or tries every move of the handle.

Chromium also has 30 seconds to load a page, which a test's time limit doesn't change. A test with a GPU can keep three cores busy, so "waited 30000 ms for load" most likely means that the tests beside it left it no time. To run fewer at once, put `STET_JOBS=2` before the command.
