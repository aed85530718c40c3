# The Gas That Remembers

A picture is inked onto the 110,000 particles of a lattice gas. They hop across a honeycomb and collide until the picture is an even haze. Run the same rules backward and it returns, unless you've disturbed even one particle. Then a burning front spreads from that spot, and the picture comes back with a bite missing.

    stet run      # serves it at http://127.0.0.1:8080, for a browser that has WebGPU
    stet test     # runs the tests, some of them in Chromium
    stet prove    # proves the rules

## What you can do

A lecture plays by itself until you take over. It waits to be asked if your device prefers less motion.

- **Work the lever,** which has three speeds each way. It stops at the start and, on the way out to either side, at the turning point. You can push on past either. The later you disturb the gas, the larger the bite.
- **Choose the step.** Type a turning point, or go one step back or forward, which holds the lever. The keys are `,` and `.`.
- **Nudge** one particle, or drag out a **wall**. If that changed anything, the moment becomes the turning point. Go back to see the bite, and then forward again to watch the damage shrink into the place where it began.
- Rub out a wall, or part of one, with the **eraser**.
- **Take back** the last disturbance, by its button or `Z`, and try another on the same picture. Each trial gets a row in a table and a point on a plot.
- **Stamp** a picture, or draw your own with the **pen**. Drawing starts a new run from the gas as it is, so if you draw on a haze, the old picture is waiting in the past. A drawing isn't saved, so the page asks before a stamp, the lecture or leaving erases it.
- Hold the **lens** over the gas to watch single particles collide.
- With the **keyboard,** tab to the box and aim with the arrow keys. Enter uses the tool, and Shift with an arrow drags it.
- Follow the entropy and the damage on the chart, or turn off the marks to see the bare bite.

### The lever's handle

- A handle that's held stays where it is when time stops, and springs back once it's let go.
- Moving it toward Hold slows time if it's running, and otherwise leaves it still. Moving it away from Hold, to either side, is a push, and runs time at that notch.

### The pen's question

- If the picture is a drawing and a disturbance is in place, the pen asks first, since its new run would leave nothing to take back. It asks in no other state, and so not on a stamped picture or an undisturbed haze.
- The question ends the stroke and cancels any trip. A no changes nothing else, and a yes inks the spot that was pressed.
- If a key disturbs a drawing while the pen is down, the pen asks as soon as it moves.

### The turning point

- The field takes a whole number from 1 to 2,000, with or without its comma, when you press Enter or leave it. Anything else is refused with a message, and doesn't even interrupt the lecturer.
- A click or a touch anywhere else enters what's typed first, just as Enter would. A button then does what it read when it was pressed, so "Let me try" never plays the lecture.
- A disturbance, a take-back and the lecture move the turning point, though never to step 0. A stamp, the pen, and taking over an untouched run from the lecturer put it back to the last number typed.
- The caption calls a step "your turning point" only if it's that far from the start.

### Taking back

- A disturbance is one nudge, or one wall from press to release, that changed something. An erasure (below) is one too. By keyboard, a wall lasts while Shift is held. A wall dragged while time runs is one for each step at which it grew.
- They're undone last first. So if another is made or taken back in the middle of a drag, the rest of that wall is a new one.
- The gas runs to the disturbance's step on the fastest notch, which slows near the start as ever, but stops nowhere. There the disturbance is undone, the lever holds, and the step, unless it's 0, becomes the turning point.
- The lever, a single step, or using any tool but the lens cancels the trip, and the disturbance stays. A tool does so even if it changes nothing, and holds the lever. Typing a turning point doesn't cancel it.
- With none left, the run is untouched again. A new run has none in place, and the walls that it inherits are part of its box.

### Trials

- Arriving at step 0 from another step, with a disturbance in place, adds a row, unless none has been made or taken back since the last row. A row that's been cleared still counts for that.
- The lecture and a take-back trip add no rows. Once you've taken over, the lecturer's disturbances count as yours.
- A row has its number, the picture ("Drawing" once the pen has changed it), its nudges and walls, how many steps from the start the farthest was, and the damaged cells on that arrival. It never changes.
- The newest 20 are kept, through stamps and the lecture, until "Clear" or a reload, which restart the numbering. They can be downloaded as CSV.

### The eraser

- A click or a drag opens every wall cell along a stroke as wide as the pen's, whoever built it, but never the rim. An opened cell has the ground that it had when the box was filled.
- A stroke that opens a cell moves the turning point and begins a new trial, as a disturbance does. One that opens none only takes over from the lecturer and cancels a trip.
- **At the step where a wall was built,** the eraser only trims it, unless a disturbance at another step has come between. What's left is still one wall, even in two pieces, and Take back removes that. The trimming itself can't be taken back.
- **Anywhere else, or on an inherited wall,** particles have already bounced off those cells, or still do in the twin. So the stroke is a disturbance of its own, an *erasure*, which begins and ends as a wall does. Taking it back closes the cells again, and the wall's own turn comes after that.
- A wall with no cell left isn't counted, in place or in later rows. If it went by an erasure, it counts again once that's taken back.
- An erasure is neither a nudge nor a wall, so a row may have 0 of each. A row's steps do go by erasures, and by the walls that they removed, since the damage began there.

### The caption at step 0

- It asks for a drawing only on a Blank that the pen hasn't changed.
- If the last disturbance in place was made at step 0, it says that the start is disturbed, unless time has run since and no cell is damaged. Then it says that all the particles are back. Trimming a wall isn't a disturbance here either.
- If it was made at another step, and over 85% of the cells are damaged, it advises taking back and turning around sooner.

### Limits

- A drawing is only in the gas. It's gone after a reload, and there's no sixth stamp for it.
- The lever has no third stop. Draw on the haze at step 58, and the old picture is at step -58, which the lever runs past unless that's the turning point.
- The turning point is 80 at first, and after a reload. There the butterfly's shape is gone, but its colors still lie in broad patches, and the entropy is 88%. It's 98% at step 360, but a nudge that late spoils the whole picture.
- A nudge takes the nearest cell, and the first particle there that can turn, though the lens lets you aim at another.
- A wall hides the marks under it, yet the figure and the trials count those cells.
- A wall that's wholly erased at another step can give a row with damage, but 0 nudges and 0 walls.
- After a nudge in the past, "Return to the turning point" doesn't say which side.
- A tool's tip can cover the inks, and take the first click.
- In a high-contrast theme, the lever's handle and the inks can't be made out.
- With a touch screen, the page scrolls sideways at 320 pixels wide.

## The rules

Each cell has room for one particle in each of six headings. In a step, every particle hops to the next cell. Where the momenta in a cell cancel, its particles all swerve left, swerve right or go straight on, which was settled for each cell when the box was filled. A wall covers that, and sends particles back the way they came. A twin box that nobody touches runs alongside, and neither box keeps any earlier state. A disturbance remembers only its kind, its step, how far time had run, and what was in the cells that it changed.

### What's proved, and where each proof stops

Opening the page, stamping or drawing begins a *run*, which is *untouched* while it has no disturbance. A *trip* is the gas running to a disturbance's step, to take it back.

The proofs say what each action does by itself. **How the page's controls set off those actions is only tested,** apart from the pen's question, and that includes taking over from the lecturer. Any tool but the lens takes over first, which holds the lever and may reset the turning point, even where a rule below says that the tool changes neither.

**An untouched run reverses bit for bit, by stepping backward.**

- Whenever it's back at step 0, by any sequence of steps, the gas equals the gas that it started with. The copy that it's compared with exists only in the proof, and isn't in the built page (experiment.stet).
- Any step of any gas is undone by a step the other way, whatever walls it has (gas.stet).
- Running time does nothing to the gas but step it, once for each step that passes, apart from the undo that ends a trip. Step back and Step forward go exactly one step, and hold the lever (world.stet).
- The picture doesn't come back by being stamped again. Only opening the page, a stamp or the pen can begin a run (app.stet). The lever, the steps and Take back never do (bench.stet).
- The lecturer only begins a run by stamping, and leaves the gas alone when speaking, pausing or setting the lever (lecture.stet).
- Except on a trip, the lever springs back whenever time reaches the start. It springs back nowhere else but at the turning point, on either side (world.stet).
- Moving the handle toward Hold never starts time, speeds it up or turns it around. Any other move sets the lever to the handle's notch (world.stet).
- *Only tested:* that the slider goes by that rule and knows where a held handle was, that the lever moves time at all, how fast and which way, that it does stop at the turning point, and the order of the lecture.
- *Neither proved nor tested:* that the page saves no frame. Its code saves none, but no claim would stop bench.stet from keeping a copy of the gas and swapping it in.

**Collisions keep the number of particles, their momentum, and each one's ink.**

- A collision turns its particles just as the rule above says, each with its own ink. A bounce off a wall reverses their momentum (cell.stet).
- A step is one hop and one collision in each cell, and nothing else (gas.stet). Inside the rim, a hop goes to the next cell in the particle's heading (lattice.stet).
- A step changes the whole box's momentum only at walls, by twice that of the particles that bounce. Ink never affects where a particle goes (gas.stet).
- No step, nudge, wall, erasing or take-back changes how many particles there are, or how many have each ink (experiment.stet).
- A new box has walls all along its rim, and nowhere else. No gas ever has a gap in its rim (gas.stet).
- *Only tested:* that a new box is about a quarter full, and that a dragged wall doesn't leak.

**A cell is marked as damaged exactly where it differs from the undisturbed run** at the same step, in heading or in ink.

- That holds for every cell that's sent to the GPU to be drawn, and the particles and walls that are sent are the gas's own. Nothing is marked in an untouched run, or while the marks are off (snapshot.stet).
- The comparison is with this run alone. The pen begins a new one, so any earlier damage stays in the gas, but is no longer marked or counted.
- The first nudge of an untouched run damages exactly one cell (experiment.stet). In a step, damage can only reach a cell from a neighbor, or begin at or beside a cell that's been walled or opened (gas.stet).
- The counts of particles and of damaged cells are right, and they and the fingerprint are never out of date. The fingerprint is of the particles alone, and leaves out the walls (world.stet).
- *Only tested:* that the screen shows those marks and counts, each in its right place. The tests check 400 cells across a front and some 150 under the lens, and that the marks don't color a sound cell among the 400. A wall hides the marks under it.

**Each tool changes only what it should** (world.stet).

- A nudge turns one particle within its reach, and never one in a wall. It leaves the gas alone only if none there can turn.
- A wall covers the cells along its stroke, and leaves the particles and the rest of the ground as they were.
- The eraser moves, turns and re-inks no particle. It opens each wall cell along a stroke as wide as the pen's, but no other and never the rim. That cell gets the ground that it had when the box was filled, which no tool or step loses.
- If the eraser opens a cell, that step becomes the turning point, unless it's step 0. If it opens none, it only cancels any trip. Except on a trip, it leaves the lever alone.
- The pen inks the particles along its stroke and no others. Neither the pen nor a stamp's ink moves or turns a particle (pictures.stet).
- A tool that changes no particle and no wall leaves the step, the damage, the figures and the chart as they were too.
- *Only tested:* which cells a stroke or a nudge reaches, that the nudged particle is close to the pointer, and that a nudge or a wall moves the turning point.

**Taking a disturbance back leaves every particle and every cell as it was just before it was made,** wherever time has been since, except that a cell trimmed from an earlier wall stays open.

- That holds for any number of disturbances, last first, and for the whole stroke of a wall or an erasure. With none left the gas is the untouched run's, so the picture returns bit for bit. The earlier gases in those claims exist only in the proof (experiment.stet).
- Trimming adds no disturbance, and a wall that's trimmed to nothing is gone. The count of disturbances in place is 0 exactly when the run is untouched (experiment.stet).
- A disturbance remembers what was in each cell that it changed, and nothing of any other. The undo is given only that and the gas, so it can't copy from the twin (disturbance.stet).
- Take back undoes the last disturbance at once if it was made at this step, and otherwise sets the lever to the fastest notch toward it. The lever doesn't spring back on the way. At the undo it holds, and the step, unless it's 0, becomes the turning point (world.stet).
- The lever, a step, a nudge, a wall, the eraser and the pen each cancel a trip. That loses no disturbance, though the pen's new run has none, and the eraser may trim a wall away (world.stet).
- *Only tested:* that a trip does arrive, where a stroke begins and ends, which cells are trimmed and which take an erasure, how many are counted as in place when there are any, and when the button is disabled.

**The pen never makes damage to a drawing permanent unless someone has just said yes to a question** (app.stet).

- That holds wherever the page uses the pen, by mouse, finger or keyboard.
- *Only tested:* what the question says, that a yes does draw and a no loses nothing, that the press can't answer its own question, and that the pen asks in no other state. So is that a picture counts as a drawing once the pen has changed it.

**A row's damage is the true count, and the row never changes** (trials.stet).

- A row can only be added at step 0, with a disturbance in place. It counts the cells that then differ from the gas that the run began with. Its nudges and steps are right too, and it counts each wall that has a cell left.
- The rows are the newest 20, numbered in order, and adding one changes no other.
- *Only tested:* which arrivals add a row, and so that the lecture and a trip add none. So are the picture's name, that only Clear and a reload empty the table, and what the table, the plot and the CSV show.

The rest is only tested too: what the turning point's field takes, when it's entered and what resets it, that pictures dissolve and damage does spread, the entropy, the fingerprint's formula, the words of the lecturer and the hints, the keys, asking before a drawing is erased, and all else that's drawn or shown. The proofs don't rule out an action stopping with an error, and they trust the browser and its GPU. Whatever the compiler hasn't proved safe, such as an index or a sum, is checked as the page runs.

The page has only been run on Chromium's software GPU, so its frame rate on a real one hasn't been measured.

## The code

It's all in site/src. The gas moves on the CPU, by the very code that's proved, and the GPU draws it.

| For | Read |
|-|-|
| The rules | cell, lattice, gas, disturbance and experiment, in that order |
| The apparatus | world, instruments, trials, plane, and pictures with its drawings |
| The words | script, lecture and hints |
| The shaders | scene, snapshot, damage, lens and rings |
| The page | app, bench, controls, readouts, results, plot and keys |

A test's time limit is only there to end a hang, so it leaves room for a machine that's several times slower than a slow one. There are three. A test gets 5 minutes if it takes more than a few seconds, 30 if it runs the page with a GPU or goes through a long list of moves, and 2 hours if it sits through the lecture or tries every move of the handle.

The page uses Stet's look, icons, dialog, tooltips, shortcuts and extra/data_table. Stet has no part for plots here, so that's SVG. The page leaves out extra/undo, which keeps whole earlier values, and those would be saved frames. It also leaves out extra/zoomable, which would enlarge the canvas's pixels and take over dragging. The lens draws the cells afresh, and dragging is for walls and the pen.
