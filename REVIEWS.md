# Reviews

The three bugs below have since been fixed. Of the questions for the owner, the pen now asks before it makes a drawing's damage permanent, and the caption advises Take back after a late nudge. The owner has decided that the rest stay as built.

## 2027-01-08, of 4780d77

I found two bugs, both where a typed turning point meets another control. I found none in the gas, the marks, taking back or the trials.

All of this was tried at the page, in Chromium with its software GPU:

- Four random sessions of 70 moves, on a drawing with an inherited wall. They mixed nudges, walls and the eraser with the lever, steps and Take back, some in mid-stroke. The count of particles never changed, and taking everything back returned the starting fingerprint.
- A trial at step 2,000 and its take-back, which returned bit for bit. Then 22 trials, of which the table and the CSV kept rows 3 to 22.
- Seventeen ordinary and odd entries for the turning point, and leaving that field by Enter, Tab, a click and a tap.
- A drag released outside the box, an interrupted touch, the lever held down through its stop, shortcuts while the dialog is open, and eleven window sizes with and without a touch screen.

I didn't try a real GPU or a real phone.

### Bugs

**1. "Let me try" restarts the lecture, if a turning point has just been typed.**

- *Input:* Open the page, and let the lecture play. Type 40 in "Turning point" without pressing Enter, and click or tap "Let me try".
- *Right answer:* The lecturer stops and leaves the gas as it is, the turning point is 40, and the button reads "Play the lecture". README.md says that the field takes a number when you leave it, and that the lecture plays until you take over. That's what happens if Enter or Tab is pressed in place of the click.
- *What it did:* The lecture began again with a fresh butterfly. Clicked at step 33, it went to step 0, the button still read "Let me try", and six seconds later the lecturer had moved the turning point to 70. Clicked at "One particle has taken a bite out of the apple", it threw away the apple, its nudge and its 10,186 damaged cells.

**2. A nudge doesn't become the turning point, if its click is what leaves that field.**

- *Input:* Take a fresh Butterfly to step 80. Type 40 in "Turning point" without pressing Enter, and click the box at (160, 100) with the Nudge tool. Run back, and then forward.
- *Right answer:* The turning point is 80, and the replay stops there, with the damage shrunk to 1 cell. The nudge came after the typing, and README.md says that its moment becomes the turning point. With Enter pressed before the click, the field does show 80.
- *What it did:* The nudge was made at step 80, but the field stayed at 40. The replay stopped at step 40, with 2,275 cells damaged.

### For the owner to decide

README.md allows each of these, but they could hurt a user.

- **One click of the pen makes a bite permanent, unasked.** Stamp Blank, draw, run to step 80, press `N` and run back: 9,678 cells are wrong, and Take back could mend them. The tool is still the pen, so a click anywhere in the box begins a new run. The page then shows 0 damaged cells and 0 disturbances, and the drawing can't be had whole again. A stamp asks before it loses a drawing. Should the pen, when disturbances are in place?
- **That click also buries a dissolved drawing.** Made at step 58, it leaves the drawing at step -58. Backward ran past that to -80, and nothing on the page says where the drawing is.
- **Erasing after the run back doesn't do what the ticket says.** The ticket has a partly erased wall stay one wall, which Take back removes. Build its wall at step 80, run back, and click the eraser at (150.5, 97). The page shows 2 disturbances, and Take back closes the gap. A class is likely to ask for a gap just then, having seen the bite.
- **A row can show damage with no cause.** Erase all of that wall at step 0, run out to 80 and come back. Row 2 has 0 nudges, 0 walls, 80 steps and 30,057 damaged cells. Neither the table nor the CSV mentions the erasure.

## 2027-01-08, a second review, of fd7e346

I found one small bug, in the lever's handle, and none in the gas, the marks, taking back or the trials. The code hasn't changed since the review above, so its two bugs are still open.

I ran the site from `stet build` in a plain headless Chromium, in real time, with its software GPU. Drawing was skipped except for screenshots. I tried:

- Two random sessions of 700 moves, with the lecture, stamps, the pen and strokes by keyboard among them. After each move, separate code read the cells that were sent to the GPU. The particle count, the damage count, the fingerprint and the rim were always right, and no row changed. In 410 disturbed states, the marks also matched a recording of the untouched run.
- Every cell's collision, in 320 steps. Each kept its particles and inks, and kept its momentum or, at a wall, reversed it.
- The lecture, two and a half times through. The first round's words fit its figures, and memory stayed near 4 MB.
- With an unsaved drawing: a crash of the GPU process, a refused reload, leaving and coming Back, a CSV download, printing, a double click and a held Enter on a stamp, and windows from 1 by 1 to 3840 by 2160. The drawing survived them all.
- Walling nearly the whole box, trimming and erasing that, and taking it back. Also seven nudges of one cell, and the plot after 24 trials.
- Shortcuts with Caps Lock, and after the focused button is disabled. On an emulated phone, two fingers at once and the ticket's case 2.

I didn't try a real GPU, a real phone or another browser.

### Bugs

**1. Easing the lever's handle back to the middle runs time past the stop.**

- *Input:* With a fresh Butterfly, drag the handle fully right, and keep hold of it until time stops at step 80. The handle stays at the right while it's held. Slide it back to the middle, in about half a second, and let go.
- *Right answer:* The gas is still at step 80 (c49bcd0d), as it is if you just let go. README.md says that the lever stops at the turning point and the start unless you push on, and this handle only moved toward Hold.
- *What it did:* Time ran on to step 82 by mouse, and 83 by finger. Pressing `N` at 82 and running back gave a row of 82 steps and 12,798 cells, where the trial at 80 has 12,584. It's the same at the start: the picture came back, and then blurred again to step -1 by mouse, and -2 by finger.

### For the owner to decide

Nothing rules these out, but they could hurt a user.

- **In a high-contrast theme, the lever's handle and track can't be seen.** With Chromium's forced colors, the eight inks that aren't chosen are also identical white circles, and the plot's labels are almost white on white. The lever's buttons and keys remain.
- **The caption gives poor advice after a late nudge.** Draw on Blank, nudge at step 1,000 and run back. It says "Stamp a picture, and turn around sooner", which erases the drawing, after asking. It doesn't mention Take back, which would restore it.
- **"Return to the turning point" doesn't say which side.** Nudge a Butterfly at step -80, and run forward to 0. The field shows 80, and Forward stops there, with the damage grown from 13,533 cells to 53,034. It only shrinks by Backward.
- **A tool's tip covers the inks, and takes their click.** At 1280 by 760, with Wall chosen, rest the mouse on "Pen" until its tip shows. Move down to Blue and click. Only the tip goes, and the tool is still Wall.
