// What the lecturer says and does, in order. The script starts again when it ends.
import shading { Vec2, vec2 }
import ./lever { Lever }
import ./pictures { Picture }

pub type Cue =
  | say(words: Text)
  | pause(seconds: F64)
  | stamp(picture: Picture)
  | run(lever: Lever, until: Int)
  | nudge(place: Vec2)
  | build_wall(from: Vec2, to: Vec2)

pub const cues: List<Cue> = untouched + nudged + walled + replayed + too_late

const untouched: List<Cue> = [
  :stamp(:butterfly),
  :say("Here is a butterfly, inked onto the particles of a gas. Let's start the clock."),
  :pause(3),
  :say("The particles hop from cell to cell and collide, and carry the ink away with them."),
  :run(2, 70),
  :run(3, 360),
  :say("Now it's an even haze, and the butterfly seems lost for good."),
  :pause(3),
  :say(
    "But every collision can be undone. Nothing was recorded: these are the same rules, run backward."
  ),
  :run(-3, 0),
  :say("Every particle is back where it began, bit for bit. The gas remembered."),
  :pause(4.5),
]

const nudged: List<Cue> = [
  :stamp(:apple),
  :say("How delicate is that memory? Let's dissolve an apple."),
  :pause(2.5),
  :run(2, 72),
  :say("At the turning point, we nudge one particle out of a hundred thousand."),
  :nudge(vec2(234, 100)),
  :pause(3.5),
  :say(
    "It misses a collision, so another goes astray, and then another. The fire marks the spread."
  ),
  :run(-2, 0),
  :say("One particle has taken a bite out of the apple."),
  :pause(5),
]

const walled: List<Cue> = [
  :stamp(:planet),
  :say("This time we won't touch any particle."),
  :pause(2.5),
  :run(2, 56),
  :say("We'll just put up a wall that wasn't there on the way out."),
  :build_wall(vec2(76, 96), vec2(104, 140)),
  :pause(3.5),
  :say("The particles that try to retrace their steps bounce off it."),
  :run(-2, 0),
  :say("Wherever news of the wall hasn't arrived, the planet is perfect."),
  :pause(5),
]

const replayed: List<Cue> = [
  :stamp(:cat),
  :say("No box is complete without a cat."),
  :pause(2.5),
  :run(2, 56),
  :say("Two nudges, and back we go."),
  :nudge(vec2(232, 28)),
  :nudge(vec2(72, 160)),
  :pause(2.5),
  :run(-2, 0),
  :say("Is the rest of the cat lost? The damage obeys the same rules, so it can be undone too."),
  :pause(4),
  :run(2, 56),
  :say("All of it has shrunk back into the two cells that we touched."),
  :pause(4),
]

const too_late: List<Cue> = [
  :stamp(:butterfly),
  :say("Last of all, let's wait longer before we meddle."),
  :pause(2.5),
  :run(3, 200),
  :nudge(vec2(160, 100)),
  :say("It's still just one nudge, but now the damage has two hundred steps in which to grow."),
  :pause(2.5),
  :run(-2, 0),
  :say(
    "That's why you never see smoke gather itself up again. Now take the lever, and try it yourself."
  ),
  :pause(6),
]
