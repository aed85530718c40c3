// The page's state, and all that a person can do to it.
import shading { Vec2 }
import ./world { Lever, World }

pub var apparatus = World(:butterfly)
pub var marks_damage = true

pub fn advance(seconds: F64) { @apparatus.advance(seconds) }

pub fn set_lever(lever: Lever) { @apparatus.lever = lever }

pub fn toggle_marks() { @marks_damage = not @marks_damage }

pub fn press(place: Vec2) { @apparatus.nudge(place) }
