// The page's state, and all that a person can do to it.
import ./world { Lever, World }

pub var apparatus = World(:butterfly)

pub fn advance(seconds: F64) { @apparatus.advance(seconds) }

pub fn set_lever(lever: Lever) { @apparatus.lever = lever }
