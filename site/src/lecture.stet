// The lecturer, who follows the script with the same lever and tools that anyone else has.
import ./experiment { Experiment }
import ./script { Cue, cues }
import ./world { World }

pub type Lecture { pub readonly words: Text = "", next_cue: Size = 0, pause_left: F64 = 0 }

pub fn Lecture.begin(edit world: World) -> Lecture {
  var lecture = Lecture {}
  world.set_lever(0)
  lecture.advance(edit world, 0)
  lecture
}

// The lecturer goes on to the next cue once a pause is over and the lever has sprung back.
pub fn Lecture.advance(edit self, edit world: World, seconds: F64) {
  @pause_left -= seconds
  while @pause_left <= 0 and world.lever == 0 {
    @follow(cues[@next_cue], edit world)
    @next_cue = (@next_cue + 1) % cues.size
  }
}

fn Lecture.follow(edit self, cue: Cue, edit world: World) {
  // The lecturer has nothing up a sleeve: the gas is only replaced or touched on cue.
  claim before Experiment.new(_) { cue is :stamp(_) }
  claim if cue is :say(_) | :pause(_) | :run(_, _) {
    identical(world.experiment, old world.experiment)
  }

  match cue {
    :say(words) => @words = words
    :pause(seconds) => @pause_left = seconds
    :stamp(picture) => world = world.restamped(picture)
    :nudge(place) => world.nudge(place)
    :build_wall(from, to) => {
      world.build_wall(from, to)
      world.finish_stroke()
    }
    :run(lever, until) => world.run_until(lever, until)
  }
}
