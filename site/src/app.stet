// The page: it lays out the box and its controls, and moves and draws the gas on each frame.
import browser
import gpu
import graphics
import shading { Vec2, vec2 }
import widgets/dialog { ConfirmDialog }
import widgets/tooltips { Tooltips }
import ./bench
import ./controls {
  LectureButton, MarkSwitch, Stamps, Steps, TakeBackButton, TimeLever, Tools, TurningPointField,
}
import ./experiment { Experiment }
import ./keys { KeyList }
import ./lecture { Lecture }
import ./plane
import ./readouts { Chart, Disturbances, Figures }
import ./results { Results }
import ./scene
import ./world { World }

// A run only begins as the page opens, with a stamp or with the pen.
claim never uses Experiment.new except [
  bench.opening_world,
  bench.stamp,
  Lecture.follow,
  World.draw_line,
]

// Each run after the first is made from the one before, which the trials rely on.
claim never uses World.new except [bench.opening_world]

// The pen's new run has nothing to take back, and no stamp could make a drawing again. So damage to
// a drawing only becomes permanent if someone has agreed.
claim before World.draw_line(drawn_on, _, _, _) {
  not (drawn_on.is_hand_drawn and drawn_on.experiment.is_touched()) or dialog.confirm returned true
}

var screen: HTMLCanvasElement? = none
var has_gpu: Bool? = none

// A browser may take its GPU away, as after a long sleep. The gas isn't kept there, so it survives.
task find_gpu {
  loop {
    @has_gpu = await gpu.start()
    if @has_gpu == true {
      await gpu.lost()
      @has_gpu = none
    }

    await sleep(2s)
  }
}

task welcome {
  if not Window.matches_media("(prefers-reduced-motion: reduce)") { bench.begin_lecture() }
}

task play {
  run while @has_gpu == true and @screen is some(canvas)

  var last_frame = await Window.next_frame()
  loop {
    now = await Window.next_frame()

    // A hidden tab gets no frames, so the gap is limited.
    bench.advance(min(now - last_frame, 100.0) / 1000.0)
    last_frame = now
    graphics.resize_to_display(canvas, most_pixels: 3_000_000)
    scene.draw(bench.apparatus, bench.marks_damage, bench.lens_place, canvas)
  }
}

fn place_of(event: PointerEvent) -> Vec2 {
  vec2(F32(event.x / max(event.width, 1)), F32(event.y / max(event.height, 1))) * plane.extent
}

view GasBox() {
  // Only the first finger counts, or a stroke would jump back and forth between two.
  var finger: Int? = none
  live aim_percent = bench.aim / plane.extent * 100

  fn press(event: PointerEvent) {
    if event.button != 0 or @finger is not none { return }
    @finger = event.id
    bench.press_box(place_of(event))
  }

  fn release(event: PointerEvent) {
    if @finger != event.id { return }
    @finger = none
    bench.release()
  }

  <canvas
    role="application"
    tabindex="0"
    aria-label="A box of gas whose colored particles make a picture"
    aria-describedby="box-keys"
    on.mount={@screen = element}
    on.pointerdown={press(event)}
    on.pointermove={if @finger is none or @finger == event.id { bench.move_to(place_of(event)) }}
    on.pointerup={release(event)}
    on.pointercancel={release(event)}
    on.mousedown={bench.keep_focus_on_question(event)}
    on.touchend={bench.keep_touch_from_answering(event)}
    on.pointerleave={if @finger is none { bench.leave() }}
    on.keydown={if @finger is none { keys.press_in_box(event) }}
    on.keyup={if @finger is none and event.key == "Shift" { bench.release() }}
    on.blur={if @finger is none { bench.leave_unless_asking() }}
  ></canvas>
  <div class="sight">
    <div class="crosshair" style.left="{@aim_percent.x}%" style.top="{@aim_percent.y}%"></div>
  </div>
}

view Page() {
  <main class="dark" on.keydown={keys.press(event)} on.pointerdown={bench.enter_typing()}>
    <h1>"The Gas That Remembers"</h1>
    <p class="caption" role="status">"{bench.caption}"</p>
    <div class="stage">
      <GasBox/>
      if @has_gpu == false { <p class="alert" role="alert">"This page needs WebGPU."</p> }
    </div>
    <footer>
      <Stamps/><TimeLever/><Tools/>
      <div class="trial-controls"><TurningPointField/><Steps/><TakeBackButton/><Disturbances/></div>
    </footer>
    <aside><LectureButton/><Chart/><Figures/><MarkSwitch/><Results/><KeyList/></aside>
    <Tooltips/>
    <ConfirmDialog/>
  </main>
}
