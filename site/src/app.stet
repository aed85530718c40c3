// The page: it lays out the box and its controls, and moves and draws the gas on each frame.
import browser
import gpu
import graphics
import ./bench
import ./controls { TimeLever }
import ./scene

var screen: HTMLCanvasElement? = none
var has_gpu: Bool? = none

// A browser may take its GPU away, as after a long sleep. The gas isn't kept there, so it survives.
task find_gpu {
  loop {
    @has_gpu = await gpu.start()
    if @has_gpu == true {
      await gpu.lost()
      @has_gpu = none
    }

    await sleep(2s)
  }
}

task play {
  run while @has_gpu == true and @screen is some(canvas)

  var last_frame = await Window.next_frame()
  loop {
    now = await Window.next_frame()

    // A hidden tab gets no frames, so the gap is limited.
    bench.advance(min(now - last_frame, 100.0) / 1000.0)
    last_frame = now
    graphics.resize_to_display(canvas, most_pixels: 3_000_000)
    scene.draw(bench.apparatus, canvas)
  }
}

view Page() {
  <main class="dark">
    <header><h1>"The Gas That Remembers"</h1></header>
    <div class="stage">
      <canvas
        role="img"
        aria-label="A box of gas whose colored particles make a picture"
        on.mount={@screen = element}
      ></canvas>
      if @has_gpu == false { <p class="alert" role="alert">"This page needs WebGPU."</p> }
    </div>
    <footer><TimeLever/></footer>
  </main>
}
