// The figures and the chart beside the box.
import ./bench
import ./instruments { Reading }
import ./turning_point { usual_turning_point }

const chart_width = 1000
const chart_height = 400

pub view Figures() {
  live first = bench.apparatus.log.first
  live now = bench.apparatus.log.latest()

  <dl>
    <dt>"Step"</dt>
    <dd>"{bench.apparatus.experiment.time.with_commas()}"</dd>
    <dt>"Particles"</dt>
    <dd>"{@now.particles.with_commas()}"</dd>
    <dt>"Damaged cells"</dt>
    <dd class.damage={@now.damaged_cells > 0}>"{@now.damaged_cells.with_commas()}"</dd>
    <dt>"Fingerprint at the start"</dt>
    <dd>"{@first.fingerprint.hex(8)}"</dd>
    <dt>"Fingerprint now"</dt>
    <dd class.same={@now.fingerprint == @first.fingerprint}>"{@now.fingerprint.hex(8)}"</dd>
  </dl>
}

pub view Disturbances() {
  live count = bench.apparatus.experiment.count_in_place()

  <small class="disturbances" aria-live="polite">
    <span>"{@count.with_noun("disturbance", "disturbances")} in place"</span>
    if bench.apparatus.experiment.disturbances.last() is some(last) {
      <span>"Last: {last.kind.phrase} at step {last.time.with_commas()}"</span>
    }
  </small>
}

// The paper moves on whichever way time runs, so a perfect return draws a symmetrical hill.
pub view Chart() {
  live readings = bench.apparatus.log.recent
  live now = bench.apparatus.log.latest()

  <figure>
    <svg
      viewBox="0 0 {chart_width} {chart_height}"
      role="img"
      aria-label="Entropy and damage so far"
    >
      <Curve class="entropy" points={plot(@readings, reading => reading.mixing)}/>
      <Curve class="damage" points={plot(@readings, reading => reading.damaged_share())}/>
    </svg>
    <figcaption>
      <span class="entropy">"Entropy {percent(@now.mixing)}"</span>
      <span class="damage">"Damage {percent(@now.damaged_share())}"</span>
    </figcaption>
  </figure>
}

view Curve(points: [(Int, Int)], ...g) {
  (right, level) = points.last() else return
  line = points.map(((x, y)) => "{x},{y}").join(" ")
  <g ...>
    <polygon points="0,{chart_height} {line} {right},{chart_height}"/>
    <polyline points={line}/>
    <circle cx={right} cy={level} r="11" fill="currentColor"/>
  </g>
}

// The chart has room for one usual round trip, and squeezes a longer journey to fit.
fn plot(readings: [Reading], share: fn(Reading) -> F64) -> List<(Int, Int)> {
  left = readings.first()?.steps_taken else 0
  span = max((readings.last()?.steps_taken else 0) - left, 2 * usual_turning_point)
  readings.map(reading => {
    height = (share(reading) * F64(chart_height)).to_int_clamped(0, chart_height)
    ((reading.steps_taken - left) * chart_width / span, chart_height - height)
  })
}

fn percent(share: F64) -> Text { "{(share * 100).to_fixed(0)}%" }
