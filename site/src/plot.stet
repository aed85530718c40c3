// The plot of the trials: their damaged cells against their steps.
import ./trials { Trial }

// The edges of the area that the points are in. The numbers and the labels go around it.
const left = 62
const right = 264
const top = 10
const bottom = 112

// An axis goes from 0 to `end`, and has a number at every multiple of `interval`.
data Axis { interval: Int, end: Int } where 0 < interval <= end

// The shortest axis that reaches this far in at most four round intervals.
fn Axis.new(largest: Int) -> Axis {
  claim largest <= result.end

  var power = 1
  loop {
    for leading in [1, 2, 5] {
      interval = leading * power
      end = max(largest.ceil_div(interval), 1) * interval
      if end <= 4 * interval { return Axis { interval, end } }
    }

    power *= 10
  }
}

fn Axis.numbers(self) -> List<Int> { List.filled_by(@end / @interval + 1, k => k * @interval) }

fn Axis.position(self, value: Int, from: Int, to: Int) -> F64 {
  F64(from) + F64((to - from) * value) / F64(@end)
}

pub view Plot(trials: [Trial]) {
  across = Axis(trials.map(trial => trial.steps).max() else 80)
  up = Axis(trials.map(trial => trial.damaged_cells).max() else 15_000)

  <svg viewBox="0 0 280 146" role="img" aria-label="Damaged cells against steps, for each trial">
    <g class="up">
      for cells in up.numbers() {
        y = up.position(cells, bottom, top)
        <line x1={left} x2={right} y1={y} y2={y}/>
        <text x={left - 8} y={y + 3.5}>"{cells.with_commas()}"</text>
      }
      <text class="label" transform="rotate(-90)" x={-(top + bottom) / 2} y="10">
        "Damaged cells"
      </text>
    </g>
    <g class="across">
      for steps in across.numbers() {
        x = across.position(steps, left, right)
        <line x1={x} x2={x} y1={top} y2={bottom}/>
        <text x={x} y={bottom + 16}>"{steps.with_commas()}"</text>
      }
      <text class="label" x={(left + right) / 2} y={bottom + 31}>"Steps from the start"</text>
    </g>
    for place, trial in trials key trial.number {
      is_newest = place == trials.size - 1
      <circle
        class.newest={is_newest}
        cx={across.position(trial.steps, left, right)}
        cy={up.position(trial.damaged_cells, bottom, top)}
        r={if is_newest { 5.5 } else { 3.5 }}
      >
        <title>"Trial {trial.number}"</title>
      </circle>
    }
  </svg>
}
