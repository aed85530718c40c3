// The figures and the chart beside the box.
import test_tabs { BrowserTab, css }
import ../pictures { Picture }
import ./looking { damage, figure, figures, fingerprint, first_fingerprint, readings, step_shown }
import ./working { click_at, open_page, run_backward, run_forward, run_trial, take_back }

with test_tabs

fn curve(tab: BrowserTab, name: Str) -> List<Text> {
  points = tab.attribute(css("g.{name} polyline"), "points") else ""
  points.split(' ').list().map(point => "{point}")
}

test "the figures and the chart follow a clean round trip, and then a nudged one" {
  set_time_limit(30m)
  tab = open_page()
  (at_start, stamped) = (figures(tab), first_fingerprint(tab))
  particles = Picture.butterfly.stamped().particles().with_commas()
  expect readings(tab) == ("0", "0", stamped) and figure(tab, "Particles") == particles
  expect tab.texts(css("figcaption span")) == ["Entropy 26%", "Damage 0%"]

  run_forward(tab)
  expect (step_shown(tab), figure(tab, "Particles"), damage(tab)) == (80, particles, "0")
  expect first_fingerprint(tab) == stamped and fingerprint(tab) != stamped

  run_backward(tab)
  expect figures(tab) == at_start
  expect tab.is_visible("All {particles} particles are back where they began, bit for bit.")
  hill = curve(tab, "entropy")
  expect hill[0] == "0,295" and hill.has("500,48") and hill.last() == "1000,295"

  run_forward(tab)
  click_at(tab, 250, 60)
  expect (step_shown(tab), figure(tab, "Particles"), damage(tab)) == (80, particles, "1")

  run_backward(tab)
  expect fingerprint(tab) != stamped
  expect tab.is_visible("Damage 18%") and curve(tab, "damage").last() == "1000,330"
}

test "the chart goes on through a take-back, and draws a second hill like the first" {
  set_time_limit(30m)
  tab = open_page()
  run_trial(tab)
  expect tab.texts(css("figcaption span")) == ["Entropy 34%", "Damage 17%"]
  take_back(tab)
  run_backward(tab)
  expect tab.texts(css("figcaption span")) == ["Entropy 26%", "Damage 0%"]

  // A point's second number is its distance from the top.
  hills = curve(tab, "entropy")
  expect hills.has("250,48") and hills.has("750,48")
  expect hills.all(point => (point.cut(',').1?.to_int() else 0) >= 48)
}
