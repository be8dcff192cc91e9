import test_tabs { BrowserTab, css, wait }
import ../looking { Canvas, Mark, hex, ink_in, marks, open_paused, played }
import ../player { played_by_caddie }
import ../rules/samples { at }

with test_tabs

// Returns the marks that it looked at.
fn expect_arcs(tab: BrowserTab, selector: Str, play: Play) -> List<Mark> {
  wait(500ms)
  canvas = Canvas(tab, selector, play)
  expected = marks(canvas.camera, play)
  for mark in expected { expect ink_in(canvas.color_at(mark.point)) == mark.ink }
  expected
}

test "the chart has the rest of an arc that left its orbit after many laps" {
  set_time_limit(120s)
  play = played(3, [71], 6000)
  tab = open_paused(3, play)
  tab.click("Scorecard")
  tab.click(css(".tile", showing: "Hole 3"))

  // The second piece starts on top of the first, so it has to be seen where they've parted.
  lap = play.arcs[0].pieces[0]
  expect expect_arcs(tab, "dialog canvas", play)
    .any(mark => mark.piece == 1 and lap.all(point => point.distance_to(mark.point) > 5.0))
}

test "each tile has its own hole's arcs, and a long hole's card has all nine" {
  set_time_limit(3m)
  plays = played_by_caddie(6)
  tab = open_paused(6, plays[5])
  tab.click("Scorecard")
  for index, play in plays {
    expect expect_arcs(tab, ".tile:nth-child({index + 1}) canvas", play).size >= 8
  }

  tab.click(css(".tile", showing: "Hole 6"))
  expect Set.of(expect_arcs(tab, "dialog canvas", plays[5]).map(mark => mark.stroke)).size == 9
}

test "strokes that were taken at one spot each get a number of their own, in their ink" {
  set_time_limit(120s)
  play = played(1, [0, 0, 0], 0)
  tab = open_paused(1, play)
  tab.click("Scorecard")
  tab.click(css(".tile", showing: "Hole 1"))
  wait(500ms)

  // The numbers are stacked above the tee. This goes up through their discs, beside the digits.
  canvas = Canvas(tab, "dialog canvas", play)
  colors = List.filled_by(
    80,
    up => hex(canvas.color_at(play.ball.position + at(6.0, -F64(up)) / canvas.camera.scale)),
  )
  for disc in ["#c7372f", "#1d62b8", "#b25e00"] { expect colors.count(it => it == disc) >= 14 }
}

test "a chart keeps its shape when a phone is turned on its side" {
  set_time_limit(120s)
  play = played(1, [62, 347], 700)
  tab = open_paused(1, play, screen: :phone)
  tab.click("Scorecard")
  tab.click(css(".tile", showing: "Hole 1"))
  tab.resize(800, 390, pixel_ratio: 3.0)
  expect expect_arcs(tab, "dialog canvas", play).size >= 8
}
