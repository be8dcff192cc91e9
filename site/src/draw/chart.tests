import test_tabs { BrowserTab, css, role, wait }
import ../looking { Canvas, Mark, hex, ink_in, is_clear, marks, open_paused }
import ../opening { open_challenge, wait_for_check }
import ../rules/samples { at, finished_holes, played, round_a, two_rocks }

with test_tabs

// Returns the marks that it looked at.
fn expect_arcs(tab: BrowserTab, selector: Str, play: Play) -> List<Mark> {
  wait(500ms)
  canvas = Canvas(tab, selector, play)
  expected = marks(canvas.camera, play)
  for mark in expected { expect ink_in(canvas.color_at(mark.point)) == mark.ink }
  expected
}

test "the chart has the rest of an arc that left its orbit after many laps" {
  set_time_limit(120s)
  play = played(3, [71], 6000)
  tab = open_paused(3, play)
  tab.click("Scorecard")
  tab.click(css(".tile", showing: "Hole 3"))

  // The second piece starts on top of the first, so it has to be seen where they've parted.
  lap = play.arcs[0].pieces[0]
  expect expect_arcs(tab, "dialog canvas", play)
    .any(mark => mark.piece == 1 and lap.all(point => point.distance_to(mark.point) > 5.0))
}

test "each tile has its own hole's arcs, and a long hole's card has all nine" {
  set_time_limit(3m)
  plays = finished_holes(6)
  tab = open_paused(6, plays[5])
  tab.click("Scorecard")
  for index, play in plays {
    expect expect_arcs(tab, ".tile:nth-child({index + 1}) canvas", play).size >= 8
  }

  tab.click(css(".tile", showing: "Hole 6"))
  expect Set.of(expect_arcs(tab, "dialog canvas", plays[5]).map(mark => mark.stroke)).size == 9
}

test "strokes that were taken at one spot each get a number of their own, in their ink" {
  set_time_limit(120s)
  play = played(1, [0, 0, 0], 0)
  tab = open_paused(1, play)
  tab.click("Scorecard")
  tab.click(css(".tile", showing: "Hole 1"))
  wait(500ms)

  // The numbers are stacked above the tee. This goes up through their discs, beside the digits.
  canvas = Canvas(tab, "dialog canvas", play)
  colors = List.filled_by(
    80,
    up => hex(canvas.color_at(play.ball.position + at(6.0, -F64(up)) / canvas.camera.scale)),
  )
  for disc in ["#c7372f", "#1d62b8", "#b25e00"] { expect colors.count(it => it == disc) >= 14 }
}

test "a chart keeps its shape when a phone is turned on its side" {
  set_time_limit(120s)
  play = played(1, [62, 347], 700)
  tab = open_paused(1, play, screen: :phone)
  tab.click("Scorecard")
  tab.click(css(".tile", showing: "Hole 1"))
  tab.resize(800, 390, pixel_ratio: 3.0)
  expect expect_arcs(tab, "dialog canvas", play).size >= 8
}

test "a hole's card has the rival's arcs under the player's, for as long as there's a rival" {
  set_time_limit(3m)
  (own, friend) = (played(1, [130], 450), finished_holes(1)[0])
  tab = open_challenge(round_a, plays: [own])
  for label in ["Play on", "Course 1"] { tab.click(label) }
  tab.type("Course number", "1")
  tab.click("Play it")
  tab.back()
  wait_for_check()
  tab.resize(1280, 800, pixel_ratio: 3.0)
  for target in ["Play on", "Scorecard", css(".tile:enabled")] { tab.click(target) }
  expect tab.texts(css("hgroup p")) == ["Hole 1 · Par 3 · 1 stroke · Friend 3"]
  expect expect_arcs(tab, "dialog canvas", own).size >= 8

  canvas = Canvas(tab, "dialog canvas", own)
  (camera, number) = (canvas.camera, place_numbers(canvas.camera, own)[0])
  faint = marks(camera, friend)
    .filter(mark => is_clear(camera, mark.point, own.arcs[0].pieces[0], 4.0))
    .filter(mark => camera.place(mark.point).distance_to(number) > 12.0)
  expect Set.of(faint.map(mark => mark.stroke)).size == 3
  for mark in faint { expect hex(canvas.color_at(mark.point)) == "#cbc3df" }

  tab.forward()
  wait(500ms)
  expect tab.is_visible(role(:img, "A chart of 1 arc"))
  for mark in faint { expect hex(canvas.color_at(mark.point)) != "#cbc3df" }
}

type Volley { wait: u8, presses: Int where 1 <= it <= 6 }

test "however a hole is played, its numbers are on the chart, and the first 30 are apart" (
  volleys: List<Volley>,
) {
  set_time_limit(120s)
  var play = Play(two_rocks())
  for volley in volleys {
    play.wait(volley.wait)
    for _ in 0..volley.presses { play.press() }
  }

  // These are the smallest tile, a phone's card and a panel of the saved picture.
  for size in [at(240.0, 133.0), at(292.0, 195.0), at(560.0, 300.0)] {
    camera = Camera(play.hole, size)
    (radius, places) = (number_radius(camera), place_numbers(camera, play))
    expect places.size == play.strokes()
    for index, place in places {
      expect radius <= place.x <= size.x - radius and radius <= place.y <= size.y - radius
      if index < 30 {
        expect places[..index].all(other => other.distance_to(place) >= 2.0 * radius)
      }
    }
  }
}
