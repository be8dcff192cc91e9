import test_tabs { becomes_true, css, role, wait }
import ./draw/camera { Camera }
import ./opening { open_course, open_saved }
import ./player { follow_caddie, hole_out, reading }
import ./rules/forecast { Forecast }
import ./rules/samples { finished_holes }
import ./rules/vector { Vector }

with test_tabs

test "the card comes up once the ball drops, and tells of every stroke" {
  set_time_limit(120s)
  tab = open_course()
  var speeds = List<Text>()
  for _ in 0..3 {
    follow_caddie(tab)
    speeds.push(reading(tab, "Speed"))
  }

  expect becomes_true(15s, () => tab.is_visible(role(:dialog)))
  wait(500ms)
  expect tab.texts(css("dialog hgroup > *")) == ["Hole 1 · Par 3 · 3 strokes", "Par"]
  expect tab.is_visible(role(:img, "A chart of 3 arcs"))
  rows = tab.texts(css("tbody tr"))
  expect rows.size == 3
  expect rows[0] == "1 Set up an orbit 26–61 m over Didymos 108 m/s"
  expect rows[1] == "2 From Didymos, over to Icarus, landed {speeds[1]}"
  expect rows[2] == "3 From Icarus, into dust, landed, into the cup 108 m/s"

  // A card that's put away stays away until it's asked for.
  tab.press("escape")
  wait(3s)
  expect not tab.is_visible(role(:dialog))
  tab.click("See the card")
  expect tab.is_visible(role(:dialog))

  // The ball is still in the cup after a reload.
  tab.reload()
  expect tab.is_visible("In the cup!")
  tab.click("See the card")
  tab.click(css("dialog button", text: "Restart the hole"))
  tab.click("Restart it")
  expect reading(tab, "Hole") == "1/6" and reading(tab, "Strokes") == "0"
}

test "no card comes up if the hole is restarted as the ball drops" {
  set_time_limit(120s)
  tab = open_course()
  hole_out(tab)
  tab.press("r")
  wait(each(0s, 3s))
  tab.click("Restart it")
  wait(3s)
  expect not tab.is_visible(role(:dialog))
}

test "the chart has each arc where the ball went, in that stroke's ink" {
  play = finished_holes(1)[0]
  tab = open_saved([play])
  wait(2s)
  box = tab.bounding_box(css("dialog canvas"))
  camera = Camera(play.hole, Vector { x: box.width, y: box.height })
  for index, ink in ["c7372f", "1d62b8", "b25e00"] {
    at = camera.place(Forecast(play.hole, play.arcs[index].start).path[150].position)
    color = tab.color_at(css("dialog canvas"), at.x, at.y)
    expect color.r.hex(2) + color.g.hex(2) + color.b.hex(2) == ink
  }
}
