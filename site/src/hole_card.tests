import test_tabs { becomes_true, css, role, wait }
import ./player { follow_caddie, hole_out, open_course, reading }

with test_tabs

test "the card comes up once the ball drops, and tells of every stroke" {
  set_time_limit(120s)
  tab = open_course()
  var speeds = List<Text>()
  for _ in 0..3 {
    follow_caddie(tab)
    speeds.push(reading(tab, "Speed"))
  }

  expect becomes_true(15s, () => tab.is_visible(role(:dialog)))
  wait(500ms)
  expect tab.texts(css("dialog hgroup > *")) == ["Hole 1 · Par 3 · 3 strokes", "Par"]
  expect tab.is_visible(role(:img, "A chart of 3 arcs"))
  rows = tab.texts(css("tbody tr"))
  expect rows.size == 3
  expect rows[0] == "1 Set up an orbit 26–61 m over Didymos 108 m/s"
  expect rows[1] == "2 From Didymos, over to Icarus, landed {speeds[1]}"
  expect rows[2] == "3 From Icarus, into dust, landed, into the cup 108 m/s"

  // A card that's put away stays away until it's asked for.
  tab.press("escape")
  wait(3s)
  expect not tab.is_visible(role(:dialog))
  tab.click("See the card")
  tab.click("Replay the hole")
  expect reading(tab, "Hole") == "1/6" and reading(tab, "Strokes") == "0"
}

test "no card comes up if the hole is restarted as the ball drops" {
  set_time_limit(120s)
  tab = open_course()
  hole_out(tab)
  tab.press("r")
  wait(3s)
  expect not tab.is_visible(role(:dialog))
}
