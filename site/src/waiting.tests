import test_tabs { BrowserTab, css, wait }
import ./opening { open_course, open_saved, saved_text }
import ./player { reading, tap }
import ./rules/samples { finished_holes, played }

with test_tabs

// Few frames make a long wait cheap. They also slow the game, so only real time gives these
// answers.
fn slowed(tab: BrowserTab) -> BrowserTab {
  tab.set_frame_rate(1)
  tab
}

fn is_waiting(tab: BrowserTab) -> Bool { tab.is_visible("The game is waiting") }

fn expect_to_wait_after(tab: BrowserTab, time: Duration) {
  wait(time - 10s)
  expect tab.count(css("dialog")) == 0
  wait(20s)
  expect is_waiting(tab)
}

test "a game that's left for five minutes waits, and then goes on as it was" {
  set_time_limit(5m)
  tab = slowed(open_course())
  tap(tab)
  tab.press("f")
  expect_to_wait_after(tab, 5m)
  speed = reading(tab, "Speed")
  for _ in 0..3 {
    wait(5s)
    expect reading(tab, "Speed") == speed
  }

  tab.double_click("Play on")
  expect reading(tab, "Strokes") == "1" and reading(tab, "Speed") == speed
  expect tab.attribute("Fast forward", "aria-pressed") == "true"
  wait(5s)
  expect reading(tab, "Speed") != speed
  expect_to_wait_after(tab, 5m - 5s)
  tab.reload()
  expect reading(tab, "Strokes") == "1"
}

test "a click, a touch or a key starts the five minutes again, even in a sheet" {
  set_time_limit(5m)
  tab = slowed(open_course())
  wait(1m)
  match each("click", "touch", "key", "sheet") {
    "click" => tab.click(css("h1"))
    "touch" => tab.tap(css("h1"))
    "key" => tab.press("x")
    else => for key in ["?", "escape"] { tab.press(key) }
  }

  expect_to_wait_after(tab, 5m)
  tab.press("space")
  expect not is_waiting(tab) and reading(tab, "Strokes") == "0"
}

test "neither a key that's stuck down nor a nudged mouse keeps the game going" {
  set_time_limit(5m)
  tab = slowed(open_course())
  tab.key_down("x")
  wait(1m)
  tab.key_repeat("x")
  tab.hover(css(".stage"))
  expect_to_wait_after(tab, 4m)
}

test "the time that a tab is hidden doesn't count, and the time before it still does" {
  set_time_limit(5m)
  tab = slowed(open_course())
  wait(2m)
  tab.hide()
  wait(72h)
  tab.show()
  expect_to_wait_after(tab, 3m)
}

test "a game that's paused, covered or holed doesn't start to wait" {
  set_time_limit(5m)
  (key, dialogs) = each(("p", 0), ("?", 1), ("r", 1), ("escape", 0))
  tab = slowed(open_saved(if key == "escape" { finished_holes(1) } else { [played(1, [0], 0)] }))
  wait(2s)
  tab.press(key)
  wait(10m)
  expect not is_waiting(tab) and tab.count(css("dialog")) == dialogs
}

test "a waiting tab follows another's stroke, and then waits again" {
  set_time_limit(5m)
  tab = slowed(open_course())
  expect_to_wait_after(tab, 5m)
  tab.store(:local, "round/1", saved_text([played(1, [0], 0)]))
  expect reading(tab, "Strokes") == "1"
  expect_to_wait_after(tab, 5m)
}
