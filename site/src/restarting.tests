import test_tabs { BrowserTab, css, wait }
import ./looking { played }
import ./player { open_saved, played_by_caddie, saved_text }

with test_tabs

test "a stray R and Space erase nothing from a finished round" {
  set_time_limit(3m)
  tab = open_saved(played_by_caddie(6))
  wait(2s)
  tab.click("Close")
  tab.press("r")
  tab.press("space")
  expect tab.texts(css(".score dd")) == ["6/6", "9", "9", "−2"]
  tab.reload()
  expect tab.texts(css(".score dd")) == ["6/6", "9", "9", "−2"]
}

type Way = by_key | by_button | by_card | by_starting_over

fn ask(tab: BrowserTab, way: Way) {
  match way {
    :by_key => tab.press("r")
    :by_button => tab.click("Restart the hole")
    :by_card => {
      tab.click("See the card")
      tab.click(css("dialog > footer button:not(.primary)"))
    }
    :by_starting_over => for label in ["Course 1", "Start this one over"] { tab.click(label) }
  }
}

fn yes(way: Way) -> Text {
  if way == :by_starting_over { "Erase it" } else { "Restart it" }
}

test "however a restart is asked for, nothing goes until the yes, which is good for one restart" {
  set_time_limit(120s)
  way = each(Way.all)
  plays = played_by_caddie(1)
  tab = open_saved(plays)
  ask(tab, way)
  expect tab.stored(:local, "rounds") == saved_text(plays) and tab.is_focused("Cancel")
  tab.click(yes(way))
  expect tab.stored(:local, "rounds") == saved_text([played(1, [], 0)])
  expect tab.count(css("dialog")) == 0
  for key in ["space", "r"] { tab.press(key) }
  expect tab.stored(:local, "rounds") == saved_text([played(1, [0], 0)])
}

test "however a restart is asked for, a yes erases nothing once another tab has changed the round" {
  set_time_limit(120s)
  (way, is_heard) = (each(Way.all.reversed()), each(true, false))
  plays = played_by_caddie(1)
  tab = open_saved(plays)
  ask(tab, way)
  newer = saved_text(plays + [played(2, [5], 5)])
  tab.store(:local, "rounds", newer, is_heard: is_heard)
  expect tab.is_visible(yes(way)) == not is_heard
  if not is_heard { tab.click(yes(way)) }
  expect tab.stored(:local, "rounds") == newer
  expect tab.texts(css(".score dd")) == ["2/6", "5", "1", "E"]
}
