// Follows README.md's two examples, with the addresses and the words that it gives.
import test_tabs { becomes_true, css, role }
import ./opening { open_page, wait_for_check }
import ./player { follow_caddie, reading }

with test_tabs

const readme: Str = embed "../../README.md"

// The addresses that stand on lines of their own, less the site.
fn addresses() -> List<Text> {
  readme.lines().filter_map(line => line.strip_prefix("    http://127.0.0.1:8080"))
}

test "the README's hole ends as it says, in a browser with nothing saved" {
  set_time_limit(120s)
  tab = open_page(addresses()[0])
  expect tab.name_of(css(".stage")) == "The hole, from Didymos to Icarus"
  for rock in ["Didymos", "Didymos", "Icarus"] {
    follow_caddie(tab)
    expect reading(tab, "Pulled by") == rock
  }

  expect becomes_true(15s, () => tab.is_visible(role(:dialog)))
  [facts, score] = tab.texts(css("dialog hgroup > *")) else panic("the card has no heading")
  expect (facts, score) == ("Hole 1 · Par 3 · 3 strokes", "Par") and tab.is_visible("Next hole")
  expect readme.contains("The card says \"{facts}\" and \"{score}\".")
}

test "the README's challenge opens with the score that it gives" {
  set_time_limit(5m)
  tab = open_page(addresses()[1])
  wait_for_check()
  title = "The score to beat is 34"
  expect tab.is_visible(title) and readme.contains("the page says \"{title}\".")
}
