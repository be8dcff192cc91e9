import test_tabs { becomes_true, css, role, wait }
import ./opening { open_challenge, open_course, open_saved, with_saved }
import ./player { copied_by, reading, tap }
import ./rules/caddie
import ./rules/play { Play }
import ./rules/samples { a_with, a_with_late_presses, finished_holes, played_as, round_a }

with test_tabs

// The first hole in six: three strokes out of bounds, and then three on the caddie's advice.
fn triple_bogey() -> Play {
  var play = Play(course.lay_out(1, 1))
  for _ in 0..3 { play.press() }
  for _ in 0..3 {
    play.wait(1200)
    advice = caddie.advise(play.hole, play.ball) else panic("there's no advice")
    play.wait(advice.wait + advice.stretch.size / 2)
    play.press()
  }

  play.wait(1200)
  play
}

test "before the first stroke, the card has only the pars" {
  tab = open_course()
  tab.click("Scorecard")
  expect tab.texts(css("hgroup > *")) == ["Course 1 · 0 strokes", "Your card"]
  expect tab.texts(css(".tile:disabled"))
    == ["Hole 2 Par 5", "Hole 3 Par 5", "Hole 4 Par 7", "Hole 5 Par 7", "Hole 6 Par 9"]
  tab.click(css(".tile:enabled"))
  expect tab.is_visible("No strokes yet.") and not tab.is_visible("Next hole")
}

test "in mid-round, an earlier hole's card can be looked at without losing one's place" {
  set_time_limit(120s)
  tab = open_saved([triple_bogey()])
  tab.click("Scorecard")
  tab.click("Play on")
  wait(600ms)
  tap(tab)
  tab.click("Scorecard")
  expect tab.texts(css("hgroup > *")) == ["Course 1 · 7 strokes", "3 over par after 1 hole"]
  tab.click(css(".tile", showing: "Hole 1"))
  expect tab.texts(css("hgroup > *")) == ["Hole 1 · Par 3 · 6 strokes", "Triple bogey"]
  expect tab.texts(css("dialog > footer button")) == ["See the whole round"]
  tab.click("See the whole round")
  tab.click("Play on")
  expect tab.texts(css(".score dd")) == ["2/6", "5", "1", "+3"]
}

test "the last hole leads to the round's card, which adds up and can be saved" {
  set_time_limit(120s)
  var plays = finished_holes(6)
  plays[0] = triple_bogey()
  expect plays.map(play => play.strokes()) == [6, 5, 4, 6, 7, 9]
  tab = with_saved(open_course(), plays)
  wait(2s)
  expect not tab.is_visible("Next hole")
  tab.click("See the whole round")
  expect tab.texts(css(".tile .strokes")) == ["6", "5", "4", "6", "7", "9"]
  expect tab.texts(css(".tile .over")) == ["6"] and tab.texts(css(".tile .under")) == ["4", "6"]
  expect tab.texts(css("hgroup > *")) == ["Course 1 · 37 strokes", "1 over par"]

  tab.click("Save as a picture")
  expect becomes_true(10s, () => tab.downloads().size == 1)
  file = tab.downloads()[0]
  expect file.name == "golf-course-1.png" and file.body[1..4] == "PNG".bytes

  tab.click("New course")
  expect reading(tab, "Hole") == "1/6" and not tab.is_visible(role(:dialog))
}

test "a finished round's card copies a challenge, and Copy link still gives the course alone" {
  set_time_limit(120s)
  tab = with_saved(open_course(), finished_holes(6))
  tab.click("Scorecard")
  expect copied_by(tab, "Challenge a friend")
    == "/?course=1&beat=62.347.820_68.349.903.1199.1713_"
      + "141.437.1033.1401_60.371.881.1205.1734.2012_177.470.1001.1289.1848.2187.2762_"
      + "147.443.811.1180.1654.1953.2477.2783.3300"
  expect copied_by(tab, "Copy link") == "/?course=1" and tab.count(css(".reason")) == 0
}

test "a round that doesn't qualify offers no challenge, and says why once it's finished" {
  set_time_limit(3m)
  (text, strokes, reasons) = each(
    (a_with_late_presses(97), 131, "Hole 1 has too many strokes for a challenge. The most is 99."),
    (
      a_with("214787.215072.215795"),
      34,
      "Hole 1 took too long for a challenge. The most is an hour.",
    ),
    (a_with_late_presses(97).cut_last('_').0, 122, ""),
  )
  tab = with_saved(open_course(), played_as(text))
  tab.click("Scorecard")
  expect tab.texts(css("hgroup p")) == ["Course 1 · {strokes} strokes"]
  expect tab.texts(css(".reason")).join("") == reasons and not tab.is_visible("Challenge a friend")
}

test "with a rival, the card has both scores for every hole, and at the end says who won" {
  set_time_limit(3m)
  (text, first, title) = each(
    (a_with("54.388"), "2", "3 under par · Won by 1"),
    (a_with("54.388.631"), "3", "2 under par · Tied"),
    (a_with_late_presses(2), "5", "Even par · Lost by 2"),
    ("54.388", "2", "1 under par after 1 hole"),
  )
  tab = with_saved(open_challenge(round_a), played_as(text))
  tab.click("Scorecard")
  expect tab.texts(css("hgroup h2")) == [title] and tab.has_text(css("hgroup p"), " · Friend 34")
  expect tab.texts(css(".tile .strokes"))[0] == first
  expect tab.texts(css(".tile small")) == [
    "Par 3 · Friend 3", "Par 5 · Friend 5", "Par 5 · Friend 4", "Par 7 · Friend 6",
    "Par 7 · Friend 7", "Par 9 · Friend 9",
  ]
}
