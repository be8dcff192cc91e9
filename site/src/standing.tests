import test_tabs { becomes_true, role }
import ./opening { open_challenge, open_saved, wait_for_check }
import ./player { reading, standing, start_over }
import ./rules/samples { played, played_as, round_a }

with test_tabs

test "the friend is the rival for as long as the challenge is in the address" {
  set_time_limit(5m)
  tab = open_challenge(round_a)
  tab.click("Play on")
  expect standing(tab) == "Friend 3, You're Level"
  tab.click("Course 1")
  tab.type("Course number", "1")
  tab.click("Play it")
  expect standing(tab) == ""
  tab.back()
  wait_for_check()
  expect standing(tab) == "Friend 3, You're Level"
}

test "hiding the ghost leaves the rival's score, and lasts only until a reload" {
  set_time_limit(5m)
  tab = open_challenge(round_a)
  tab.click("Close")
  tab.press("g")
  expect tab.attribute("Ghost", "aria-pressed") == "false"
  expect standing(tab) == "Friend 3, You're Level"
  tab.reload()
  wait_for_check()
  expect tab.is_visible("The score to beat is 34")
  tab.click("Close")
  expect tab.attribute("Ghost", "aria-pressed") == "true"
}

test "the lead counts a hole from when its ball drops until it's restarted" {
  set_time_limit(5m)
  second = played(2, [68, 349, 903, 1199, 1713], 1966)
  tab = open_challenge(round_a, plays: played_as("54.388") + [second])
  for key in ["enter", "space", "space", "space"] { tab.press(key) }
  expect reading(tab, "Strokes") == "8" and standing(tab) == "Friend 5, You're 1 ahead"
  expect becomes_true(1s, () => standing(tab) == "Friend 5, You're 2 behind")
  tab.reload()
  wait_for_check()
  tab.click("Play on")
  expect standing(tab) == "Friend 5, You're 2 behind"
  tab.click("See the card")
  expect tab.is_visible(role(:img, "A chart of 8 arcs, over the rival's 5"))
  for key in ["escape", "r"] { tab.press(key) }
  tab.click("Restart it")
  expect standing(tab) == "Friend 5, You're 1 ahead"
}

test "a page that opens on a finished round takes it as the best, and has it after a reload" {
  set_time_limit(5m)
  tab = open_saved(played_as(round_a))
  expect standing(tab) == "" and tab.stored(:local, "best/1") == round_a
  start_over(tab)
  tab.reload()
  expect standing(tab) == "Your best 3, You're Level"
}
