import test_tabs { BrowserTab, css, wait }
import ./draw/chart
import ./looking { Canvas }
import ./opening { open_challenge, open_saved }
import ./player { reading }
import ./rules/play { Play }
import ./rules/samples { played, round_a }
import ./rules/vector { Vector }

with test_tabs

// The friend's first hole, played by hand up to this tick.
fn friend_at(tick: Int) -> Play {
  played(1, [62, 347, 820].filter(press => press <= tick), tick)
}

// Opens round A's challenge, paused, with the player's own first hole at this point.
fn open_at(play: Play) -> BrowserTab {
  tab = open_challenge(round_a, plays: [play])
  for key in ["enter", "p"] { tab.press(key) }
  wait(200ms)
  tab
}

// Only the rival is drawn in violet.
fn is_violet(canvas: Canvas, point: Vector) -> Bool {
  color = canvas.color_at(point)
  color.a > 100 and color.b > color.r > color.g
}

// Whether the ghost is where the friend's ball was at this tick, and how many marks there are.
fn seen(tab: BrowserTab, tick: Int) -> (Bool, Int) {
  canvas = Canvas(tab, ".action", friend_at(0))
  camera = canvas.camera

  // These points are on the marks' discs, beside their digits.
  marks = chart.place_numbers(camera, friend_at(1064))
    .map(place => (place + Vector { x: -4.5 } - camera.origin) / camera.scale)
  (is_violet(canvas, friend_at(tick).ball.position), marks.count(mark => is_violet(canvas, mark)))
}

test "the ghost is where the friend's ball was by the player's clock, until it drops" {
  set_time_limit(5m)
  (tick, rock, expected) = each(
    (346, "Didymos", (true, 1)),
    (400, "Didymos", (true, 2)),
    (800, "Icarus", (true, 2)),
    (1063, "Icarus", (true, 3)),
    (1064, "Icarus", (false, 3)),
  )
  friend = friend_at(tick)
  expect friend.hole.rocks[friend.ball.rock].name == rock
  tab = open_at(played(1, [], tick))
  expect seen(tab, tick) == expected
}

test "the ghost pauses, slows, reloads and restarts with the player's ball" {
  set_time_limit(5m)
  tab = open_at(played(1, [], 400))
  wait(1s)
  expect seen(tab, 400) == (true, 2)

  // In slow motion, this is 30 ticks.
  tab.press("s")
  wait(2s)
  for key in ["p", "space"] { tab.press(key) }
  wait(200ms)
  expect seen(tab, 430) == (true, 2) and seen(tab, 400) == (false, 2)
  tab.reload()
  wait(200ms)
  expect seen(tab, 430) == (true, 2)

  for key in ["enter", "p", "r"] { tab.press(key) }
  tab.click("Restart it")
  wait(200ms)
  expect seen(tab, 430) == (false, 0)

  // On the tee it's under the player's ball, so it's looked for once its stroke has parted them.
  tab.press("p")
  wait(3s)
  expect seen(tab, 180) == (true, 1)
}

test "G or the button hides the ghost and its marks, and it goes on unseen" {
  set_time_limit(5m)
  tab = open_at(played(1, [], 400))
  tab.press("g")
  wait(200ms)
  expect seen(tab, 400) == (false, 0) and tab.attribute("Ghost", "aria-pressed") == "false"

  // These make 400 ticks, near enough.
  tab.press("f")
  wait(2200ms)
  tab.press("s")
  wait(300ms)
  tab.press("p")
  tab.click("Ghost")
  wait(200ms)
  expect seen(tab, 800) == (true, 2) and reading(tab, "Strokes") == "0"
}

test "the ghost stops with the player's clock, once their ball is in the cup" {
  set_time_limit(5m)
  holed = played(1, [54, 388], 2000)
  tab = open_challenge(round_a, plays: [holed])
  tab.press("enter")
  wait(1s)
  expect holed.ticks < 820 and seen(tab, holed.ticks) == (true, 2)
}

// The readings under the hole, each second as a ghost is hit and drops, and what's then saved.
fn readings(tab: BrowserTab) -> List<Text> {
  var all = List<Text>()
  for _ in 0..7 {
    wait(1s)
    expect tab.count(css("dialog")) == 0
    all.extend(tab.texts(css("footer dd, .score dd")))
  }

  tab.press("space")
  all + [tab.stored(:local, "round/1") else panic("nothing is saved")]
}

test "a ghost that's hit and drops opens no card, and changes nothing of the player's" {
  set_time_limit(5m)
  plays = [played(1, [100], 790)]
  tab = open_challenge(round_a, plays: plays)
  tab.press("enter")
  with_rival = readings(tab)
  tab.close()
  expect readings(open_saved(plays)) == with_rival
}
