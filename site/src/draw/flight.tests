import test_tabs { TestColor, wait }
import ../looking { Canvas, hex, is_clear, left_alone, open_paused }
import ../opening { Screen }
import ../player { reading, tap }
import ../rules/ball { Motion }
import ../rules/play { Play }
import ../rules/samples { played }

with test_tabs

// Expects every dot of the ball's path, but for any under the ball or the mark at the end.
fn expect_dots(canvas: Canvas, play: Play, ticks_apart: Int) {
  path = left_alone(play)
  ends = [play.ball.position, path[path.size - 1].position]
  var count = 0
  for ahead, ball in path {
    if (play.ticks + ahead) % ticks_apart != 0 { continue }
    if not is_clear(canvas.camera, ball.position, ends, 25.0) { continue }
    expect hex(canvas.color_at(ball.position)) == if ball.is_dusty { "#6b3410" } else { "#ffffff" }
    count += 1
  }

  expect count > path.size / ticks_apart / 2
}

test "the dots go on beyond a gate, and are brown in dust, at any size" {
  set_time_limit(120s)
  (screen, ticks_apart) = each((Screen.laptop, 6), (Screen.phone, 10))
  play = played(3, [141, 437, 1033, 1401], 1403)
  expect play.ball.rock == 1 and left_alone(play).count(it => it.rock == 2 and it.is_dusty) > 30
  expect_dots(Canvas(open_paused(3, play, screen: screen), ".action", play), play, ticks_apart)
}

test "the dots of a long tour go on for 30 seconds" {
  set_time_limit(120s)
  play = played(1, [90, 90], 90)
  expect left_alone(play).size == 1 + 1800
  expect_dots(Canvas(open_paused(1, play), ".action", play), play, 6)
}

test "a ball that's heading out has separate dots as far as the rim, and a red cross there" {
  set_time_limit(120s)
  play = played(1, [0, 0, 0], 0)
  (canvas, path) = (Canvas(open_paused(1, play), ".action", play), left_alone(play))
  expect_dots(canvas, play, 6)
  for between in 21..path.size - 12 by 6 { expect canvas.color_at(path[between].position).a < 255 }
  expect hex(canvas.color_at(path[path.size - 1].position)) == "#ff8073"
}

type Tint = clear | red | green | blue

// The thin line is partly transparent, so its exact color depends on what's under it.
fn tint(color: TestColor) -> Tint {
  if color.a < 150 { return :clear }
  if color.r > max(color.g, color.b) + 30 { return :red }
  if color.g > max(color.r, color.b) + 30 { return :green }
  if color.b > max(color.r, color.g) + 30 { :blue } else { :clear }
}

test "the thin line is where a tap sends the ball, in a color that says how it ends" {
  set_time_limit(120s)
  (play, expected) = each(
    (played(2, [], 30), Tint.blue),
    (played(2, [68], 349), Tint.green),
    (played(2, [0, 0], 0), Tint.red),
  )
  canvas = Canvas(open_paused(2, play), ".action", play)
  dotted = left_alone(play).map(ball => ball.position)
  var tapped = copy play
  tapped.press()
  line = left_alone(tapped)
    .map(ball => ball.position)
    .filter(point => is_clear(canvas.camera, point, dotted, 4.0))
  expect line.size > 60
  for tick in 0..line.size by 5 { expect tint(canvas.color_at(line[tick])) == expected }
}

test "a rolling or rising ball lights only the zone of the rock that carries it" {
  set_time_limit(120s)
  var play = played(1, [62, 347], 347)
  motion = each(Motion.rolling, Motion.rising(24))
  while play.ball.motion != motion { play.advance() }
  tab = open_paused(1, play)
  canvas = Canvas(tab, ".action", play)
  expect hex(canvas.color_at(play.ball.position)) == "#ffffff"
  expect reading(tab, "Pulled by") == "Icarus"
  for index, rock in play.hole.rocks {
    expect (canvas.color_at(rock.center - Vector { y: 0.9 * rock.reach }).a > 0) == (index == 1)
  }

  // A tap there is a stroke like any other.
  tap(tab)
  expect reading(tab, "Strokes") == "3"
  expect reading(tab, "Speed") == "{(play.ball.speed() + 12.0).to_fixed(0)} m/s"
}

test "between two ticks, the ball is drawn between those two points of its path" {
  set_time_limit(120s)
  play = played(1, [0, 0], 0)
  tab = open_paused(1, play)

  // In slow motion, this is 16.5 ticks.
  tab.press("s")
  wait(1100ms)
  tab.press("p")
  wait(200ms)

  // The ball is drawn with a radius of 4 meters, and goes nearly a meter in half a tick.
  (canvas, path) = (Canvas(tab, ".action", play), left_alone(play))
  center = (path[16].position + path[17].position) / 2.0
  for angle in 0..7 {
    expect canvas.color_at(center + Vector.polar(3.6, F64(angle))).a == 255
  }
}
