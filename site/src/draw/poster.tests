import test_tabs { BrowserTab, TestColor, becomes_true }
import ../looking { hex, ink_in, marks }
import ../opening { open_challenge, open_course, with_saved }
import ../rules/play { Play }
import ../rules/replay
import ../rules/rival
import ../rules/samples { a_with, at, finished_holes, played, played_as, round_a }
import ./camera { Camera }
import ./png { Picture }

fn saved_picture(plays: [Play]) -> Picture { picture_from(with_saved(open_course(), plays)) }

fn picture_from(tab: BrowserTab) -> Picture {
  tab.click("Scorecard")
  tab.click("Save as a picture")
  expect becomes_true(10s, () => tab.downloads().size == 1)
  png.decode(tab.downloads()[0].body)
}

// The picture has two pixels for each of the poster's.
fn pixel(length: F64) -> Int {
  (2.0 * length).floor().to_int() else panic("it's off the picture")
}

fn color_at(picture: Picture, point: Vector) -> TestColor {
  picture.color_at(pixel(point.x), pixel(point.y))
}

// The top left corner of each hole's chart, which is 560 by 300.
const corners = [
  at(40.0, 200.0), at(600.0, 200.0), at(40.0, 540.0), at(600.0, 540.0), at(40.0, 880.0),
  at(600.0, 880.0),
]

test "the saved picture has each hole in its place, with the arc of every stroke" with test_tabs {
  set_time_limit(3m)
  plays = finished_holes(6)
  picture = saved_picture(plays)
  expect (picture.width, picture.height) == (2400, 2440)
  expect hex(picture.color_at(0, 0)) == "#f7f1e1" and hex(picture.color_at(2399, 2439)) == "#f7f1e1"
  for index, play in plays {
    (camera, corner) = (Camera(play.hole, at(560.0, 300.0)), corners[index])
    expect hex(color_at(picture, corner + camera.place(play.hole.rocks[0].center))) == "#8d9189"
    expect hex(color_at(picture, corner + camera.place(play.hole.green().center))) == "#6cb46a"

    expected = marks(camera, play)
    expect Set.of(expected.map(mark => mark.stroke)).size == play.strokes()
    for mark in expected {
      expect ink_in(color_at(picture, corner + camera.place(mark.point))) == mark.ink
    }
  }
}

// Each x at which this color is found, on a line as wide as a panel that has this point as its
// middle.
fn places_of(picture: Picture, color: Str, middle: Vector) -> List<F64> {
  List
    .filled_by(1120, half => middle.x - 280.0 + F64(half) / 2.0)
    .filter(x => hex(color_at(picture, at(x, middle.y))) == color)
}

// A test can't read letters, so it reads the words before they're drawn, and then measures them.
fn expect_words(picture: Picture, words: [Label]) {
  for label in words {
    places = places_of(picture, label.color, label.at)
    expect places.size > label.text.size
    (left, right) = (places[0], places[places.size - 1])
    expect ((left + right) / 2.0 - label.at.x).abs() < 0.5 * label.size

    // In any sans-serif font, the average letter is about half as wide as the type's size.
    expect 0.4 < (right - left) / label.size / F64(label.text.char_count()) < 0.7
  }
}

test "a picture from mid-round has the score so far, and no chart of a later hole" with test_tabs {
  set_time_limit(3m)
  plays = finished_holes(3) + [played(4, [60], 60)]
  words = labels(replay.resume(1, plays.map(replay.of_play)), none)
  expect words.map(label => label.text) == [
    "Golf Among the Asteroids", "1 under par after 3 holes", "Course 1 · 13 strokes",
    "Hole 1 · Par 3 · 3 strokes", "Hole 2 · Par 5 · 5 strokes", "Hole 3 · Par 5 · 4 strokes",
    "Hole 4 · Par 7 · 1 stroke", "Hole 5 · Not played", "Hole 6 · Not played",
  ]

  picture = saved_picture(plays)
  expect_words(picture, words)
  for index, corner in corners {
    expect words[3 + index].at == corner + at(280.0, -14.0)
    is_blank = places_of(picture, "#f7f1e1", corner + at(280.0, 150.0)).size == 1120
    expect is_blank == (index >= 4)
  }
}

test "with a rival, the picture has both scores for every hole, and who won" with test_tabs {
  set_time_limit(3m)
  plays = played_as(a_with("54.388"))
  friend = rival.of_text(1, round_a).map(it => Opponent { name: "Friend", rival: it })
  words = labels(replay.resume(1, plays.map(replay.of_play)), friend)
  expect words[1..].map(label => label.text) == [
    "3 under par · Won by 1", "Course 1 · 33 strokes · Friend 34",
    "Hole 1 · Par 3 · 2 strokes · Friend 3", "Hole 2 · Par 5 · 5 strokes · Friend 5",
    "Hole 3 · Par 5 · 4 strokes · Friend 4", "Hole 4 · Par 7 · 6 strokes · Friend 6",
    "Hole 5 · Par 7 · 7 strokes · Friend 7", "Hole 6 · Par 9 · 9 strokes · Friend 9",
  ]

  expect_words(picture_from(with_saved(open_challenge(round_a), plays)), words)

  unplayed = labels(Round(1), friend).map(label => label.text)
  expect unplayed[1] == "Your card" and unplayed[8] == "Hole 6 · Not played · Friend 9"
}

test "six quick strokes all have their numbers on their own hole's chart" with test_tabs {
  set_time_limit(3m)
  picture = saved_picture([played(1, [100, 100, 100, 100, 100, 100], 100)])
  var pixels = Map<TestColor, Int>()
  for x in 0..560 {
    for y in 0..300 {
      pixels.get_or_insert(color_at(picture, corners[0] + at(F64(x), F64(y))), 0) += 1
    }
  }

  // A number's disc covers 314 pixels, less its digit and its blurred edge.
  for stroke in 1..=6 {
    expect pixels.any((color, count) => count > 200 and hex(color) == chart.ink_of(stroke))
  }
}
