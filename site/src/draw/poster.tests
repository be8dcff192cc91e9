import test_tabs { TestColor, becomes_true }
import ../looking { hex, ink_in, marks }
import ../player { open_saved, played_by_caddie }
import ../rules/play { Play }
import ../rules/samples { at }
import ./camera { Camera }
import ./png { Picture }

fn saved_picture(plays: [Play]) -> Picture {
  tab = open_saved(plays)
  tab.click("Scorecard")
  tab.click("Save as a picture")
  expect becomes_true(10s, () => tab.downloads().size == 1)
  png.decode(tab.downloads()[0].body)
}

// The picture has two pixels for each of the poster's.
fn pixel(length: F64) -> Int {
  (2.0 * length).floor().to_int() else panic("it's off the picture")
}

fn color_at(picture: Picture, point: Vector) -> TestColor {
  picture.color_at(pixel(point.x), pixel(point.y))
}

// The top left corner of each hole's chart, which is 560 by 300.
const corners = [
  at(40.0, 200.0), at(600.0, 200.0), at(40.0, 540.0), at(600.0, 540.0), at(40.0, 880.0),
  at(600.0, 880.0),
]

test "the saved picture has each hole in its place, with the arc of every stroke" with test_tabs {
  set_time_limit(3m)
  plays = played_by_caddie(6)
  picture = saved_picture(plays)
  expect (picture.width, picture.height) == (2400, 2440)
  expect hex(picture.color_at(0, 0)) == "#f7f1e1" and hex(picture.color_at(2399, 2439)) == "#f7f1e1"
  for index, play in plays {
    (camera, corner) = (Camera(play.hole, at(560.0, 300.0)), corners[index])
    expect hex(color_at(picture, corner + camera.place(play.hole.rocks[0].center))) == "#8d9189"
    expect hex(color_at(picture, corner + camera.place(play.hole.green().center))) == "#6cb46a"

    expected = marks(camera, play)
    expect Set.of(expected.map(mark => mark.stroke)).size == play.strokes()
    for mark in expected {
      expect ink_in(color_at(picture, corner + camera.place(mark.point))) == mark.ink
    }
  }
}
