import test_tabs
import ../looking { Canvas, hex, is_clear, open_paused }
import ../opening { Screen }
import ../rules/samples { played }

with test_tabs

// Walks out from a rock, two centimeters at a time, to the first point where it doesn't pull.
fn edge_of_zone(hole: Hole, index: Int, angle: F64) -> Vector {
  var point = hole.rocks[index].center
  while hole.owner(point) == index { point += Vector.polar(0.02, angle) }
  point
}

// Whether a gate's post or the wisps of a cloud may be drawn over this point.
fn is_covered(camera: Camera, hole: Hole, point: Vector) -> Bool {
  for index in 1..hole.rocks.size {
    (one, other) = boundary.gate(hole.rocks[index - 1], hole.rocks[index])
    if not is_clear(camera, point, [one, other], 14.0) { return true }
  }

  hole.clouds.any(cloud => cloud.center.distance_to(point) < 1.5 * cloud.radius)
}

test "there's a line wherever the pull changes, round every zone and across every gate" {
  set_time_limit(3m)
  play = played(6, [], 0)
  hole = play.hole
  tab = open_paused(6, play, screen: each(Screen.laptop, Screen.phone))
  (scenery, action) = (Canvas(tab, ".scenery", play), Canvas(tab, ".action", play))
  var gates = Set<Int>(), rims = Set<Int>()
  for index, rock in hole.rocks {
    for turn in 0..24 {
      edge = edge_of_zone(hole, index, tau * F64(turn) / 24.0)
      if is_covered(scenery.camera, hole, edge) { continue }
      inside = edge + (rock.center - edge).with_length(3.0 / scenery.camera.scale)
      expect hex(scenery.color_at(edge)) == "#3d8577" and scenery.color_at(inside).g < 100
      if index == 0 { expect hex(action.color_at(edge)) == "#8ff0c8" }
      if hole.owner(edge) is some(other) { gates.add(max(index, other)) } else { rims.add(index) }
    }
  }

  expect gates.size == 4 and rims.size == 5
}

test "every rock and every cloud is drawn where it is, and about as large" {
  set_time_limit(3m)
  play = played(6, [], 0)
  scenery = Canvas(open_paused(6, play), ".scenery", play)

  // These angles miss the rocks' names.
  for angle in [0.0, 0.6, 3.14, 3.9] {
    for rock in play.hole.rocks {
      expect scenery.color_at(rock.center + Vector.polar(0.9 * rock.radius, angle)).a == 255
      expect scenery.color_at(rock.center + Vector.polar(1.1 * rock.radius, angle)).a < 255
    }

    // The fairway has hardly any red in it, and dust has plenty.
    for cloud in play.hole.clouds {
      expect scenery.color_at(cloud.center + Vector.polar(0.7 * cloud.radius, angle)).r > 50
    }
  }
}

// Nothing else near a tee orbit has this much blue in it, apart from the flag's pole.
fn is_lettering(scenery: Canvas, point: Vector) -> Bool { scenery.color_at(point).b > 160 }

test "every rock has its name, and no tee orbit runs through it or grazes it" {
  set_time_limit(3m)
  (number, screen) = each((6, Screen.phone), (6, Screen.laptop), (1, Screen.laptop))
  play = played(number, [], 0)
  scenery = Canvas(open_paused(number, play, screen: screen), ".scenery", play)
  (hole, pixel) = (play.hole, 1.0 / scenery.camera.scale)
  for index, rock in hole.rocks {
    down = if scenery.camera.is_turned { Vector { x: -1.0 } } else { Vector { y: 1.0 } }
    is_flag_under = (hole.cup() - rock.center).dot(down) > 0.0
    is_over = if index == hole.green_index() { is_flag_under } else { screen == :phone }

    // On a phone, there's dust straight over the green.
    aside = if screen == :phone and index == hole.green_index() { tau / 12.0 } else { 0.0 }
    toward_name = down.angle() + (if is_over { tau / 2.0 } else { 0.0 }) + aside
    for step in -20..=20 {
      radius = rock.tee_radius() + [-3.0, 0.0, 3.0][step.floor_mod(3)] * pixel
      point = rock.center + Vector.polar(radius, toward_name + 0.03 * F64(step))
      expect not is_lettering(scenery, point)
    }

    // This zigzags out from the ground until it meets a letter.
    expect List
      .filled_by(240, step => F64(step))
      .any(
        step => is_lettering(
          scenery,
          rock.center
            + Vector.polar(rock.radius + (4.0 + step / 6.0) * pixel, toward_name)
            + down.turned() * (8.0 * step.sin() * pixel),
        )
      )
  }
}

test "on a phone, no letter is drawn on the dust that the last green is reached through" {
  set_time_limit(3m)
  play = played(6, [], 0)
  scenery = Canvas(open_paused(6, play, screen: :phone), ".scenery", play)
  bunker = play.hole.clouds[0]

  // Stepping by the golden angle covers it evenly. Dust has more red than blue, and letters and
  // their rims don't.
  for step in 0..150 {
    distance = 0.8 * bunker.radius * (F64(step) / 150.0).sqrt()
    color = scenery.color_at(bunker.center + Vector.polar(distance, 2.4 * F64(step)))
    expect color.r > color.b
  }
}
