// Draws the ball, the rock that's pulling it, and the paths ahead of it.
import browser
import ../rules/boundary
import ../rules/caddie
import ../rules/forecast { Forecast }
import ../rules/hole { Hole }
import ../rules/vector { Vector }
import ./camera { Camera }
import ./shapes { Pen }

const danger = "#ff8073"

// Lights up the zone that the ball is in, and joins the ball to that zone's rock.
pub fn draw_pull(pen: Pen, camera: Camera, hole: Hole, ball: Vector) {
  index = hole.owner(ball) else return
  outline = camera.place_all(boundary.outline(hole, index))
  pen.save()
  shapes.polygon(pen, outline, "#7dffc40f")
  pen.clip()
  shapes.border(pen, outline, "#8ff0c81c", width: 12.0)
  pen.restore()
  shapes.border(pen, outline, "#8ff0c8", width: 1.5)

  rock = hole.rocks[index]
  ground = rock.center + (ball - rock.center).with_length(rock.radius)
  shapes.line(pen, camera.place_all([ground, ball]), "#8ff0c840")
}

// The dots are at fixed times since the hole began, so they stay still as the ball runs over them,
// and they crowd together where it will be slow.
pub fn draw_preview(pen: Pen, camera: Camera, preview: Forecast, now: Int) {
  ticks_apart = if camera.scale < 0.9 { 10 } else { 6 }
  radius = (1.3 * camera.scale).clamp(1.2, 2.2)
  for ahead, ball in preview.path {
    if (now + ahead) % ticks_apart != 0 { continue }
    color = if ball.is_dusty { "#6b3410" } else { "#ffffff" }
    shapes.disc(pen, camera.place(ball.position), radius, color)
  }

  draw_ending(pen, camera, preview, if preview.ending == :lost { danger } else { "#ffffff" })
}

// The path that a press would give is a thin, unbroken line, so it can't be taken for the preview.
pub fn draw_aim(pen: Pen, camera: Camera, aim: Forecast) {
  is_good = caddie.is_progress(aim.path[0], aim.ending)
  color = if is_good { "#b8ff5c" } else if aim.ending == :lost { "#ff8073a0" } else { "#7cc8ffa0" }
  width = if is_good { 2.25 } else { 1.25 }
  shapes.line(pen, aim.path.map(ball => camera.place(ball.position)), color, width: width)
  draw_ending(pen, camera, aim, color)
}

fn draw_ending(pen: Pen, camera: Camera, forecast: Forecast, color: Str) {
  end = camera.place(forecast.last().position)
  match forecast.ending {
    :lost => for arm in [Vector { x: 5.0, y: 5.0 }, Vector { x: 5.0, y: -5.0 }] {
      shapes.line(pen, [end - arm, end + arm], color, width: 2.5)
    }
    :landing(_) => shapes.ring(pen, end, 4.0, color, width: 2.0)
    :holed => shapes.ring(pen, end, 6.0 + 6.0 * camera.scale, color, width: 2.0)
    :orbiting(_) | :wandering => {}
  }
}

pub fn draw_ball(pen: Pen, camera: Camera, ball: Vector) {
  (center, radius) = (camera.place(ball), (4.0 * camera.scale).clamp(4.0, 7.0))
  shapes.glow(pen, center, 3.5 * radius, "#ffffff60", "#ffffff00")
  shapes.disc(pen, center, radius, "#c3d0e0")
  shapes.disc(pen, center - Vector { x: 0.1, y: 0.14 } * radius, 0.82 * radius, "#ffffff")
}
