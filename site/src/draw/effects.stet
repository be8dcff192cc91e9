// The ball's trail, and the bursts that mark what happens to it. None of this affects the game.
import browser
import ../rules/ball { Ball }
import ../rules/event { Event }
import ../rules/vector { Vector }
import ./camera { Camera }
import ./shapes { Pen }

const trail_ticks = 28

table Look | color: Str | sparks: Int | reach: F64 | seconds: F64 {
  stroke   | "#ffffff"  | 0           | 24.0       | 0.8
  gate     | "#8ff0c8"  | 0           | 28.0       | 0.6
  dust     | "#f5d49a"  | 16          | 20.0       | 0.8
  ground   | "#d8d2cb"  | 14          | 22.0       | 0.6
  rim      | "#ff8073"  | 12          | 30.0       | 1.4
  cup      | "#ffd76a"  | 70          | 110.0      | 1.4
}

data Burst { look: Look, at: Vector, caption: Text = "", age: F64 = 0.0 }

pub type Effects { trail: List<Vector> = [], bursts: List<Burst> = [] }

pub fn Effects.new() -> Effects { Effects {} }

pub fn Effects.mark_stroke(edit self, at: Vector, number: Int) {
  @bursts.push(Burst { look: :stroke, at, caption: "{number}" })
}

// Takes in one tick, given the ball as it was before it.
pub fn Effects.follow(edit self, ball: Ball, events: [Event]) {
  at = ball.position
  @trail.push(at)
  if @trail.size > trail_ticks { _ = @trail.remove(0) }
  if events.has(:lost) { @trail.clear() }
  for event in events {
    @bursts.push(match event {
      :handed(_) | :teed_up => Burst { look: :gate, at }
      :dusted => Burst { look: :dust, at }
      :landed(_) => Burst { look: :ground, at }
      :lost => Burst { look: :rim, at, caption: "Out!" }
      :holed => Burst { look: :cup, at }
    })
  }
}

// Bursts fade by the clock on the wall, whatever the game's pace.
pub fn Effects.fade(edit self, seconds: F64) {
  for edit burst in @bursts { burst.age += seconds }
  @bursts.retain(burst => burst.age < burst.look.seconds)
}

// With `is_calm`, which is for people who ask for less motion, nothing flies outward.
pub fn Effects.draw(self, pen: Pen, camera: Camera, is_calm: Bool) {
  points = camera.place_all(@trail)
  for i in 1..points.size {
    freshness = F64(i) / F64(points.size)
    width = freshness * (5.0 * camera.scale).clamp(4.0, 8.0)
    shapes.line(pen, points[i - 1..=i], "rgb(210 240 255 / {0.22 * freshness})", width: width)
  }

  for burst in @bursts {
    left = 1.0 - burst.age / burst.look.seconds
    center = camera.place(burst.at)
    pen.global_alpha = left
    if not is_calm {
      draw_splash(pen, burst.look, center, (1.0 - left.powi(3)) * camera.scale.sqrt())
    }

    shapes.label(pen, burst.caption, center, burst.look.color, size: 16.0)
  }

  pen.global_alpha = 1.0
}

fn draw_splash(pen: Pen, look: Look, center: Vector, spread: F64) {
  radius = look.reach * spread
  if look.sparks == 0 { shapes.ring(pen, center, radius, look.color, width: 2.0) }

  // The sparks lie as a sunflower's seeds do, which looks scattered and needs no random numbers.
  for i in 1..=look.sparks {
    at = center + Vector.polar(radius * (F64(i) / F64(look.sparks)).sqrt(), 2.4 * F64(i))
    shapes.disc(pen, at, 1.0 + 0.6 * F64(i % 3), look.color)
  }
}
