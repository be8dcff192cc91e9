// The hole is played on two canvases. The scenery is behind, and is only painted when it changes.
import browser
import ./draw/camera { Camera }
import ./draw/flight
import ./draw/scenery
import ./draw/shapes { Pen }
import ./game
import ./hints
import ./rules/vector { Vector }
import ./screen

var size = Vector {}
var scenery_canvas: HTMLCanvasElement? = none
var action_canvas: HTMLCanvasElement? = none

live camera = Camera(game.hole, @size)

fn watch_size(element: HTMLElement) {
  ResizeObserver(_ => @size = screen.size_of(element)).observe(element)
}

task paint {
  run while @scenery_canvas is not none and @action_canvas is not none
  restart on @size, screen.sharpness, game.hole

  (some(back), some(front)) = (@scenery_canvas, @action_canvas) else return
  scenery.draw(shapes.prepare(back, @size, screen.sharpness), @camera, game.hole)
  pen = shapes.prepare(front, @size, screen.sharpness)
  loop {
    draw_action(pen)
    _ = await Window.next_frame()
  }
}

fn draw_action(pen: Pen) {
  pen.clear_rect(0, 0, @size.x, @size.y)
  game.effects.draw(pen, @camera, Window.matches_media("(prefers-reduced-motion: reduce)"))
  if game.play.is_holed() { return }
  ball = game.ball_position()
  flight.draw_pull(pen, @camera, game.hole, ball)
  if hints.advice is some(advice) { flight.draw_advice(pen, @camera, game.hole, advice) }
  flight.draw_aim(pen, @camera, game.preview_of_press)
  flight.draw_preview(pen, @camera, game.preview, game.play.ticks)
  flight.draw_ball(pen, @camera, ball)
}

pub view Stage() {
  live route = game.hole.rocks.map(rock => rock.name).join(" to ")

  // Timing is everything, so a stroke comes as the pointer goes down, and not as it's let go.
  <div
    class="stage"
    role="img"
    aria-label="The hole, from {@route}"
    on.mount={watch_size(element)}
    on.pointerdown={if event.button == 0 { game.press() }}
  >
    <canvas class="scenery" on.mount={@scenery_canvas = element}></canvas>
    <canvas class="action" on.mount={@action_canvas = element}></canvas>
  </div>
}
