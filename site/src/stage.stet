// The hole is played on two canvases. The scenery is behind, and is only painted when it changes.
import browser
import ./draw/camera { Camera }
import ./draw/chart
import ./draw/flight
import ./draw/gold
import ./draw/phantom
import ./draw/plate { Plate }
import ./draw/scenery
import ./draw/shapes { Pen }
import ./game
import ./hints
import ./input
import ./rivalry
import ./screen

live surface = screen.surface()
var scenery_canvas: HTMLCanvasElement? = none
var action_canvas: HTMLCanvasElement? = none

live camera = Camera(game.hole, @surface.size)
live mark_places = rivalry.play.map(play => chart.place_numbers(@camera, play)) else []

// The letters of the caddie's words, as this browser's font has them.
var letters = List<Plate>()

// A rival's strokes are often just where the caddie's are.
live mark_room = if rivalry.play is none { 0.0 } else { 14.0 }

live words_place =
  hints.advice.map(advice => gold.place_words(@camera, game.hole, advice, @letters, @mark_room))

task paint {
  run while @scenery_canvas is not none and @action_canvas is not none
  restart on @surface.size, screen.sharpness, @surface.wipes, game.hole

  (some(back), some(front)) = (@scenery_canvas, @action_canvas) else return
  scenery.draw(shapes.prepare(back, @surface.size, screen.sharpness), @camera, game.hole)
  pen = shapes.prepare(front, @surface.size, screen.sharpness)
  @letters = gold.measure_letters(pen)
  loop {
    draw_action(pen)
    _ = await Window.next_frame()
  }
}

fn draw_action(pen: Pen) {
  pen.clear_rect(0, 0, @surface.size.x, @surface.size.y)
  game.effects.draw(pen, @camera, Window.matches_media("(prefers-reduced-motion: reduce)"))
  if game.play.is_holed() {
    draw_rival(pen)
    return
  }

  ball = game.ball_position()
  flight.draw_pull(pen, @camera, game.hole, ball)
  if (hints.advice, @words_place) is (some(advice), some(place)) {
    gold.draw(pen, @camera, advice, place)
  }

  draw_rival(pen)
  flight.draw_aim(pen, @camera, game.preview_of_press)
  flight.draw_preview(pen, @camera, game.preview, game.play.ticks)
  flight.draw_ball(pen, @camera, ball)
}

// This goes under the player's own ball and paths.
fn draw_rival(pen: Pen) {
  if not rivalry.is_ghost_shown { return }
  play = rivalry.play else return
  taken = play.arcs.count(arc => arc.tick <= game.play.ticks)
  phantom.draw_marks(pen, @camera, play.arcs[..taken], @mark_places)
  if rivalry.ghost_ball() is some(ball) { phantom.draw_ghost(pen, @camera, game.position_of(ball)) }
}

pub view Stage() {
  live route = game.hole.rocks.map(rock => rock.name).join(" to ")

  // Timing is everything, so a stroke comes as the pointer goes down, and not as it's let go.
  <div
    class="stage"
    role="img"
    aria-label="The hole, from {@route}"
    on.mount={@surface.watch(element)}
    on.pointerdown={
      input.hear_down(event)
      if event.button == 0 { game.press() }
    }
  >
    <canvas class="scenery" on.mount={@scenery_canvas = element}></canvas>
    <canvas class="action" on.mount={@action_canvas = element}></canvas>
  </div>
}
