// Keeps the caddie's advice up to date.
import ./game
import ./rules/ball { ticks_per_second }
import ./rules/caddie { Advice }

// Until the player chooses, the caddie comes along for the first hole only.
var choice: Bool? = none
pub live is_on = @choice else (game.round.number() == 1)

// The tips go by the best shot even while the caddie is away, but it isn't drawn then.
pub var best_shot: Advice? = none
pub live advice = if @is_on { @best_shot } else { none }

pub live is_time_to_press = @advice is some(advice) and advice.is_due(game.hole, game.play.ball)

live is_steady = game.preview.is_steady()
live presses = game.play.arcs.map(arc => arc.tick)
live minute = game.play.ticks / (60 * ticks_per_second)

pub fn toggle() { @choice = not @is_on }

// The search is too slow for every frame, and its answer holds for as long as the orbit does. An
// orbit does turn very slowly, from the size of the ticks, so the caddie looks again each minute.
task consult {
  restart on @is_steady, @minute, game.hole, @presses

  @best_shot = caddie.advise(game.hole, game.play.ball)
}
