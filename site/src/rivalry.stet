// Who the player is up against, and where that rival's ball is.
import ./address
import ./best
import ./game
import ./rules/ball { Ball }
import ./rules/ghost
import ./rules/rival { Opponent }

// A round never plays itself.
live is_round_the_best = best.is_set_by(game.round)
live own_rival = if @is_round_the_best { game.earlier_best } else { best.kept }

pub live opponent = match address.challenge {
  some(friend) => some(Opponent { name: "Friend", rival: friend })
  none if address.is_checking_challenge => none
  none => @own_rival.map(own => Opponent { name: "Your best", rival: own })
}

// The round changes at every tick, and this keeps the path from being worked out as often.
live number = game.round.number()

// How the rival played the hole that the player is on.
pub live play = @opponent.map(it => it.rival.play_of(@number))
live path = @play.map(ghost.path_of) else []

pub var is_ghost_shown = true

pub fn toggle_ghost() {
  if @opponent is not none { @is_ghost_shown = not @is_ghost_shown }
}

// It's none once the ghost has dropped.
pub fn ghost_ball() -> Ball? {
  ball = try @path.get(game.play.ticks)
  if ball.motion == :holed { none } else { ball }
}
