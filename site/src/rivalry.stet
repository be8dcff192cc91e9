// Who the player is up against, and where that rival's ball is.
import ./address
import ./game
import ./rules/ball { Ball }
import ./rules/ghost
import ./rules/rival { Opponent }

pub live opponent = address.challenge.map(friend => Opponent { name: "Friend", rival: friend })

// The round changes at every tick, and this keeps the path from being worked out as often.
live number = game.round.number()

// How the rival played the hole that the player is on.
pub live play = @opponent.map(it => it.rival.play_of(@number))
live path = @play.map(ghost.path_of) else []

pub var is_ghost_shown = true

pub fn toggle_ghost() {
  if @opponent is not none { @is_ghost_shown = not @is_ghost_shown }
}

// It's none once the ghost has dropped.
pub fn ghost_ball() -> Ball? {
  ball = try @path.get(game.play.ticks)
  if ball.motion == :holed { none } else { ball }
}
