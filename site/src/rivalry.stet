// Who the player is up against.
import ./address
import ./rules/rival { Opponent }

pub live opponent = address.challenge.map(friend => Opponent { name: "Friend", rival: friend })
