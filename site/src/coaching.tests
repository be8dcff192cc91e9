import ./rules/samples { lone_rock, two_rocks }

fn tip_for(play: Play) -> Text { tip(play, play.preview()) }

test "the tips follow a ball that's overhit" {
  var play = Play(two_rocks())
  expect tip_for(play).starts_with("Tap anywhere")
  play.press()
  expect tip_for(play) == "Watch the thin line, and tap again when it lands on Eros."
  play.press()
  expect tip_for(play).starts_with("It's heading out of bounds")
  while play.ball.motion == :flying { play.advance() }
  expect tip_for(play).starts_with("That went out of bounds, so you're back at Ida.")
}

test "on the green, the tip is to use the dust" {
  var play = Play(lone_rock())
  play.press()
  expect tip_for(play).contains("dust")
}
