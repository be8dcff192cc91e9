import ./ball { step, teed_up }
import ./samples { lone_rock }

test "a track goes on in a new piece if something disturbs a steady orbit" {
  hole = lone_rock()
  var from = teed_up(hole, 0)
  var arc = Arc(0, from)
  for tick in 0..510 {
    to = Ball { ..step(hole, from), is_dusty: tick == 500 }
    arc.follow(hole, from, to, [])
    from = to
  }

  expect arc.pieces.map(piece => piece.size) == [198, 11]
  expect arc.pieces[1].last() == from.position
}
