// Draws a round's card as one picture, for the player to keep.
import browser
import ../rules/course { HoleNumber, hole_count }
import ../rules/round { Round }
import ../rules/vector { Vector }
import ../wording
import ./chart
import ./shapes { Pen }

const margin = 40.0
const heading_height = 160.0
const caption_height = 40.0
const panel = Vector { x: 560.0, y: 340.0 }
const columns = 2

pub const size = Vector {
  x: F64(columns) * panel.x + 2.0 * margin,
  y: F64(hole_count / columns) * panel.y + heading_height + margin,
}

pub fn draw(pen: Pen, round: Round) {
  pen.fill_style = chart.paper
  pen.fill_rect(0, 0, size.x, size.y)
  x = size.x / 2.0
  shapes.label(pen, "Golf Among the Asteroids", Vector { x, y: 44.0 }, "#17705a", size: 20.0)
  shapes.label(pen, wording.round_title(round), Vector { x, y: 88.0 }, chart.ink, size: 40.0)
  shapes.label(pen, wording.round_facts(round), Vector { x, y: 128.0 }, chart.ink, size: 16.0)
  for index in 0..hole_count {
    pen.save()
    pen.translate(
      margin + F64(index % columns) * panel.x,
      heading_height + F64(index / columns) * panel.y,
    )
    draw_panel(pen, round, index + 1)
    pen.restore()
  }
}

fn draw_panel(pen: Pen, round: Round, number: HoleNumber) {
  reached = round.play_of(number)
  caption = reached.map(play => wording.hole_facts(number, play)) else "Hole {number} · Not played"
  shapes.label(pen, caption, Vector { x: panel.x / 2.0, y: 26.0 }, chart.ink, size: 15.0)
  pen.translate(0, caption_height)
  if reached is some(play) { chart.draw(pen, panel - Vector { y: caption_height }, play) }
}
