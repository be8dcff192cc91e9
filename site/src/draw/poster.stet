// Draws a round's card as one picture, for the player to keep.
import browser
import ../rules/course { HoleNumber, hole_count }
import ../rules/rival { Opponent }
import ../rules/round { Round }
import ../rules/vector { Vector }
import ../wording
import ./chart
import ./shapes { Pen }

const margin = 40.0
const heading_height = 160.0
const caption_height = 40.0
const panel = Vector { x: 560.0, y: 340.0 }
const columns = 2

pub const size = Vector {
  x: F64(columns) * panel.x + 2.0 * margin,
  y: F64(hole_count / columns) * panel.y + heading_height + margin,
}

data Label { text: Text, at: Vector, size: F64, color: Text = chart.ink }

pub fn draw(pen: Pen, round: Round, opponent: Opponent?) {
  pen.fill_style = chart.paper
  pen.fill_rect(0, 0, size.x, size.y)
  for label in labels(round, opponent) {
    shapes.label(pen, label.text, label.at, label.color, size: label.size)
  }

  for number in 1..=hole_count {
    play = round.play_of(number) else break
    pen.save()
    pen.translate(corner_of(number).x, corner_of(number).y + caption_height)
    chart.draw(pen, panel - Vector { y: caption_height }, play)
    pen.restore()
  }
}

// The top left corner of a hole's panel.
fn corner_of(number: HoleNumber) -> Vector {
  Vector {
    x: margin + F64((number - 1) % columns) * panel.x,
    y: heading_height + F64((number - 1) / columns) * panel.y,
  }
}

// The heading, and then each hole's caption.
fn labels(round: Round, opponent: Opponent?) -> List<Label> {
  x = size.x / 2.0
  verdict = wording.verdict(round, opponent).map(words => " · {words}") else ""
  scores = wording.round_facts(round) + wording.rival_on_round(opponent)
  var all: List<Label> = [
    Label {
      text: "Golf Among the Asteroids",
      at: Vector { x, y: 44.0 },
      size: 20.0,
      color: "#17705a",
    },
    Label { text: wording.round_title(round) + verdict, at: Vector { x, y: 88.0 }, size: 40.0 },
    Label { text: scores, at: Vector { x, y: 128.0 }, size: 16.0 },
  ]
  for number in 1..=hole_count {
    facts = round.play_of(number).map(play => wording.hole_facts(number, play))
    all.push(Label {
      text: (facts else "Hole {number} · Not played") + wording.rival_on_hole(number, opponent),
      at: corner_of(number) + Vector { x: panel.x / 2.0, y: 26.0 },
      size: 15.0,
    })
  }

  all
}
