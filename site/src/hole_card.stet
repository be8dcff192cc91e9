// The card for one hole, which has the arc of every stroke and what came of it.
import browser
import fields
import extra/data_table
import ./draw/chart
import ./draw/shapes
import ./rules/course { HoleNumber }
import ./rules/play { Play }
import ./rules/vector { Vector }
import ./screen
import ./wording

data Stroke { number: Int, story: Text, speed: Text }
Stroke is fields.Fields

pub view HoleCard(number: HoleNumber, play: Play) {
  live par = course.par(number)
  live title = if play.is_holed() { wording.score_name(play.strokes(), @par) } else { "In play" }

  <hgroup>
    <p>{wording.hole_facts(number, play)}</p>
    <h2>{@title}</h2>
  </hgroup>
  <Chart play={play}/>
  <Strokes play={play}/>
}

pub view Chart(play: Play) {
  var canvas: HTMLCanvasElement? = none
  var size = Vector {}

  fn watch_size(element: HTMLCanvasElement) {
    @canvas = element
    ResizeObserver(_ => @size = screen.size_of(element)).observe(element)
  }

  // It needn't follow `play`, since the game stands still while a card is open.
  task paint {
    run while @size.x > 0.0
    restart on @size, screen.sharpness

    if @canvas is some(canvas) {
      chart.draw(shapes.prepare(canvas, @size, max(screen.sharpness, 2.0)), @size, play)
    }
  }

  <canvas
    role="img"
    aria-label="A chart of {play.strokes().with_noun("arc", "arcs")}"
    on.mount={watch_size(element)}
  ></canvas>
}

view Strokes(play: Play) {
  live strokes = List.filled_by(play.arcs.size, index => Stroke {
    number: index + 1,
    story: wording.story(play.hole, play.arcs[index]),
    speed: "{play.arcs[index].start.speed().to_fixed(0)} m/s",
  })

  live columns = [
    data_table.column("number", "Stroke", sortable: false, width: 64),
    data_table.column("story", "What it did", sortable: false, cell_class: "wrap"),
    data_table.column("speed", "Sped up to", sortable: false, numeric: true),
  ]
  live table = data_table.table(@strokes, stroke => "{stroke.number}", @columns)

  <data_table.Table table={@table} label="Strokes" empty="No strokes yet." cards={false}>
    view cell(stroke, field) {
      match field {
        "number" => <b style.background-color={chart.ink_of(stroke.number)}>"{stroke.number}"</b>
        else => "{@table.cell_text(stroke, field)}"
      }
    }
  </data_table.Table>
  if @table.page_count > 1 { <data_table.Footer table={@table}/> }
}
