// The card for one hole, which has the arc of every stroke and what came of it.
import browser
import fields
import extra/data_table
import ./draw/chart
import ./draw/shapes
import ./rules/arc { Arc }
import ./rules/course { HoleNumber }
import ./rules/play { Play }
import ./rules/rival { Opponent }
import ./screen
import ./wording

data Stroke { number: Int, story: Text, speed: Text }
Stroke is fields.Fields

pub view HoleCard(number: HoleNumber, play: Play, opponent: Opponent?) {
  live par = course.par(number)
  live title = if play.is_holed() { wording.score_name(play.strokes(), @par) } else { "In play" }
  live rival_arcs = opponent.map(it => it.rival.play_of(number).arcs) else []

  <hgroup>
    <p>{wording.hole_facts(number, play) + wording.rival_on_hole(number, opponent)}</p>
    <h2>{@title}</h2>
  </hgroup>
  <Chart play={play} rival_arcs={@rival_arcs}/>
  <Strokes play={play}/>
}

pub view Chart(play: Play, rival_arcs: [Arc] = []) {
  var canvas: HTMLCanvasElement? = none
  live surface = screen.surface()
  live under = if rival_arcs.is_empty() { "" } else { ", over the rival's {rival_arcs.size}" }

  fn watch(element: HTMLCanvasElement) {
    @canvas = element
    @surface.watch(element)
  }

  // It needn't follow `play`, since the game stands still while a card is open. The rival
  // can change, by Back or from another tab.
  task paint {
    run while @surface.size.x > 0.0
    restart on @surface.size, screen.sharpness, @surface.wipes, rival_arcs

    if @canvas is some(canvas) {
      chart.draw(
        shapes.prepare(canvas, @surface.size, max(screen.sharpness, 2.0)),
        @surface.size,
        play,
        rival_arcs: rival_arcs,
      )
    }
  }

  <canvas
    role="img"
    aria-label="A chart of {play.strokes().with_noun("arc", "arcs")}{@under}"
    on.mount={watch(element)}
  ></canvas>
}

view Strokes(play: Play) {
  live strokes = List.filled_by(play.arcs.size, index => Stroke {
    number: index + 1,
    story: wording.story(play.hole, play.arcs[index]),
    speed: "{play.arcs[index].start.speed().to_fixed(0)} m/s",
  })

  live columns = [
    data_table.column("number", "Stroke", sortable: false, width: 64),
    data_table.column("story", "What it did", sortable: false, cell_class: "wrap"),
    data_table.column("speed", "Sped up to", sortable: false, numeric: true),
  ]
  live table = data_table.table(@strokes, stroke => "{stroke.number}", @columns)

  <data_table.Table table={@table} label="Strokes" empty="No strokes yet." cards={false}>
    view cell(stroke, field) {
      match field {
        "number" => <b style.background-color={chart.ink_of(stroke.number)}>"{stroke.number}"</b>
        else => "{@table.cell_text(stroke, field)}"
      }
    }
  </data_table.Table>
  if @table.page_count > 1 { <data_table.Footer table={@table}/> }
}
