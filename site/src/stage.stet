// The canvas that the hole is played on.
import browser
import ./draw/camera { Camera }
import ./draw/scenery
import ./draw/shapes
import ./rules/course
import ./rules/vector { Vector }

var hole = course.lay_out(1, 4)

var size = Vector {}
live camera = Camera(@hole, @size)

fn watch_size(element: HTMLElement) {
  ResizeObserver(_ => {
    @size = Vector { x: F64(element.client_width), y: F64(element.client_height) }
  }).observe(element)
}

var scenery_canvas: HTMLCanvasElement? = none

task paint_scenery {
  run while @scenery_canvas is not none
  restart on @camera, @hole

  canvas = @scenery_canvas else return
  scenery.draw(shapes.prepare(canvas, @size, window.device_pixel_ratio), @camera, @hole)
}

pub view Stage() {
  <div class="stage" on.mount={watch_size(element)}>
    <canvas class="scenery" on.mount={@scenery_canvas = element}></canvas>
  </div>
}
