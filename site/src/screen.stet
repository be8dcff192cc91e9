// What a canvas has to fit: the size of its box, and the sharpness of the screen.
import browser
import ./rules/vector { Vector }

// How many of the screen's pixels there are across each CSS pixel.
pub var sharpness = window.device_pixel_ratio

task watch_sharpness {
  loop {
    _ = await window.match_media("(resolution: {@sharpness}dppx)").next_change()
    @sharpness = window.device_pixel_ratio
  }
}

// A box that has canvases in it, or a canvas by itself. They have to be painted again when its size
// changes, and at each wipe.
pub helper surface() {
  pub var size = Vector {}
  pub var wipes = 0

  // This is for the element's `on.mount`, and lasts as long as the element does.
  pub fn watch(element: HTMLElement) {
    ResizeObserver(_ => @size = size_of(element)).observe(element)

    // When the browser's graphics restart, it gives each canvas back blank, with a new pen.
    element.on_contextrestored(_ => @wipes += 1, capture: true)
  }
}

fn size_of(element: HTMLElement) -> Vector {
  Vector { x: F64(element.client_width), y: F64(element.client_height) }
}
