// What a canvas has to fit: the size of its box, and the sharpness of the screen.
import browser
import ./rules/vector { Vector }

// How many of the screen's pixels there are across each CSS pixel.
pub var sharpness = window.device_pixel_ratio

task watch_sharpness {
  loop {
    _ = await window.match_media("(resolution: {@sharpness}dppx)").next_change()
    @sharpness = window.device_pixel_ratio
  }
}

pub fn size_of(element: HTMLElement) -> Vector {
  Vector { x: F64(element.client_width), y: F64(element.client_height) }
}
