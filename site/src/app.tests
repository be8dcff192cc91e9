import test_tabs { BrowserTab, css, role, wait }
import ./opening { open_challenge, open_course, with_saved }
import ./player { reading }
import ./rules/samples { a_with_late_presses, played_as, round_a }

with test_tabs

test "the help opens and lists the keys, and Space is a stroke again once it's closed" {
  tab = open_course()
  tab.click("How to play")
  tab.click("Keys")
  expect tab.is_visible("Take a stroke")
  tab.click("Play on")
  tab.press("space")
  expect reading(tab, "Strokes") == "1" and not tab.is_visible(role(:dialog))
}

test "the help says that Enter presses buttons, which it does with no stroke" {
  tab = open_course()
  tab.press_in("How to play", "enter")
  expect tab.has_text(role(:dialog), "Enter presses buttons") and reading(tab, "Strokes") == "0"
}

test "the help explains rivals and the ghost, and lists its key" {
  tab = open_course()
  for label in ["How to play", "Keys"] { tab.click(label) }
  for text in ["A rival", "The ghost", "Hide or show the ghost"] { expect tab.is_visible(text) }
}

fn expect_to_fit(tab: BrowserTab, width: Int, height: Int) {
  tab.resize(width, height)
  for box in tab.bounding_boxes(css("button, dd, h1, .tip")) {
    expect box.x + box.width <= F64(width) and box.y + box.height <= F64(height)
  }

  expect tab.bounding_box(css(".stage")).height >= F64(height) / 2.0
}

test "everything fits a small screen, and the hole gets at least half of it" {
  set_time_limit(120s)
  (width, height) = each((340, 640), (390, 800), (800, 380), (768, 1024))
  expect_to_fit(open_course(20270301), width, height)
}

test "so it does with a rival and a long lead, and so do the sheets that have a rival on them" {
  set_time_limit(3m)
  (width, height) = each((340, 640), (800, 380))
  tab = with_saved(open_challenge(round_a), played_as(a_with_late_presses(96)))
  tab.resize(width, height)
  for target in ["Course 1", "Close", "Scorecard", css(".tile", showing: "Hole 2"), "Close"] {
    if tab.count(css("dialog")) == 1 { expect not tab.overflows_horizontally(css("dialog")) }
    tab.click(target)
  }

  expect tab.is_visible("96 behind")
  expect_to_fit(tab, width, height)
}

test "random use breaks nothing" {
  set_time_limit(3m)
  open_course().run_random_steps(40)
}

test "a click or a key is no stroke while any sheet is open" {
  set_time_limit(120s)
  tab = open_course()
  tab.click(each("How to play", "Scorecard", "Course 1"))
  tab.click(css("dialog h2"))
  tab.press("space")
  expect tab.is_visible(role(:dialog))
  tab.press("escape")
  expect reading(tab, "Strokes") == "0" and not tab.is_visible(role(:dialog))
}

test "every canvas has a pixel for each of the screen's, however the screen changes" {
  set_time_limit(120s)
  tab = open_course()
  tab.click("Scorecard")
  if each(false, true) { tab.click(css(".tile:enabled")) }

  // A chart has fine print, so it has at least two pixels to each CSS pixel.
  canvases = [(".scenery", 0.0), (".action", 0.0), ("dialog canvas", 2.0)]
  expect tab.count(css("canvas")) == canvases.size
  screens = [
    (1280, 800, 3.0), (390, 800, 3.0), (390, 640, 3.0), (800, 390, 2.5), (800, 390, 1.1),
    (800, 390, 2.0),
  ]
  for (width, height, ratio) in screens {
    tab.resize(width, height, pixel_ratio: ratio)
    wait(500ms)
    for (canvas, least) in canvases {
      box = tab.bounding_box(css(canvas))
      for (side, length) in [("width", box.width), ("height", box.height)] {
        pixels = tab.attribute(css(canvas), side)?.to_float() else panic("it has no {side}")
        expect (pixels / max(ratio, least) - length).abs() <= 1.0
      }
    }
  }
}
