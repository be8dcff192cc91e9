#!/usr/bin/env -S python3 -B
"""When the browser's graphics restart, it wipes the canvases, and the page paints them again."""
from lib.chromium import Tab, open_browser
from lib.rounds import KEYS, pressed_at, storage_with

# These put the canvases on a GPU that's drawn in software.
FLAGS = ["--enable-gpu", "--use-angle=swiftshader", "--enable-unsafe-swiftshader",
         "--ignore-gpu-blocklist", "--enable-gpu-rasterization"]

# Chromium moves a canvas off the GPU if its pixels are read, so this reads a small copy of each.
PICTURES = """[...document.querySelectorAll("canvas")].map(canvas => {
  const pen = new OffscreenCanvas(160, 100).getContext("2d")
  pen.fillStyle = "gray"
  pen.fillRect(0, 0, 160, 100)
  pen.imageSmoothingQuality = "high"
  pen.drawImage(canvas, 0, 0, 160, 100)
  return [...pen.getImageData(0, 0, 160, 100).data]
})"""

# Chromium smooths edges a little differently on a canvas that it has given back. It's out of 255.
ROUNDING = 2


def restart_graphics(browser, tab):
    tab.run("""window.restored = new Set()
      addEventListener("contextrestored", event => restored.add(event.target), true)""")
    browser.call("Browser.crashGpuProcess")
    tab.wait_for("[...document.querySelectorAll('canvas')].every(it => restored.has(it))")
    tab.settle()


def every_canvas_comes_back(browser, tab, count):
    tab.settle()
    before, strokes = tab.run(PICTURES), tab.strokes()
    assert len(before) == count and all(len(set(picture)) > 20 for picture in before)

    restart_graphics(browser, tab)
    errors = [max(abs(one - other) for one, other in zip(old, new))
              for old, new in zip(before, tab.run(PICTURES), strict=True)]
    assert max(errors) <= ROUNDING, f"the canvases' colors are off by as much as {errors}"
    assert tab.strokes() == strokes


# Between them, these have every canvas that the page shows. Chromium gives up its GPU at the third
# crash, so each browser gets two.
for sharpness, card, keys in zip([1, 2], ["round", "hole"], KEYS):
    with open_browser(*FLAGS) as browser:
        tab = Tab(browser, 640, 480, sharpness)
        tab.open_course(1, storage_with({1: pressed_at(62)}, keys))
        tab.press_key("p", 80)
        every_canvas_comes_back(browser, tab, 2)

        tab.choose("Scorecard")
        if card == "hole":
            tab.run("document.querySelector('.tile').click()")
        every_canvas_comes_back(browser, tab, 3)
