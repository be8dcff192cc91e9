#!/usr/bin/env -S python3 -B
"""When the browser's graphics restart, it wipes the canvases, and the page paints them again."""
from lib.chromium import Tab, open_browser
from lib.rounds import pressed_at, storage_with

# These put the canvases on a GPU that's drawn in software.
FLAGS = ["--enable-gpu", "--use-angle=swiftshader", "--enable-unsafe-swiftshader",
         "--ignore-gpu-blocklist", "--enable-gpu-rasterization"]

# Chromium moves a canvas off the GPU if its pixels are read, so this reads a small copy of each.
PICTURES = """[...document.querySelectorAll("canvas")].map(canvas => {
  const pen = new OffscreenCanvas(160, 100).getContext("2d")
  pen.drawImage(canvas, 0, 0, 160, 100)
  return [...pen.getImageData(0, 0, 160, 100).data]
})"""


def restart_graphics(browser, tab):
    tab.run("""window.restored = new Set()
      addEventListener("contextrestored", event => restored.add(event.target), true)""")
    browser.call("Browser.crashGpuProcess")
    tab.wait_for("[...document.querySelectorAll('canvas')].every(it => restored.has(it))")
    tab.settle()


def every_canvas_comes_back(browser, tab, count):
    tab.settle()
    before, strokes = tab.run(PICTURES), tab.strokes()
    assert len(before) == count and all(any(picture) for picture in before)

    restart_graphics(browser, tab)
    for index, (old, new) in enumerate(zip(before, tab.run(PICTURES), strict=True)):
        changed = sum(abs(one - other) > 8 for one, other in zip(old, new))
        assert changed == 0, f"canvas {index} of {count} differs in {changed} of {len(old)} values"
    assert tab.strokes() == strokes


for sharpness in [1, 2]:
    with open_browser(*FLAGS) as browser:
        tab = Tab(browser, 800, 600, sharpness)
        tab.open_course(1, storage_with({1: pressed_at(62)}))
        tab.press_key("p", 80)
        for _ in range(2):
            every_canvas_comes_back(browser, tab, 2)
