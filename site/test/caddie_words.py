#!/usr/bin/env -S python3 -B
"""The caddie's words are whole, and near the gold but not on it. A page test can't read letters, so
this listens to what the page draws, and paints the words and the gold again, each by itself."""
import math
from statistics import mean

from lib.chromium import Tab, open_browser
from lib.rounds import open_phone, pressed_at, storage_with

LISTEN = """{
  const pen = document.querySelector(".action").getContext("2d")
  const listen = (name, hear) => pen[name] = (...given) => {
    hear(...given)
    CanvasRenderingContext2D.prototype[name].apply(pen, given)
  }

  let path
  listen("clearRect", () => window.words = [])
  listen("beginPath", () => path = new Path2D())
  listen("lineTo", (x, y) => path.lineTo(x, y))
  listen("stroke", () => {
    if (/255, 201, 60/.test(pen.strokeStyle)) window.gold = { path, width: pen.lineWidth }
  })
  listen("fillText", (text, x, y) => {
    if (pen.fillStyle == "#ffd76a") words.push({ text, x, y, font: pen.font })
  })
}"""

# The pixels that some drawing covers, in the picture or up to 100 beyond its edges.
INK = """(draw => {
  const { width, height } = document.querySelector(".action")
  const pen = new OffscreenCanvas(width + 200, height + 200).getContext("2d")
  pen.translate(100, 100)
  Object.assign(pen, { textAlign: "center", textBaseline: "middle", lineJoin: "round" })
  draw(pen)
  const found = [], across = width + 200
  pen.getImageData(0, 0, across, height + 200).data.forEach((part, at) => {
    const pixel = Math.floor(at / 4)
    if (at % 4 == 3 && part) found.push([pixel % across - 100, Math.floor(pixel / across) - 100])
  })
  return found
})"""
WORDS = "pen => words.forEach(it => { pen.font = it.font; pen.fillText(it.text, it.x, it.y) })"
GOLD = "pen => { pen.lineWidth = gold.width; pen.stroke(gold.path) }"


def look(tab, seed, tick, keys):
    """Checks the words on hole 1 after a press, and says if they're left of the gold."""
    tab.open_course(seed, storage_with({seed: pressed_at(tick)}, keys))
    tab.press_key("p", 80)
    tab.run(LISTEN)
    tab.settle()
    assert tab.run("words.map(it => it.text)") == ["Tap when the", "ball is here"]

    width, height = tab.run("(it => [it.width, it.height])(document.querySelector('.action'))")
    words, gold = tab.run(f"{INK}({WORDS})"), tab.run(f"{INK}({GOLD})")
    lost = [(x, y) for x, y in words if not (0 <= x < width and 0 <= y < height)]
    assert not lost, f"on course {seed}, {len(lost)} of the words' {len(words)} pixels are cut off"
    gap = min(math.dist(one, other) for one in words for other in gold)
    assert 2 <= gap <= 30, f"on course {seed}, the words are {gap} pixels from the gold"
    return mean(x for x, _ in words) < min(x for x, _ in gold)


with open_browser() as browser:
    assert look(Tab(browser, 1280, 800), 21, 54, "old")

    phone = open_phone(browser)
    for seed, tick in [(20270112, 2), (1, 0), (20270120, 130)]:
        look(phone, seed, tick, "own")
