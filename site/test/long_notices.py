#!/usr/bin/env -S python3 -B
"""If the browser won't copy a challenge's link, a notice has all of it. However long that is, the
notice covers no button of the main screen, and can be read to its end."""
import time

from lib.chromium import Tab, open_browser
from lib.rounds import DROPS, ROUND_A

# Every hole has the 99 strokes that a link allows, most of them as its ball is about to drop.
LONGEST = "_".join(hole + f".{drop - 1}" * (98 - hole.count("."))
                   for hole, drop in zip(ROUND_A.split("_"), DROPS))

# A page test can't refuse a copy.
REFUSE = """navigator.clipboard.writeText = () => Promise.reject(new DOMException("No"))
  document.execCommand = () => false"""

WORDS = "document.querySelector('.toast > span')"
END_SHOWS = f"{WORDS}.scrollHeight - {WORDS}.scrollTop - {WORDS}.clientHeight < 1"


def boxes(tab, selector):
    return tab.run(f"[...document.querySelectorAll('{selector}')]"
                   ".map(it => it.getBoundingClientRect().toJSON())")


def overlap(one, other):
    return (one["left"] < other["right"] and other["left"] < one["right"]
            and one["top"] < other["bottom"] and other["top"] < one["bottom"])


def notice_is_clear(tab, width, height):
    [notice], [words] = boxes(tab, ".toast"), boxes(tab, ".toast > span")
    assert 0 <= notice["left"] and notice["right"] <= width, notice
    assert 0 <= notice["top"] <= words["top"], (notice, words)
    assert words["bottom"] <= notice["bottom"] <= height, (notice, words)
    for button in boxes(tab, ".game > :is(header, footer) button"):
        assert not overlap(notice, button), f"at {width} by {height}, {notice} covers {button}"


with open_browser() as browser:
    tab = Tab(browser, 390, 800, is_phone=True)
    for best in [ROUND_A, LONGEST]:
        tab.open_course(1, {"best/1": best})
        tab.choose("Course 1")
        tab.run(REFUSE)

        # This stops the page's timers, so that the notice stays.
        tab.run("window.setTimeout = () => 0")
        tab.choose("Challenge a friend")
        tab.wait_for(WORDS)
        assert tab.texts(".toast > span")[0].endswith(f"?course=1&beat={best}")

        for width, height in [(1280, 800), (390, 800), (340, 640), (800, 380), (568, 320)]:
            tab.call("Emulation.setDeviceMetricsOverride", width=width, height=height,
                     deviceScaleFactor=1, mobile=True)
            tab.settle()
            notice_is_clear(tab, width, height)
            assert best == LONGEST or tab.run(END_SHOWS), f"it's cut at {width} by {height}"

        [words] = boxes(tab, ".toast > span")
        tab.call("Input.dispatchMouseEvent", type="mouseWheel", deltaX=0, deltaY=10_000,
                 x=words["x"] + 20, y=words["y"] + 20)
        tab.wait_for(END_SHOWS)

        tab.press_key("Escape", 27)
        notice_is_clear(tab, width, height)

    # On a sheet, it outstays its five seconds while the mouse is on it, and then goes by itself.
    tab = Tab(browser, 1280, 800)
    tab.open_course(1, {})
    tab.choose("Course 1")
    tab.run(REFUSE)
    [hole] = boxes(tab, ".stage")
    tab.call("Input.dispatchMouseEvent", type="mouseMoved", x=1100, y=hole["bottom"] - 25)
    tab.choose("Copy link")
    tab.wait_for(WORDS)
    tab.call("Input.dispatchMouseEvent", type="mouseMoved", x=1101, y=hole["bottom"] - 25)
    time.sleep(6)
    assert len(tab.texts(".toast")) == 1
    tab.press_key("Escape", 27)
    tab.wait_for(f"!{WORDS}")
