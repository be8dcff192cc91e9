#!/usr/bin/env -S python3 -B
"""What a click or a touch does depends on when it was made, and not on when the page gets it."""
import itertools
import time

from lib.chromium import open_browser
from lib.rounds import open_phone

# The keyboard presses all but the last of each of these buttons, and the pointer presses that one.
WAYS_TO_CLOSE = [
    ["How to play", "Play on"],
    ["Scorecard", "Close"],
    ["Course 42", "outside"],
    ["Restart the hole", "Cancel"],
    ["Restart the hole", "Restart it"],
    ["Course 42", "Start this one over", "Erase it"],
]

# Longer than the half second, in seconds.
BUSY = 0.6


def only_the_first_half_second_is_held_back(tab, pointer, labels, is_late):
    """The page gets the presses either long after the closing one, or right after it."""
    places = [(195, 250), tab.middle_of("Stroke")]
    for label in labels[:-1]:
        tab.choose(label)

    closing_place = (4, 4) if labels[-1] == "outside" else tab.middle_of(labels[-1])
    closed_at = time.monotonic() - (0 if is_late else BUSY)
    tab.point(pointer, closing_place, closed_at - 0.04)
    tab.wait_for("!document.querySelector('dialog')")
    before = tab.strokes()
    time.sleep(BUSY if is_late else 0)

    # The last that's held back begins within the half second, and ends after it.
    for gap, place, strokes in zip([0.1, 0.48, 0.55, 0.6], places * 2, [0, 0, 1, 2]):
        tab.point(pointer, place, closed_at + gap)
        tab.settle()
        taken = tab.strokes() - before
        assert taken == strokes, f"{taken} strokes by {gap} s after {labels}, with a {pointer}"


def touches_that_pile_up_keep_their_own_times(tab):
    stroke = tab.middle_of("Stroke")
    tab.choose("How to play")
    closed_at = time.monotonic()
    tab.point("finger", tab.middle_of("Play on"), closed_at - 0.04)
    tab.wait_for("!document.querySelector('dialog')")
    before = tab.strokes()
    tab.keep_busy(1.5)
    time.sleep(BUSY)
    tab.point("finger", stroke, closed_at + 0.2, waits=False)
    tab.point("finger", stroke, closed_at + 0.6)
    tab.settle()
    assert tab.strokes() == before + 1, f"{tab.strokes() - before} strokes from two touches"


def so_do_those_that_pile_up_with_the_closing_one(tab, labels):
    for label in labels[:-1]:
        tab.choose(label)

    place, before = tab.middle_of(labels[-1]), tab.strokes()
    tab.keep_busy(1.5)
    made_at = time.monotonic()
    time.sleep(BUSY)
    tab.point("finger", place, made_at, waits=False)
    tab.point("finger", place, made_at + 0.3)
    tab.settle()
    assert not tab.texts("dialog") and tab.strokes() == (0 if "Restart it" in labels else before)


with open_browser() as browser:
    tab = open_phone(browser)
    tab.open_course(42)
    tab.press_key("p", 80)
    time.sleep(BUSY)
    only_the_first_half_second_is_held_back(tab, "mouse", WAYS_TO_CLOSE[0], is_late=False)
    touches_that_pile_up_keep_their_own_times(tab)
    for labels in [["Scorecard", "Close"], ["Restart the hole", "Restart it"]]:
        so_do_those_that_pile_up_with_the_closing_one(tab, labels)
    for pointer, labels in itertools.product(["finger", "mouse"], WAYS_TO_CLOSE):
        only_the_first_half_second_is_held_back(tab, pointer, labels, is_late=True)
