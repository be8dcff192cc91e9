#!/usr/bin/env -S python3 -B
"""If a tap puts another control under the pointer, the second of a double tap doesn't press it,
however late the page gets it. One that's made after the half second does."""
import itertools
import time

from lib.chromium import open_browser
from lib.rounds import KEYS, open_phone, pressed_at, storage_with

# Longer than the half second, in seconds.
BUSY = 0.6


def shared_point(tab, selector, other):
    """The middle of a place where one of the selector's boxes overlaps the other box."""
    boxes = f"[...document.querySelectorAll('{selector}')].map(it => it.getBoundingClientRect())"
    for box in tab.run(f"{boxes}.map(it => it.toJSON())"):
        left, right = max(box["left"], other["left"]), min(box["right"], other["right"])
        top, bottom = max(box["top"], other["top"]), min(box["bottom"], other["bottom"])
        if right - left > 8 and bottom - top > 8:
            return (left + right) / 2, (top + bottom) / 2
    raise AssertionError(f"no {selector} overlaps {other}")


def state_of(tab):
    return {
        "course": tab.texts(".course"),
        "strokes": tab.strokes(),
        "open": tab.texts("dialog h2"),
        "rows": len(tab.texts(".round")),
    }


def second_tap_presses_nothing(tab, pointer, first, second):
    start, made_at = state_of(tab), time.monotonic()
    tab.point(pointer, first, made_at)
    tab.settle()
    once = state_of(tab)
    assert once != start, f"the first {pointer} did nothing to {start}"

    time.sleep(BUSY)
    tab.point(pointer, second, made_at + 0.47)
    tab.settle()
    assert state_of(tab) == once, f"a second {pointer} turned {once} into {state_of(tab)}"

    tab.point(pointer, second, made_at + 0.6)
    tab.settle()
    assert state_of(tab) != once, f"a later {pointer} did nothing to {once}"
    time.sleep(max(made_at + 2 * BUSY - time.monotonic(), 0))


with open_browser() as browser:
    tab = open_phone(browser)
    rounds = {seed: pressed_at(62) for seed in [42, *range(100, 130)]}
    for (pointer, slip), keys in itertools.product([("finger", 3), ("mouse", 0)], KEYS):
        tab.open_course(42, storage_with(rounds, keys))
        restart = tab.box_of("Restart the hole")
        tab.choose("Course 42")
        close = tab.middle_of("Close")
        row_over_restart = shared_point(tab, ".round", restart)
        tab.choose("remove-129")
        x, y = shared_point(tab, "li .ghost", tab.box_of("Erase it"))
        cancel_over_row = shared_point(tab, ".round", tab.box_of("Cancel"))

        # Erase it lies over a Remove, and first one and then the other is tapped twice.
        second_tap_presses_nothing(tab, pointer, (x, y), (x + slip, y))
        tab.choose("Cancel")
        second_tap_presses_nothing(tab, pointer, (x, y), (x + slip, y))

        # After Erase it, the second tap may land anywhere.
        tab.choose("remove-127")
        second_tap_presses_nothing(tab, pointer, (x, y), close)

        tab.choose("Course 42")
        tab.choose("remove-126")
        second_tap_presses_nothing(tab, pointer, cancel_over_row, cancel_over_row)

        tab.choose(tab.texts(".course")[0])
        second_tap_presses_nothing(tab, pointer, row_over_restart, row_over_restart)
