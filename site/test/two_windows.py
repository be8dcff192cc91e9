#!/usr/bin/env -S python3 -B
"""Two real windows save at about the same moment, on different courses. racing.tests has more
cases, but plays the browser's part itself."""
import itertools
import time

from lib.chromium import Tab, open_browser
from lib.rounds import KEYS, ROUND_A, pressed_at, round_a, storage_with


def open_both(first, second, stored):
    first.open_course(5, stored)
    second.open_course(42)


def a_removal_keeps_a_stroke(first, second, keys):
    open_both(first, second, storage_with({1: round_a(), 42: pressed_at(192)}, keys))
    first.choose("Course 5")
    first.choose("remove-1")
    first.point("mouse", first.middle_of("Erase it"), time.monotonic(), waits=False)
    time.sleep(0.05)
    second.press_key(" ", 32)

    first.wait_for("document.querySelector('dialog ul').textContent.includes('2 strokes')")
    assert first.texts(".round") == ["Course 42 · Hole 1 · 2 strokes"]
    assert first.run("localStorage['best/1']") == ROUND_A and second.strokes() == 2
    second.open_course(42)
    assert second.strokes() == 2


def first_strokes_are_both_kept(first, second, keys):
    open_both(first, second, storage_with({}, keys))
    for tab in [first, second]:
        tab.point("mouse", (400, 300), time.monotonic(), waits=False)

    for tab, seed, other in [(first, 5, 42), (second, 42, 5)]:
        tab.wait_for("document.querySelectorAll('.score dd')[2].textContent == '1'")
        tab.open_course(seed)
        tab.choose(f"Course {seed}")
        tab.wait_for("document.querySelector('.round')")
        assert tab.strokes() == 1
        assert tab.texts(".round") == [f"Course {other} · Hole 1 · 1 stroke"]


for check, keys in itertools.product([a_removal_keeps_a_stroke, first_strokes_are_both_kept], KEYS):
    with open_browser() as browser:
        check(Tab(browser, 800, 600), Tab(browser, 800, 600), keys)
