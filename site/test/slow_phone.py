#!/usr/bin/env -S python3 -B
"""Double taps on a phone that's slow to act on the first of them."""
import time

from lib.chromium import open_browser
from lib.rounds import (KEYS, ROUND_A, double_tap_slowly, open_phone, pressed_at, round_a,
                        storage_with)


def opening_a_round_takes_no_stroke(phone, keys, label, gap):
    phone.open_course(42, {**storage_with({1: pressed_at(62)}, keys), "best/1": ROUND_A})
    phone.choose("Course 42")
    if label == "Play it":
        phone.run("document.querySelector('dialog input').focus()")
        phone.call("Input.insertText", text="1")
        phone.settle()

    double_tap_slowly(phone, label, gap)
    assert phone.texts(".course") == ["Course 1"]
    assert phone.strokes() == 1, f"a double tap on {label} left Strokes {phone.strokes()}"

    phone.open_course(1)
    assert phone.strokes() == 1


def a_later_tap_is_a_stroke(phone, keys):
    phone.open_course(42, storage_with({1: pressed_at(62)}, keys))
    phone.choose("Course 42")
    double_tap_slowly(phone, "round-1", 0.2)
    time.sleep(1)
    phone.point("finger", (195, 400), time.monotonic())
    phone.settle()
    assert phone.strokes() == 2


def erasing_a_round_asks_about_no_other(phone, keys, gap):
    others = {seed: pressed_at(192) for seed in [42, *range(100, 130)]}
    phone.open_course(42, storage_with({1: round_a(), **others}, keys))
    phone.choose("Course 42")
    phone.choose("remove-1")
    double_tap_slowly(phone, "Erase it", gap)
    assert phone.texts("dialog h2") == ["Course 42"], phone.texts("dialog h2")
    assert len(phone.texts(".round")) == 30 and phone.strokes() == 1


with open_browser() as browser:
    phone = open_phone(browser)
    for keys in KEYS:
        opening_a_round_takes_no_stroke(phone, keys, "Course 1 · Hole 1 · 1 stroke", 0.3)
        opening_a_round_takes_no_stroke(phone, keys, "Play it", 0.1)
        a_later_tap_is_a_stroke(phone, keys)
        erasing_a_round_asks_about_no_other(phone, keys, 0.1)
        erasing_a_round_asks_about_no_other(phone, keys, 0.3)
