"""Saved rounds for the scripts to start from, and the phone that they're played on."""
import json
import time

from .chromium import Tab

# It finishes course 1 in 34.
ROUND_A = ("62.347.820_68.349.903.1199.1713_141.437.1033.1401_60.371.881.1205.1734.2012_"
           "177.470.1001.1289.1848.2187.2762_147.443.811.1180.1654.1953.2477.2783.3300")

# The tick at which each of its balls drops.
DROPS = [1064, 1967, 2125, 2296, 3025, 3606]

# Today each course's round has a key of its own. A player who last saved with an earlier version
# has them all under one old key. Each script that begins with a saved round begins from both.
KEYS = ["own", "old"]


def round_a():
    return [{"presses": [int(tick) for tick in hole.split(".")], "ticks": drop}
            for hole, drop in zip(ROUND_A.split("_"), DROPS)]


def pressed_at(tick):
    return [{"presses": [tick], "ticks": tick}]


def storage_with(rounds, keys):
    """What a browser holds for these rounds, which are given by their courses' numbers."""
    if keys == "old":
        return {"rounds": json.dumps(list(rounds.items()))}
    return {f"round/{seed}": json.dumps(holes) for seed, holes in rounds.items()}


def open_phone(browser):
    return Tab(browser, 390, 800, is_phone=True)


def double_tap_slowly(phone, label, gap):
    """Taps a button twice, with the processor slowed four times."""
    place = phone.middle_of(label)
    phone.call("Emulation.setCPUThrottlingRate", rate=4)
    first = time.monotonic()
    phone.point("finger", place, first)
    time.sleep(gap)
    phone.point("finger", place, first + gap)
    phone.settle()
    phone.call("Emulation.setCPUThrottlingRate", rate=1)
