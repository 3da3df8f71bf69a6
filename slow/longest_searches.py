#!/usr/bin/env python3
"""Times `now` and `next` on the exercises with the longest searches: those in which few areas touch.

They come too near the limit for a development build or a busy machine, so run this by hand:

    stet build
    PROGRAM=tmp/main URL=http://127.0.0.1:8080 kit/bin/with-database slow/longest_searches.py
"""
import pathlib
import sys
import time

sys.dont_write_bytecode = True
sys.path.insert(0, str(pathlib.Path(__file__).resolve().parent.parent / "test"))
from largest import NAMES, begin_painting, call, exercise, expect_agreement, with_server


def touching_next(areas, blends):
    return exercise(lambda at: NAMES[at + 1 : at + 2] if at in areas else [], blends)


def tangle():
    """The teacher's order works and no cautious one does, so each search is made twice."""
    described = touching_next([94, 95, 96, 98], [NAMES[94:97], NAMES[95:98]])
    for at, minutes in [(95, 1), (96, 1), (98, 200), (99, 200)]:
        described["steps"][at]["drying_minutes"] = minutes
    described["steps"][99]["wait_minutes"] = 200
    return described


def crowded_wash():
    """The wash dries too soon for all of its drops, so each search runs out of work."""
    described = exercise(lambda at: NAMES[:15] if at == 0 else [], [NAMES[:15]])
    for at, step in enumerate(described["steps"]):
        step["drying_minutes"] = 0 if at else 12
    return described


def main():
    for described in [touching_next(range(99), []), touching_next([98], []), tangle()]:
        for painted_count in [1, 25, 50]:
            painting = begin_painting(described, painted_count)
            began = time.monotonic()
            now = call("GET", f"{painting}/now")
            assert time.monotonic() - began < 2.5  # About two seconds.
            expect_agreement(now, call("GET", f"{painting}/plan"))

    painting = begin_painting(crowded_wash(), 1)
    began = time.monotonic()
    assert call("GET", f"{painting}/next")["blends_in_the_way"]
    assert time.monotonic() - began < 2.5


with_server(main)
