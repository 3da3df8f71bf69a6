#!/usr/bin/env python3
"""Sends the largest exercises that the limits allow through each route of the built server."""
import json
import os
import subprocess
import time
import urllib.error
import urllib.request
from concurrent.futures import ThreadPoolExecutor

TOKEN = "a token that is only for this script"
COUNT = 100
NAMES = [f"{at:03}".ljust(64, "x") for at in range(COUNT)]


def call(method, path, body=None):
    request = urllib.request.Request(
        os.environ["URL"] + path,
        method=method,
        data=None if body is None else json.dumps(body).encode(),
        headers={"authorization": f"Bearer {TOKEN}", "content-type": "application/json"},
    )
    began = time.monotonic()
    with urllib.request.urlopen(request, timeout=60) as reply:
        text = reply.read()
    if method == "GET":
        print(f"{path}: {len(text)} bytes in {time.monotonic() - began:.2f} s")
    return json.loads(text) if text else None


def exercise(touches, blends):
    """Each area is painted once, for a minute, and stays wet for a day."""
    return {
        "title": "The largest",
        "class_minutes": 120,
        "areas": [{"name": name, "touches": touches(at)} for at, name in enumerate(NAMES)],
        "steps": [
            {"name": name, "area": name, "color": name, "minutes": 1, "drying_minutes": 1440}
            for name in NAMES
        ],
        "blends": blends,
    }


def add_exercise(described):
    return call("POST", "/exercises", described)["id"]


def begin_painting(described, painted_count, percent=100):
    """Paints the first steps, a minute each, and returns the painting's path."""
    new = {"exercise_id": add_exercise(described), "drying_percent": percent}
    painting = f"/paintings/{call('POST', '/paintings', new)['id']}"
    for minute, name in enumerate(NAMES[:painted_count]):
        call("POST", f"{painting}/strokes", {"step": name, "start": minute})
    return painting


def expect_agreement(now, plan):
    first = plan["steps"][0]
    assert now["status"] == ("wait" if first["wait_minutes"] else "paint")
    assert (now["step"], now["start"]) == (first["step"], first["start"])
    assert (now["end"], now["overrun_minutes"]) == (plan["end"], plan["overrun_minutes"])


def try_routes(described, bleed_count, latest_end):
    path = f"/exercises/{add_exercise(described)}"
    assert len(call("GET", path)["steps"]) == COUNT
    forecast = call("GET", f"{path}/forecast")
    assert sum(len(step["bleeds"]) for step in forecast["steps"]) == bleed_count

    plan = call("GET", f"{path}/plan")
    assert sorted(step["step"] for step in plan["steps"]) == NAMES
    assert plan["end"] <= latest_end, plan["end"]
    assert plan["overrun_minutes"] == max(plan["end"] - 120, 0)

    # A student paints the first half in the teacher's order, whatever bleeds.
    painting = begin_painting(described, 50)
    assert len(call("GET", painting)["steps"]) == 50
    advice = call("GET", f"{painting}/next")
    assert len(advice["safe"]) + len(advice["wait"]) == 50
    rest = call("GET", f"{painting}/plan")
    assert len(rest["steps"]) == 50
    expect_agreement(call("GET", f"{painting}/now"), rest)
    return path, plan


def get_in_time(path):
    began = time.monotonic()
    reply = call("GET", path)
    assert time.monotonic() - began < 2
    return reply


def answers_in_time(painting, minute=""):
    """The replies to `now` and `next`, by name. Each has two seconds."""
    return {view: get_in_time(f"{painting}/{view}?minute={minute}") for view in ["now", "next"]}


def plan_in_time(described, painted_count):
    """`now` and `next` each make the plan too, so they're the ones that are timed."""
    painting = begin_painting(described, painted_count)
    answers_in_time(painting)
    return call("GET", f"{painting}/plan")


def expect_marks(described, painted_count, cleared):
    """After the first steps, just the `cleared` ones miss no blend."""
    safe = answers_in_time(begin_painting(described, painted_count))["next"]["safe"]
    assert len(safe) == COUNT - painted_count
    assert [each["step"] for each in safe if not each["misses_a_blend"]] == cleared


def try_marks(row, chain):
    # Any step can begin one wash, so each has a whole order to be checked.
    expect_marks(exercise(row, [NAMES]), 0, NAMES)

    # A chain of blends can only be begun at an end, and one of those goes against the plan.
    expect_marks(exercise(row, chain), 0, [NAMES[0], NAMES[-1]])

    # Each step dries sooner than the last, and only two stay wet for all of the others.
    hurried = exercise(lambda at: NAMES, [NAMES])
    for at, step in enumerate(hurried["steps"]):
        step["drying_minutes"] = COUNT - at
    expect_marks(hurried, 0, NAMES[:2])

    # Eight drops just fit into a wet wash. After any other step, each order fails only at its end.
    drops = exercise(lambda at: NAMES[:9] if at < 9 else [], [NAMES[:9]])
    drops["steps"][0]["drying_minutes"] = 8
    expect_marks(drops, 1, NAMES[1:9])


def try_marks_without_a_plan(row, chain):
    def with_an_impossible_blend(described):
        for step in described["steps"][-2:]:
            step["drying_minutes"] = 0
        return described

    # The chain's last link is set aside. Step 98 dries at once, so that end is begun at step 97.
    ends = [NAMES[0], NAMES[97], NAMES[99]]
    expect_marks(with_an_impossible_blend(exercise(row, chain)), 0, ends)

    # The eight drops still have to come first, and each other step has a search that fails.
    drops = exercise(lambda at: NAMES[:9] if at < 9 else row(at) if at == 98 else [], [])
    drops["blends"] = [NAMES[:9], NAMES[-2:]]
    drops["steps"][0]["drying_minutes"] = 8
    expect_marks(with_an_impossible_blend(drops), 1, NAMES[1:9])

    # Everything blends and dries at once, which makes the longest lists of blends.
    instant = exercise(lambda at: NAMES, [NAMES])
    for step in instant["steps"]:
        step["drying_minutes"] = 0
    painting = begin_painting(instant, 0)
    assert len(answers_in_time(painting)["next"]["blends_in_the_way"]) == 4950
    painting = begin_painting(instant, 99)
    missed = answers_in_time(painting)["next"]["missed_blends"]
    assert len(missed) == 4950
    for view in ["plan", "now"]:
        assert call("GET", f"{painting}/{view}")["missed_blends"] == missed


def try_later_searches(row):
    # Every third band dries slowly, and each three in turn are a blend. It works as it's written.
    bands = exercise(row, [NAMES[at : at + 3] for at in range(COUNT - 2)])
    for at, step in enumerate(bands["steps"]):
        step["drying_minutes"] = 1 if at % 3 else 1440
    assert plan_in_time(bands, 0)["end"] == COUNT

    # The wash dries too soon for all of its drops, so the search of their group runs out of work.
    drops = exercise(lambda at: NAMES, [NAMES])
    drops["steps"][0]["drying_minutes"] = 40
    assert plan_in_time(drops, 1)["status"] == "no_order_found"


def try_keeping_to_the_plan(row):
    """Each three in turn are a blend, and the last steps have a search of their own."""
    bands = exercise(row, [NAMES[at : at + 3] for at in range(COUNT - 2)])
    for at, step in enumerate(bands["steps"]):
        step["drying_minutes"] = [3, 40, 2, 7, 25][at % 5]
    painting = begin_painting(bands, 0)
    original = plan = call("GET", f"{painting}/plan")
    for count in range(1, COUNT):
        first = plan["steps"].pop(0)
        call("POST", f"{painting}/strokes", {"step": first["step"], "start": first["start"]})
        if count in (1, 50, 92, 95):
            answers_in_time(painting)
            answers_in_time(painting, plan["steps"][0]["start"] + 1)  # This student has strayed.
            plan = call("GET", f"{painting}/plan")
            assert plan["end"] <= original["end"], (plan["end"], original["end"])


def try_skipping_a_layer():
    """Half of the steps each belong under all of the other half, which makes the longest lists."""
    described = exercise(lambda at: [], [])
    for step in described["steps"][:50]:
        step["layer"] = 2
    described["steps"].reverse()
    painting = begin_painting(described, 50)
    answers = answers_in_time(painting)
    shown = answers["next"]["safe"] + call("GET", f"{painting}/plan")["steps"]
    assert [each["belongs_under"] for each in shown] == [NAMES[49::-1]] * 100
    assert answers["now"]["belongs_under"] == NAMES[49::-1]


def try_the_dampest_room():
    """Everything touches, and each step stays wet for four days."""
    described = exercise(lambda at: NAMES, [])
    path = f"/exercises/{add_exercise(described)}"
    assert call("GET", f"{path}/forecast?drying_percent=400")["dry"] == COUNT + 5760
    plan = call("GET", f"{path}/plan?drying_percent=400")
    assert plan["end"] == 99 * 5761 + 1

    painting = begin_painting(described, 0, 400)
    answers_in_time(painting)
    assert call("GET", f"{painting}/plan") == plan


def try_checks():
    """All of it is one wash, so that every step touches each of the others and may mix with it."""
    painting = begin_painting(exercise(lambda at: NAMES, [NAMES]), 50, 400)

    def check(name, found, minute):
        body = {"step": name, "minute": minute, "found": found}
        return call("POST", f"{painting}/checks", body)["dry"]

    def check_first(minute):
        safe = answers_in_time(painting, minute)["next"]["safe"]
        return [each["check_first"] for each in safe]

    # These are the longest lists, and then the largest puddles that have something to name.
    assert check_first(6000) == [NAMES[:50]] * 50
    assert call("GET", f"{painting}/now?minute=6000")["check_first"] == NAMES[:50]
    for name in NAMES[1:50]:
        assert check(name, "wet", 6000) == 6003
    assert check_first("") == [NAMES[:1]] * 50

    # Every step is painted, and has all the checks that are kept.
    for minute, name in enumerate(NAMES[50:], 50):
        call("POST", f"{painting}/strokes", {"step": name, "start": minute})
    for name in NAMES:
        sent = [("wet", 999_998), ("dry", 1_000_000), ("dry", 999_999)]
        assert [check(name, *each) for each in sent] == [1_000_001, 1_000_000, 999_999]
    assert answers_in_time(painting)["next"]["minute"] == 1_000_000
    assert call("GET", painting)["dry"] == call("GET", f"{painting}/plan")["dry"] == 999_999
    call("DELETE", f"{painting}/checks?step={NAMES[0]}")
    assert call("GET", painting)["steps"][0]["dry"] == 5761


def wait_until_up():
    for _ in range(300):
        try:
            return urllib.request.urlopen(os.environ["URL"] + "/healthz").close()
        except urllib.error.URLError:
            time.sleep(0.1)
    raise SystemExit("the server didn't start")


def with_server(scene):
    server = subprocess.Popen([os.environ["PROGRAM"]], env={**os.environ, "ADMIN_TOKEN": TOKEN})
    try:
        wait_until_up()
        scene()
    finally:
        server.terminate()
        server.wait()


def main():
    every_pair = COUNT * (COUNT - 1) // 2

    # Everything touches, so each step waits for the last to dry.
    try_routes(exercise(lambda at: NAMES, []), every_pair, 99 * 1441 + 1)

    # Everything blends too, many times over. This is the largest body.
    try_routes(exercise(lambda at: NAMES, [NAMES] * 200), 0, 100)

    # A row has the longest paths. Every other area is painted, and then the ones between.
    def row(at):
        return NAMES[at + 1 : at + 2]

    path, plan = try_routes(exercise(row, []), every_pair, 1441 + 51)

    # A chain of blends, in which each step has to wait for the one before last to dry.
    chain = [NAMES[at : at + 2] for at in range(COUNT - 1)]
    try_routes(exercise(row, chain), every_pair - 99, 49 * 1441 + 2)

    try_marks(row, chain)
    try_marks_without_a_plan(row, chain)
    try_later_searches(row)
    try_keeping_to_the_plan(row)
    try_skipping_a_layer()
    try_the_dampest_room()
    try_checks()

    # A whole class asks at once, and each gets the same plan.
    with ThreadPoolExecutor(24) as pool:
        assert all(each == plan for each in pool.map(call, ["GET"] * 24, [f"{path}/plan"] * 24))


if __name__ == "__main__":
    with_server(main)
