#!/usr/bin/env python3
"""Times plans of ten changes for four slots, in a game of 5,000 characters and $PLAYERS players."""
import os
import random
import time

from support.service import call, running

PLAYERS = int(os.environ.get("PLAYERS", 2_000))

# A plan for 100,000 players has a minute, and a report on them takes about 3 s.
MOST_SECONDS = 60
MOST_TIMES_A_REPORT = 20

rng = random.Random(1)
roles = ["healer", "tank", "mage", "archer"]
ids = [f"character_{n}" for n in range(5_000)]

# Nobody owns the guests, who are the cheapest and can play any role.
guests = [{"id": each, "cost": 1, "tags": roles} for each in ids[:10]]
regulars = [
    {"id": each, "cost": rng.randint(5, 30), "tags": [rng.choice(roles)]} for each in ids[10:]
]


def draw_player(n):
    owned = rng.sample(ids[10:], rng.randint(5, 155))
    collection = [{"character": each, "level": rng.randint(1, 50)} for each in owned]
    return {"id": f"player_{n}", "joined_on": "2025-01-01", "collection": collection}


def lend(each):
    return {"type": "lend", "character": each["id"], "level": 50}


def lower(slot, level):
    return {"type": "loosen", "slot": slot, "to": {"all_of": [roles[slot]], "min_level": level}}


def seconds(method, path, body=None):
    began = time.monotonic()
    call(method, path, body)
    return time.monotonic() - began


def check(name, level, cost_limit, changes):
    slots = [{"all_of": [role], "min_level": level} for role in roles]
    draft = {"name": name, "rules": {"slots": slots, "cost_limit": cost_limit}}
    event = f"/events/{call('POST', '/events', draft)['id']}"
    request = {"changes": changes, "goals": [{"percent": 90}]}

    # They take turns, and the best time of each counts, so that a busy machine slows both alike.
    rounds = [
        (seconds("GET", f"{event}/report"), seconds("POST", f"{event}/plan", request))
        for _ in range(3)
    ]
    report, planning = map(min, zip(*rounds))
    print(f"{name}: {planning:.2f} s, or {planning / report:.1f} times a report", flush=True)
    assert planning < MOST_SECONDS and planning / report <= MOST_TIMES_A_REPORT

    plan = call("POST", f"{event}/plan", request)["plan"]
    if plan["changes"]:
        call("POST", f"{event}/changes", {"revision": 1, "changes": plan["changes"]})
    assert call("GET", f"{event}/report")["total"]["eligible"] == plan["eligible"]


loans = [lend(each) for each in guests]
lower_levels = [lower(slot, 10) for slot in range(4)]
higher_limit = {"type": "raise_cost_limit", "to": 30}

with running():
    call("POST", "/characters", {"characters": guests + regulars})
    for first in range(0, PLAYERS, 1_000):
        call("POST", "/players", {"players": [draw_player(first + n) for n in range(1_000)]})

    check("every kind of change", 40, 25, [*map(lend, regulars[:5]), *lower_levels, higher_limit])
    check("alternatives", 45, 40, [lower(n % 4, 40 - 4 * n) for n in range(10)])
    check("nothing helps", 10, 3, loans)
    check("four loans and four lower levels", 51, 4, loans[:6] + lower_levels)

    # This is the slowest of these, since so few plans' answers follow from each other's.
    check("any four loans", 10, 4, loans)
