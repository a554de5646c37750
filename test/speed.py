#!/usr/bin/env python3
"""Checks that suggestions take only a few times as long as a report, whatever the event asks."""
import random
import time

from support.service import call, running

MOST_TIMES_A_REPORT = 10
rng = random.Random(1)
roles = ["healer", "tank", "mage", "archer", "rogue", "knight"]
homes = ["forest", "desert", "sea", "cave", "city", "ice"]
ids = [f"character_{n}" for n in range(5_000)]


def draw_character(each):
    return {"id": each, "cost": rng.randint(1, 30), "tags": [rng.choice(roles), rng.choice(homes)]}


def draw_player(n):
    owned = rng.sample(ids, rng.randint(5, 155))
    collection = [{"character": each, "level": rng.randint(1, 50)} for each in owned]
    return {"id": f"player_{n}", "joined_on": "2025-01-01", "collection": collection}


def seconds(path):
    began = time.monotonic()
    call("GET", path)
    return time.monotonic() - began


def times_a_report(name, slots, cost_limit):
    rules = {"slots": slots, "cost_limit": cost_limit}
    event = call("POST", "/events", {"name": name, "rules": rules})["id"]

    # They take turns, and the best time of each counts, so that a busy machine slows both alike.
    rounds = [
        (seconds(f"/events/{event}/report"), seconds(f"/events/{event}/suggestions"))
        for _ in range(5)
    ]
    report, suggestions = map(min, zip(*rounds))
    print(f"{name}: {report:.2f} s, and {suggestions / report:.1f} times that", flush=True)
    return suggestions / report


narrow = [
    {"all_of": [role, home], "min_level": 20}
    for role, home in zip(roles * 2, homes + homes[::-1])
]
broad = [{"all_of": [tag], "min_level": 20} for tag in roles + homes]

# Each keeps most players out, for a different reason.
events = [
    ("narrow slots", narrow, 160),
    ("six narrow slots", narrow[:6], 80),
    ("high levels", [{**slot, "min_level": 46} for slot in broad], 360),
    ("a tag that nobody has", broad[:11] + [{"all_of": ["flier"]}], 360),
    ("a limit that is just too low", broad, 45),
    ("a limit that is far too low", broad, 12),
]

with running():
    call("POST", "/characters", {"characters": [draw_character(each) for each in ids]})
    for first in range(0, 3_000, 1_000):
        call("POST", "/players", {"players": [draw_player(first + n) for n in range(1_000)]})

    assert max(times_a_report(*event) for event in events) <= MOST_TIMES_A_REPORT
