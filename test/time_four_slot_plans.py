#!/usr/bin/env python3
"""Times plans of ten changes for four slots, in a game of 5,000 characters and $PLAYERS players."""
import os
import random

from support.games import ROLES, call_in_time, draft, supply_game
from support.service import call, running

PLAYERS = int(os.environ.get("PLAYERS", 2_000))

# A plan for 100,000 players has a minute, and a report on them takes about 3 s.
MOST_SECONDS = 60
MOST_TIMES_A_REPORT = 20

rng = random.Random(1)
roles = ROLES[:4]

# Nobody owns the guests, who are the cheapest and can play any role.
guests = [{"id": f"character_{n}", "cost": 1, "tags": roles} for n in range(10)]


def draw_role(rng):
    return [rng.choice(roles)]


def lend(each):
    return {"type": "lend", "character": each["id"], "level": 50}


def lower(slot, level):
    return {"type": "loosen", "slot": slot, "to": {"all_of": [roles[slot]], "min_level": level}}


def check(name, level, cost_limit, changes):
    slots = [{"all_of": [role], "min_level": level} for role in roles]
    event = draft(slots=slots, cost_limit=cost_limit)
    request = {"changes": changes, "goals": [{"percent": 90}]}
    plan = call_in_time(name, MOST_TIMES_A_REPORT, event, "plan", request, MOST_SECONDS)["plan"]
    if plan["changes"]:
        call("POST", f"{event}/changes", {"revision": 1, "changes": plan["changes"]})
    assert call("GET", f"{event}/report")["total"]["eligible"] == plan["eligible"]


loans = [lend(each) for each in guests]
lower_levels = [lower(slot, 10) for slot in range(4)]
higher_limit = {"type": "raise_cost_limit", "to": 30}

with running():
    regulars = supply_game(rng, PLAYERS, 5_000, (5, 30), guests, draw_tags=draw_role)

    check("every kind of change", 40, 25, [*map(lend, regulars[:5]), *lower_levels, higher_limit])
    check("alternatives", 45, 40, [lower(n % 4, 40 - 4 * n) for n in range(10)])
    check("nothing helps", 10, 3, loans)
    check("four loans and four lower levels", 51, 4, loans[:6] + lower_levels)

    # This is the slowest of these, since so few plans' answers follow from each other's.
    check("any four loans", 10, 4, loans)
