#!/usr/bin/env python3
"""Times the requests for which the owner has set a limit, on games of $PLAYERS players."""
import os
import random

from support.games import (
    GUEST_LOANS, GUESTS, HOMES, ROLES, TWELVE, call_in_time, draft, read_entrants, supply_game,
)
from support.service import call, running

PLAYERS = int(os.environ.get("PLAYERS", 3_000))
rng = random.Random(1)


def plan_five_of_ten_loans():
    supply_game(rng, PLAYERS, 500, (3, 5), GUESTS)
    event = draft(slots=TWELVE, cost_limit=26)

    # It has a minute for 100,000 players, and a report on them takes up to 3 s.
    request = {"changes": GUEST_LOANS, "goals": [{"percent": 50}]}
    plan = call_in_time("five of ten loans", 20, event, "plan", request)["plan"]
    assert (plan["changes"], plan["shortfall"]) == (GUEST_LOANS[:5], 0)

    call("POST", f"{event}/changes", {"revision": 1, "changes": plan["changes"]})
    report = call("GET", f"{event}/report")
    assert report["total"]["eligible"] == plan["eligible"]
    for reported, planned in zip(report["by_tenure"], plan["by_tenure"], strict=True):
        assert reported["eligible"] == planned["eligible"]


def suggest_near_the_lowest_cost():
    supply_game(rng, PLAYERS, 5_000, (3, 5))
    with_homes = [
        {"all_of": [role], "any_of": rng.sample(HOMES, 4), "min_level": 5} for role in ROLES * 2
    ]

    # Any twelve characters cost at least 36.
    events = [("one tag", TWELVE, 35), ("one tag", TWELVE, 36), ("four homes", with_homes, 36)]
    for name, slots, limit in events:
        event = draft(slots=slots, cost_limit=limit)
        outcomes = call_in_time(f"{name}, limit {limit}", 10, event, "suggestions")["outcomes"]
        assert bool(outcomes) == (limit == 36)


def compare_a_hundred_limits():
    supply_game(rng, PLAYERS, 5_000, (1, 30))
    event = draft(slots=[{**slot, "min_level": 1} for slot in TWELVE], cost_limit=100, max_level=10)
    changes = [{"type": "raise_cost_limit", "to": limit} for limit in range(101, 201)]
    outcomes = call_in_time("100 limits", 5, event, "comparison", {"changes": changes})["outcomes"]

    costs = [each["cost"] for each in read_entrants(event) if "cost" in each]
    eligible = {each["change"]["to"]: each["eligible"] for each in outcomes}
    assert eligible == {limit: sum(cost <= limit for cost in costs) for limit in range(101, 201)}
    assert eligible[101] < eligible[200]


with running():
    plan_five_of_ten_loans()
    suggest_near_the_lowest_cost()
    compare_a_hundred_limits()
