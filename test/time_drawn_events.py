#!/usr/bin/env python3
"""Times requests for drawn events, whose cost limits are set where the most players are in doubt."""
import os
import random
import statistics

from support.games import GUEST_LOANS, GUESTS, HOMES, ROLES, call_in_time, draft, supply_game
from support.service import call, running

PLAYERS = int(os.environ.get("PLAYERS", 1_000))
rng = random.Random(1)
TAGS = ROLES + HOMES

# Every slot asks for more than level 1, so either a loan or a loosening lets a cheap guest play.
LOW_GUESTS = [{"character": each["id"], "level": 1} for each in GUESTS]


def draw_slots(count, other_tags):
    return [
        {"any_of": [tag, *rng.sample(TAGS, other_tags)], "min_level": rng.randint(2, 5)}
        for tag in TAGS[:count]
    ]


def median_cost(slots, changes=()):
    event = draft(slots=slots, cost_limit=0)
    if changes:
        call("POST", f"{event}/changes", {"revision": 1, "changes": changes})
    page = call("GET", f"{event}/players")["items"]
    return statistics.median_low(each["cost"] for each in page if "cost" in each)


def lower_levels(slots):
    return [
        {"type": "loosen", "slot": n, "to": {**slot, "min_level": 1}} for n, slot in enumerate(slots)
    ]


def time_plans(name, slots):
    lowered = lower_levels(slots)
    for count in [0, rng.randint(1, 5), min(len(slots), 10)]:
        changes = lowered[:count] + GUEST_LOANS[count:]

        # Most players need about half of the changes, so few sets' answers follow from others'.
        halfway = (median_cost(slots) + median_cost(slots, changes)) // 2
        event = draft(slots=slots, cost_limit=halfway)
        request = {"changes": changes, "goals": [{"percent": 50}]}

        # Scripts get a development build, which doesn't vectorize the loop for each loosening.
        most = 25 + 2 * count
        reply = call_in_time(f"{name}, {count} loosenings", most, event, "plan", request)
        assert reply["plan"]["changes"]


def time_suggestions(name, slots):
    median = median_cost(slots)
    for too_low_by in [0, 1, rng.randint(2, 5)]:
        event = draft(slots=slots, cost_limit=median - too_low_by)
        call_in_time(f"{name}, {too_low_by} too low", 10, event, "suggestions")


def time_comparisons(name, slots):
    limit = median_cost(slots) - 1
    event = draft(slots=slots, cost_limit=limit)
    raises = [{"type": "raise_cost_limit", "to": limit + n} for n in range(100)]
    for kind, most, choices in [
        ("limits", 5, raises),
        ("loans", 10, GUEST_LOANS),
        ("loosenings", 10, lower_levels(slots)),
    ]:
        request = {"changes": rng.choices(choices, k=100)}
        reply = call_in_time(f"{name}, 100 {kind}", most, event, "comparison", request)
        assert reply["outcomes"][0]["gained"] > 0


with running():
    for size, costs in [(500, (3, 5)), (5_000, (3, 3)), (5_000, (2, 30))]:
        supply_game(rng, PLAYERS, size, costs, GUESTS, LOW_GUESTS)
        for count, other_tags in [(12, 0), (12, rng.randint(1, 6)), (rng.randint(5, 11), 12)]:
            name = f"{size} characters at {costs}, {count} slots of {other_tags + 1} tags"
            slots = draw_slots(count, other_tags)
            time_plans(name, slots)
            time_suggestions(name, slots)
            time_comparisons(name, slots)
