#!/usr/bin/env python3
"""Sends each route the largest input that its limits allow."""
import os
import random

from support.service import call, running, timed

PLAYERS = int(os.environ.get("PLAYERS", 16))  # Sixteen whole catalogs fill one upload.
rng = random.Random(1)
tags = [f"{n:032}" for n in range(18)]
ids = [f"{n:064}" for n in range(5_000)]


def player(n, owned):
    collection = [{"character": each, "level": 1_000_000} for each in owned]
    return {"id": f"{n:064}", "joined_on": "1970-01-01", "collection": collection}


characters = [
    {"id": each, "cost": rng.randint(500_000, 1_000_000), "tags": rng.sample(tags, 16)}
    for each in ids
]
slots = [
    {"all_of": rng.sample(tags, 16), "any_of": rng.sample(tags, 16), "min_level": 1_000_000}
    for _ in range(12)
]
loans = [{"character": each, "level": 1_000_000} for each in ids[:100]]

with running():
    assert timed("POST", "/characters", {"characters": characters})["saved"] == 5_000
    assert len(timed("GET", "/characters")["items"]) == 500
    for first in range(0, PLAYERS, 16):
        batch = [player(n, ids) for n in range(first, min(first + 16, PLAYERS))]
        call("POST", "/players", {"players": batch})

    # Nobody can afford the first event, and it has room for a loan, so every change is tried on
    # every player.
    for cost_limit, lent in [(5_999_999, 99)] + [(12_000_000, 100)] * 99:
        rules = {"slots": slots, "cost_limit": cost_limit, "loans": loans[:lent]}
        call("POST", "/events", {"name": "\N{DRAGON}" * 200, "rules": rules})

    assert len(timed("GET", "/events")["items"]) == 100
    assert timed("GET", "/events/1/report")["total"]["over_cost_limit"] == PLAYERS
    assert timed("GET", "/events/2/report")["total"]["eligible"] == PLAYERS
    assert all(len(each["team"]) == 12 for each in timed("GET", "/events/2/players")["items"])
    assert timed("GET", "/events/1/suggestions?per_kind=5000")["outcomes"] == []

    changes = [
        {"type": "loosen", "slot": n % 12, "to": {**slots[n % 12], "min_level": n + 1}}
        for n in range(100)
    ]
    assert len(timed("POST", "/events/1/comparison", {"changes": changes})["outcomes"]) == 100

    # All 1,024 sets of these go together, and none is enough, so each is a plan that falls short.
    rules = {"slots": slots, "cost_limit": 5_999_999, "loans": loans[:90]}
    roomy = f"/events/{call('POST', '/events', {'name': 'Roomy', 'rules': rules})['id']}"
    new_loans = [{"type": "lend", **loan} for loan in loans[90:]]
    bands = ["days_0_to_6", "days_7_to_29", "days_30_to_89", "days_90_to_364", "days_365_and_up"]
    goals = [{"tenure": band, "percent": 100} for band in bands] + [{"percent": 100}]
    for revision, ten in enumerate([changes[:10], new_loans], 1):
        plan = timed("POST", f"{roomy}/plan", {"changes": ten, "goals": goals})["plan"]
        assert (plan["changes"], plan["shortfall"]) == ([], 2 * PLAYERS)
        saved = timed("POST", f"{roomy}/changes", {"revision": revision, "changes": ten})
        assert saved["revision"] == revision + 1

    # Everything that's owned or lent is exactly at the first cap, and above the second.
    lower = [{**slot, "min_level": 999_999} for slot in slots]
    for revision, (cap, eligible) in enumerate([(1_000_000, PLAYERS), (999_999, 0)], 3):
        rules = {"slots": lower, "cost_limit": 12_000_000, "max_level": cap, "loans": loans[:90]}
        timed("PUT", roomy, {"revision": revision, "name": "Capped", "rules": rules})
        assert timed("GET", f"{roomy}/report")["total"]["eligible"] == eligible
        page = timed("GET", f"{roomy}/players")["items"]
        assert all(("team" in each) == (eligible > 0) for each in page)
        assert timed("GET", f"{roomy}/suggestions?per_kind=5000")["outcomes"] == []
        outcomes = timed("POST", f"{roomy}/comparison", {"changes": changes})["outcomes"]
        assert [each["eligible"] for each in outcomes] == [eligible] * 100
        plan = timed("POST", f"{roomy}/plan", {"changes": new_loans, "goals": goals})["plan"]
        assert (plan["changes"], plan["eligible"]) == ([], eligible)

    assert timed("POST", "/events/2/publish", {"revision": 1})["revision"] == 1
    assert timed("DELETE", "/events/3?revision=1") is None

    batch = [player(n, ids[:85]) for n in range(1_000)]
    assert timed("POST", "/players", {"players": batch})["saved"] == 1_000

    # The longest reply: everyone is one character short, so nearly any loan admits them, and each
    # outcome lists all the unknown tags that twelve slots can name and still be filled.
    call("POST", "/players", {"players": [player(n, ids[:11]) for n in range(1_000)]})
    slips = [f"x{n:031}" for n in range(12 * 15)]
    call("POST", "/characters", {"characters": [{**each, "tags": tags[:16]} for each in characters]})
    misspelled = [{"all_of": tags[:16], "any_of": tags[:1] + slips[n::12]} for n in range(12)]
    rules = {"slots": misspelled, "cost_limit": 12_000_000}
    event = call("POST", "/events", {"name": "Slips", "rules": rules})["id"]
    outcomes = timed("GET", f"/events/{event}/suggestions?per_kind=5000")["outcomes"]
    assert [each["unknown_tags"] for each in outcomes] == [slips] * (5_000 - 11)
