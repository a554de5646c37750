#!/usr/bin/env python3
"""Times the requests for which the owner has set a limit, on games of $PLAYERS players."""
import os
import random

from support.games import GUEST_LOANS, GUESTS, TWELVE, call_in_time, draft, supply_game
from support.service import call, running

PLAYERS = int(os.environ.get("PLAYERS", 3_000))
rng = random.Random(1)


def plan_five_of_ten_loans():
    supply_game(rng, PLAYERS, 500, (3, 5), GUESTS)
    event = draft(slots=TWELVE, cost_limit=26)

    # It has a minute for 100,000 players, and a report on them takes up to 3 s.
    request = {"changes": GUEST_LOANS, "goals": [{"percent": 50}]}
    plan = call_in_time("five of ten loans", 20, event, "plan", request)["plan"]
    assert (plan["changes"], plan["shortfall"]) == (GUEST_LOANS[:5], 0)

    call("POST", f"{event}/changes", {"revision": 1, "changes": plan["changes"]})
    report = call("GET", f"{event}/report")
    assert report["total"]["eligible"] == plan["eligible"]
    for reported, planned in zip(report["by_tenure"], plan["by_tenure"], strict=True):
        assert reported["eligible"] == planned["eligible"]


with running():
    plan_five_of_ten_loans()
