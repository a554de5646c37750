#!/usr/bin/env python3
"""Checks that suggestions take only a few times as long as a report, whatever the event asks."""
import os
import random

from support.games import HOMES, ROLES, call_in_time, draft, supply_game
from support.service import running

PLAYERS = int(os.environ.get("PLAYERS", 3_000))
MOST_TIMES_A_REPORT = 10

narrow = [
    {"all_of": [role, home], "min_level": 20}
    for role, home in zip(ROLES * 2, HOMES + HOMES[::-1])
]
broad = [{"all_of": [tag], "min_level": 20} for tag in ROLES + HOMES]

# Each keeps most players out, for a different reason.
events = [
    ("narrow slots", narrow, 160),
    ("six narrow slots", narrow[:6], 80),
    ("high levels", [{**slot, "min_level": 46} for slot in broad], 360),
    ("a tag that nobody has", broad[:11] + [{"all_of": ["flier"]}], 360),
    ("a limit that is just too low", broad, 45),
    ("a limit that is far too low", broad, 12),
]

with running():
    supply_game(random.Random(1), PLAYERS, 5_000, (1, 30))
    for name, slots, cost_limit in events:
        event = draft(slots=slots, cost_limit=cost_limit)
        call_in_time(name, MOST_TIMES_A_REPORT, event, "suggestions")
