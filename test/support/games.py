"""Draws games of $PLAYERS players, and times requests against a report on the same event."""
import os
import time

from support.service import call

PLAYERS = int(os.environ.get("PLAYERS", 3_000))
ROLES = ["healer", "tank", "mage", "archer", "rogue", "knight"]
HOMES = ["forest", "desert", "sea", "cave", "city", "ice"]
TWELVE = [{"all_of": [tag], "min_level": 5} for tag in ROLES + HOMES]

# Each suits one of the first ten of those slots.
GUESTS = [
    {"id": f"character_{n}", "cost": 1, "tags": slot["all_of"]}
    for n, slot in enumerate(TWELVE[:10])
]
GUEST_LOANS = [{"type": "lend", "character": each["id"], "level": 5} for each in GUESTS]


def supply_game(rng, size, costs, guests=(), owned_by_all=()):
    """Replaces the last game, whose catalog can't be larger, since no character is ever removed."""
    ids = [f"character_{n}" for n in range(len(guests), size)]
    ordinary = [
        {"id": each, "cost": rng.randint(*costs), "tags": [rng.choice(ROLES), rng.choice(HOMES)]}
        for each in ids
    ]
    call("POST", "/characters", {"characters": [*guests, *ordinary]})

    def draw_player(n):
        owned = rng.sample(ids, rng.randint(5, 155))
        collection = [{"character": each, "level": rng.randint(1, 50)} for each in owned]
        collection += owned_by_all
        return {"id": f"player_{n}", "joined_on": "2025-01-01", "collection": collection}

    for first in range(0, PLAYERS, 1_000):
        batch = [draw_player(n) for n in range(first, min(first + 1_000, PLAYERS))]
        call("POST", "/players", {"players": batch})


def draft(**rules):
    """Returns the new event's path."""
    return f"/events/{call('POST', '/events', {'name': 'Timed', 'rules': rules})['id']}"


def call_in_time(name, most_times_a_report, event, route, body=None):
    """Returns the reply of one of the event's routes, and fails if that was too slow."""
    reports, requests = [], []

    # They take turns, and the best time of each counts, so that a busy machine slows both alike.
    for _ in range(3):
        began = time.monotonic()
        call("GET", f"{event}/report")
        reported = time.monotonic()
        reply = call("POST" if body else "GET", f"{event}/{route}", body)
        reports.append(reported - began)
        requests.append(time.monotonic() - reported)

    times = min(requests) / min(reports)
    print(f"{name}, {route}: {min(requests):.2f} s, or {times:.1f} times a report", flush=True)
    assert times <= most_times_a_report
    return reply
