"""Draws games, and times requests against a report on the same event."""
import time

from support.service import call

ROLES = ["healer", "tank", "mage", "archer", "rogue", "knight"]
HOMES = ["forest", "desert", "sea", "cave", "city", "ice"]
TWELVE = [{"all_of": [tag], "min_level": 5} for tag in ROLES + HOMES]

# Each suits one of the first ten of those slots.
GUESTS = [
    {"id": f"character_{n}", "cost": 1, "tags": slot["all_of"]}
    for n, slot in enumerate(TWELVE[:10])
]
GUEST_LOANS = [{"type": "lend", "character": each["id"], "level": 5} for each in GUESTS]


def supply_game(rng, players, size, costs, guests=(), owned_by_all=()):
    """Replaces the last game, whose catalog can't be larger, since no character is ever removed."""
    ids = [f"character_{n}" for n in range(len(guests), size)]
    ordinary = [
        {"id": each, "cost": rng.randint(*costs), "tags": [rng.choice(ROLES), rng.choice(HOMES)]}
        for each in ids
    ]
    call("POST", "/characters", {"characters": [*guests, *ordinary]})

    def draw_player(n):
        owned = rng.sample(ids, rng.randint(5, 155))
        collection = [{"character": each, "level": rng.randint(1, 50)} for each in owned]
        collection += owned_by_all
        return {"id": f"player_{n}", "joined_on": "2025-01-01", "collection": collection}

    for first in range(0, players, 1_000):
        batch = [draw_player(n) for n in range(first, min(first + 1_000, players))]
        call("POST", "/players", {"players": batch})


def draft(**rules):
    """Returns the new event's path."""
    return f"/events/{call('POST', '/events', {'name': 'Timed', 'rules': rules})['id']}"


def seconds_for_report(event):
    began = time.monotonic()
    call("GET", f"{event}/report")
    return time.monotonic() - began


def call_in_time(name, most_times_a_report, event, route, body=None):
    """Returns the reply of one of the event's routes, and fails if that's too slow."""
    # Scripts run side by side, so the load keeps changing. A request is measured against the
    # quicker of the reports on either side of it, and has a few tries.
    for _ in range(5):
        before = seconds_for_report(event)
        began = time.monotonic()
        reply = call("POST" if body else "GET", f"{event}/{route}", body)
        seconds = time.monotonic() - began
        times = seconds / min(before, seconds_for_report(event))
        print(f"{name}, {route}: {seconds:.2f} s, or {times:.1f} times a report", flush=True)
        if times <= most_times_a_report:
            return reply
    raise AssertionError(f"{name} took over {most_times_a_report} times a report")
