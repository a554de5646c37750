"""Draws games, and times requests against a report on the same event."""
import math

from support.service import call, measure

ROLES = ["healer", "tank", "mage", "archer", "rogue", "knight"]
HOMES = ["forest", "desert", "sea", "cave", "city", "ice"]
TWELVE = [{"all_of": [tag], "min_level": 5} for tag in ROLES + HOMES]

# Each suits one of the first ten of those slots.
GUESTS = [
    {"id": f"character_{n}", "cost": 1, "tags": slot["all_of"]}
    for n, slot in enumerate(TWELVE[:10])
]
GUEST_LOANS = [{"type": "lend", "character": each["id"], "level": 5} for each in GUESTS]


def draw_role_and_home(rng):
    return [rng.choice(ROLES), rng.choice(HOMES)]


def draw_any_progress(rng):
    """Returns the day that a player joined, and how many characters they own."""
    return "2025-01-01", rng.randint(5, 155)


def supply_players(rng, players, ids, owned_by_all=(), draw_progress=draw_any_progress):
    def draw_player(n):
        joined_on, count = draw_progress(rng)
        owned = rng.sample(ids, count)
        collection = [{"character": each, "level": rng.randint(1, 50)} for each in owned]
        collection += owned_by_all
        return {"id": f"player_{n}", "joined_on": joined_on, "collection": collection}

    for first in range(0, players, 1_000):
        batch = [draw_player(n) for n in range(first, min(first + 1_000, players))]
        call("POST", "/players", {"players": batch})


def supply_game(rng, players, size, costs, guests=(), owned_by_all=(), draw_tags=draw_role_and_home):
    """Returns the characters other than the guests, which are those that players are dealt.

    It replaces the last game, whose catalog can't be larger, since no character is ever removed.
    """
    ids = [f"character_{n}" for n in range(len(guests), size)]
    ordinary = [{"id": each, "cost": rng.randint(*costs), "tags": draw_tags(rng)} for each in ids]
    call("POST", "/characters", {"characters": [*guests, *ordinary]})
    supply_players(rng, players, ids, owned_by_all)
    return ordinary


def draft(**rules):
    """Returns the new event's path."""
    return f"/events/{call('POST', '/events', {'name': 'Timed', 'rules': rules})['id']}"


def read_entrants(event):
    after = ""
    while after is not None:
        page = call("GET", f"{event}/players?after={after}")
        after = page.get("next")
        yield from page["items"]


def call_in_time(name, most_times_a_report, event, route, body=None, most_seconds=math.inf):
    """Returns the reply of one of the event's routes, and fails if that's too slow."""
    # Scripts run side by side, so the load keeps changing. A request is measured against the
    # quicker of the reports on either side of it, and has a few tries.
    for _ in range(5):
        before, _ = measure("GET", f"{event}/report")
        seconds, reply = measure("POST" if body else "GET", f"{event}/{route}", body)
        after, _ = measure("GET", f"{event}/report")
        times = seconds / min(before, after)
        print(f"{name}, {route}: {seconds:.2f} s, or {times:.1f} times a report", flush=True)
        if times <= most_times_a_report and seconds < most_seconds:
            return reply
    raise AssertionError(f"{name} took over {most_times_a_report} times a report, or too long")
