#!/usr/bin/env python3
"""Plans the weekend challenge for a game of 500 characters and $PLAYERS players."""
import datetime
import os
import random

from support.service import call, running, timed

PLAYERS = int(os.environ.get("PLAYERS", 5_000))
rng = random.Random(1)
today = datetime.datetime.now(datetime.timezone.utc).date()


def draw_character(n):
    role = rng.choice(["healer", "tank", "mage", "archer", "rogue", "knight"])
    home = rng.choice(["forest", "desert", "sea", "cave", "city", "ice"])
    tags = [role, home] + ["flier"] * (rng.random() < 0.1)
    return {"id": f"character_{n}", "cost": rng.randint(1, 30), "tags": tags}


characters = {each["id"]: each for each in map(draw_character, range(500))}
slots = [{"all_of": [tag], "min_level": 20} for tag in ["healer", "forest", "forest", "flier"]]


def draw_player(n):
    days = rng.randrange(600)
    owned = rng.sample(list(characters), 5 + days // 4)
    return {
        "id": f"player_{n}",
        "joined_on": str(today - datetime.timedelta(days)),
        "collection": [{"character": each, "level": rng.randint(1, 50)} for each in owned],
    }


def count_legal_teams():
    rules = call("GET", "/events/1")["rules"]
    count, after = 0, ""
    while after is not None:
        page = call("GET", f"/events/1/players?after={after}")
        after = page.get("next")
        for team in (each["team"] for each in page["items"] if each["status"] == "eligible"):
            members = [characters[member["character"]] for member in team]
            assert len({member["id"] for member in members}) == len(team) == len(slots)
            assert sum(member["cost"] for member in members) <= rules["cost_limit"]
            for slot, member, shown in zip(rules["slots"], members, team):
                assert set(slot["all_of"]) <= set(member["tags"])
                assert slot["min_level"] <= shown["level"] <= rules.get("max_level", 1_000_000)
            count += 1
    return count


with running():
    call("POST", "/characters", {"characters": list(characters.values())})
    for first in range(0, PLAYERS, 1_000):
        batch = [draw_player(n) for n in range(first, min(first + 1_000, PLAYERS))]
        call("POST", "/players", {"players": batch})
    call("POST", "/events", {"name": "Weekend", "rules": {"slots": slots, "cost_limit": 25}})

    total = timed("GET", "/events/1/report")["total"]
    assert 0 < total["eligible"] < total["players"] == PLAYERS
    best = timed("GET", "/events/1/suggestions")["outcomes"][0]
    assert best["eligible"] > total["eligible"]

    call("POST", "/events/1/changes", {"revision": 1, "change": best["change"]})
    assert count_legal_teams() == best["eligible"]

    capped = {"slots": slots, "cost_limit": 25, "max_level": 35}
    call("PUT", "/events/1", {"revision": 2, "name": "Rookie cup", "rules": capped})
    eligible = timed("GET", "/events/1/report")["total"]["eligible"]
    assert 0 < count_legal_teams() == eligible < total["eligible"]
