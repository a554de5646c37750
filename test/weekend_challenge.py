#!/usr/bin/env python3
"""Plans the weekend challenge for a game of 500 characters and $PLAYERS players."""
import datetime
import os
import random

from support.games import draw_role_and_home, read_entrants, supply_players
from support.service import call, running, timed

PLAYERS = int(os.environ.get("PLAYERS", 5_000))
rng = random.Random(1)
today = datetime.datetime.now(datetime.timezone.utc).date()


def draw_character(n):
    tags = draw_role_and_home(rng) + ["flier"] * (rng.random() < 0.1)
    return {"id": f"character_{n}", "cost": rng.randint(1, 30), "tags": tags}


characters = {each["id"]: each for each in map(draw_character, range(500))}
slots = [{"all_of": [tag], "min_level": 20} for tag in ["healer", "forest", "forest", "flier"]]


def draw_steady_progress(rng):
    days = rng.randrange(600)
    return str(today - datetime.timedelta(days)), 5 + days // 4


def count_legal_teams():
    rules = call("GET", "/events/1")["rules"]
    teams = [each["team"] for each in read_entrants("/events/1") if each["status"] == "eligible"]
    for team in teams:
        members = [characters[member["character"]] for member in team]
        assert len({member["id"] for member in members}) == len(team) == len(slots)
        assert sum(member["cost"] for member in members) <= rules["cost_limit"]
        for slot, member, shown in zip(rules["slots"], members, team):
            assert set(slot["all_of"]) <= set(member["tags"])
            assert slot["min_level"] <= shown["level"] <= rules.get("max_level", 1_000_000)
    return len(teams)


with running():
    call("POST", "/characters", {"characters": list(characters.values())})
    supply_players(rng, PLAYERS, list(characters), draw_progress=draw_steady_progress)
    call("POST", "/events", {"name": "Weekend", "rules": {"slots": slots, "cost_limit": 25}})

    total = timed("GET", "/events/1/report")["total"]
    assert 0 < total["eligible"] < total["players"] == PLAYERS
    best = timed("GET", "/events/1/suggestions")["outcomes"][0]
    assert best["eligible"] > total["eligible"]

    call("POST", "/events/1/changes", {"revision": 1, "change": best["change"]})
    assert count_legal_teams() == best["eligible"]

    capped = {"slots": slots, "cost_limit": 25, "max_level": 35}
    call("PUT", "/events/1", {"revision": 2, "name": "Rookie cup", "rules": capped})
    eligible = timed("GET", "/events/1/report")["total"]["eligible"]
    assert 0 < count_legal_teams() == eligible < total["eligible"]
