#!/usr/bin/env python3
"""The drawn cases of kept_travel.py, which would take over a minute with them."""
import random

from support.regions import closing, country, name, ring, row, washout
from support.server import (
    Client, at_once, call, drop_request, load, load_request, plan_request, running_server)

COUNTRY = country()


def earlier_calls_take_no_memory(memory):
    """Each of these requests fits in a fresh server, so it has to fit after any of the others."""
    rng = random.Random(memory)
    with running_server(memory):
        client = Client(is_compact=True)
        for _ in range(6):
            villages = rng.choice([1000, 3000, 4000, 5000])
            region = row(villages, rng.choice([villages, 20_000]))
            client.load(region)
            for season in rng.choices(["dry", "year_round"], k=2):
                metres = rng.choice([300, 1000, 5000])
                done = client.call(plan_request(region, 1, metres, season=season))[-1]
                assert done["covered"] == min(2 * metres + 1, villages)

            # This cuts off the first village.
            question = plan_request(region, 1, 5000, closed=closing(region["paths"][:1]))
            assert client.call(question)[-1]["covered"] == villages - 1


# A little more than a fresh server needs, for each way that a request takes much memory.
MEGABYTES = {"load": 300, "long list": 270, "travel": 440, "long reply": 340}


def draw_requests(rng, kind, count):
    """Returns the regions to load, and the requests to send at once."""
    if kind == "load":
        return [], [load_request(COUNTRY | {"region": f"c{i}"}) for i in range(count)]
    if kind == "long list":
        region, closed = ring(10), washout(0) * rng.randint(600_000, 1_000_000)
        return [region], [plan_request(region, 1, 5, closed=closed)] * count
    if kind == "travel":
        region = ring(rng.randint(4600, 5000))
        return [region], [plan_request(region, 1, 5000, closed=washout(k)) for k in range(count)]
    assert kind == "long reply"
    crowded = COUNTRY | {"posts": [name(i) for i in range(50_000)]}
    return [crowded], [plan_request(crowded, 1, rng.randint(0, 1000), capacity=500)] * count


def keep_travel(rng, megabytes, requests):
    """Fills the half of the memory that travel may have, and asks the plans with other limits."""
    size = rng.randint(1200, 2500)
    old = ring(size, "old")
    load(old)
    for k in range(1 + (megabytes << 19) // (8 * size * size)):
        assert call(plan_request(old, 1, 5000, closed=washout(k)))[-1]["type"] == "done"
    if rng.random() < 0.5:
        call(drop_request(old))
    for request in requests:
        if request["type"] == "plan" and rng.random() < 0.7:
            call(request | {"budget": 0, "walk_metres": rng.randint(200, 2400)})


def answers_as_a_fresh_server_does(seed, kind, count):
    rng = random.Random(f"{seed} {kind} {count}")
    megabytes = count * (MEGABYTES[kind] + rng.randrange(80))
    regions, requests = draw_requests(rng, kind, count)
    answers = []
    for is_fresh in (True, False):
        with running_server(f"{megabytes}M"):
            for region in regions:
                load(region)
            if not is_fresh:
                keep_travel(rng, megabytes, requests)
            answers.append([[reply | {"travel": None} for reply in replies]
                            for replies in at_once(call, requests)])
    assert all(replies[-1]["type"] != "error" for replies in answers[0])
    assert answers[1] == answers[0], [replies[-1].get("code") for replies in answers[1]]


if __name__ == "__main__":
    for limit in ("512M", "640M", "768M"):
        earlier_calls_take_no_memory(limit)
    for kind in MEGABYTES:
        for count in (1, 2):
            answers_as_a_fresh_server_does(1, kind, count)
