#!/usr/bin/env python3
"""Runs the built server under a memory limit, as it would be in a small container."""
import random

from support.regions import closing, pair, row
from support.server import Client, load_request, plan_request, running_server


def leave_travel_behind(client, times):
    """Each load leaves behind 200 MB of travel that nobody can use again."""
    region = row(5000, 4999)
    for _ in range(times):
        client.load(region)
        assert client.call(plan_request(region, 1, 5000))[-1]["covered"] == 5000


def old_travel_gives_way(memory):
    with running_server(memory):
        client = Client(is_compact=True)
        leave_travel_behind(client, 5)
        client.load(row(50_000, 200_000))


def old_travel_gives_way_to_closed_paths(memory, entries):
    """With the shortest names, a line has the most entries for its size."""
    with running_server(memory):
        client, region = Client(is_compact=True), pair() | {"region": "row"}
        leave_travel_behind(client, 3)
        assert client.call(load_request(region))[0]["people"] == 2
        question = plan_request(region, 1, 1, closed=closing(region["paths"]) * entries)
        assert client.call(question)[-1]["covered"] == 1


def earlier_calls_take_no_memory(memory):
    """Each of these requests fits in a fresh server, so it has to fit after any of the others."""
    rng = random.Random(memory)
    with running_server(memory):
        client = Client(is_compact=True)
        for _ in range(6):
            villages = rng.choice([1000, 3000, 4000, 5000])
            region = row(villages, rng.choice([villages, 20_000]))
            client.load(region)
            for season in rng.choices(["dry", "year_round"], k=2):
                metres = rng.choice([300, 1000, 5000])
                done = client.call(plan_request(region, 1, metres, season=season))[-1]
                assert done["covered"] == min(2 * metres + 1, villages)

            # This cuts off the first village.
            question = plan_request(region, 1, 5000, closed=closing(region["paths"][:1]))
            assert client.call(question)[-1]["covered"] == villages - 1


def refuses_travel_that_does_not_fit():
    with running_server("200M"):
        client, region = Client(is_compact=True), row(5000, 4999)
        client.load(region)
        assert client.call(plan_request(region, 1, 5000))[-1]["code"] == "full"
        assert client.call(plan_request(region, 1, 10))[-1]["covered"] == 21


def answers_wherever_memory_runs_out(memory):
    """The requests grow until they don't fit. Each gets its right answer, or is refused as full."""
    with running_server(memory):
        client, refusals = Client(is_compact=True), 0
        for villages, paths in [(2000, 2000), (5000, 5000), (20_000, 40_000), (50_000, 100_000)]:
            region = row(villages, paths)
            [reply] = client.call(load_request(region))
            assert reply.get("villages") == villages or reply["code"] == "full"
            if reply["type"] == "error":
                continue
            for metres in (0, 50, 10_000_000 // villages):
                reply = client.call(plan_request(region, 1, metres))[-1]
                refusals += reply["type"] == "error"
                covered = min(2 * metres + 1, villages)
                assert reply.get("covered") == covered or reply["code"] == "full"
        assert refusals > 0
        smallest = row(2, 1)
        client.load(smallest)
        assert client.call(plan_request(smallest, 1, 1))[-1]["covered"] == 2


if __name__ == "__main__":
    refuses_travel_that_does_not_fit()
    for limit in ("96M", "128M", "192M", "256M"):
        answers_wherever_memory_runs_out(limit)
    old_travel_gives_way("512M")
    old_travel_gives_way("1G")
    old_travel_gives_way_to_closed_paths("512M", 1_000_000)
    old_travel_gives_way_to_closed_paths("1G", 3_000_000)
    for limit in ("512M", "640M", "768M"):
        earlier_calls_take_no_memory(limit)
