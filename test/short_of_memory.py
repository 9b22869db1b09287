#!/usr/bin/env python3
"""Runs the built server under a memory limit, as it would be in a small container."""
import contextlib
import json
import os
import random
import socket
import subprocess

PORT = int(os.environ["PORT"])


@contextlib.contextmanager
def server_with(memory):
    """Gives a function that sends a request on one connection, and returns its last reply."""
    command = [os.environ["PROGRAM"], "--listen", f"127.0.0.1:{PORT}"]
    environment = os.environ | {"STET_MEMORY": memory}
    with subprocess.Popen(command, stdout=subprocess.PIPE, env=environment) as server:
        try:
            assert server.stdout.readline().startswith(b"listening")
            with socket.create_connection(("127.0.0.1", PORT), timeout=300) as connection:
                replies = map(json.loads, connection.makefile("rb"))

                def call(request):
                    connection.sendall(json.dumps(request, separators=",:").encode() + b"\n")
                    return next(r for r in replies if r["type"] in ("loaded", "done", "error"))

                yield call
        finally:
            server.terminate()
    assert server.returncode == 0


def load_row(village_count, path_count):
    """Villages in a row, 1 metre apart, with one person each and the longest names."""
    names = [f"{i:0100}" for i in range(village_count)]
    starts = [i % (village_count - 1) for i in range(path_count)]
    return {"type": "load", "region": "row",
            "villages": [{"name": name, "population": 1} for name in names],
            "paths": [{"from": names[i], "to": names[i + 1], "metres": 1} for i in starts]}


def plan(walk_metres, season="year_round"):
    return {"type": "plan", "region": "row", "budget": 1, "walk_metres": walk_metres,
            "season": season}


def old_travel_gives_way(memory):
    """Each load leaves behind 200 MB of travel that nobody can use again."""
    with server_with(memory) as call:
        for _ in range(5):
            assert call(load_row(5000, 4999))["type"] == "loaded"
            assert call(plan(5000))["covered"] == 5000
        assert call(load_row(50_000, 200_000))["type"] == "loaded"


def earlier_calls_take_no_room(memory):
    """Each of these requests fits in a fresh server, so it has to fit after any of the others."""
    rng = random.Random(memory)
    with server_with(memory) as call:
        for _ in range(6):
            villages = rng.choice([1000, 3000, 4000, 5000])
            assert call(load_row(villages, rng.choice([villages, 20_000])))["type"] == "loaded"
            for season in rng.choices(["dry", "year_round"], k=2):
                metres = rng.choice([300, 1000, 5000])
                assert call(plan(metres, season))["covered"] == min(2 * metres + 1, villages)

            # This cuts off the first village.
            request = plan(5000) | {"closed": [{"from": f"{0:0100}", "to": f"{1:0100}"}]}
            assert call(request)["covered"] == villages - 1


def old_travel_gives_way_to_closed_paths(memory, entries):
    """With the shortest names, a line has the most entries for its size."""
    closed = [{"from": "a", "to": "b"}] * entries
    with server_with(memory) as call:
        for _ in range(3):
            assert call(load_row(5000, 4999))["type"] == "loaded"
            assert call(plan(5000))["covered"] == 5000
        assert call({"type": "load", "region": "row", "paths": [closed[0] | {"metres": 1}],
                     "villages": [{"name": name, "population": 1} for name in "ab"]})["people"] == 2
        assert call(plan(1) | {"closed": closed})["covered"] == 1


def refuses_travel_that_does_not_fit():
    with server_with("200M") as call:
        assert call(load_row(5000, 4999))["type"] == "loaded"
        assert call(plan(5000))["code"] == "full"
        assert call(plan(10))["covered"] == 21


def answers_wherever_memory_runs_out(memory):
    """The requests grow until they don't fit. Each gets its right answer, or is refused as full."""
    with server_with(memory) as call:
        refusals = 0
        for villages, paths in [(2000, 2000), (5000, 5000), (20_000, 40_000), (50_000, 100_000)]:
            reply = call(load_row(villages, paths))
            assert reply.get("villages") == villages or reply["code"] == "full"
            if reply["type"] == "error":
                continue
            for metres in (0, 50, 10_000_000 // villages):
                reply = call(plan(metres))
                refusals += reply["type"] == "error"
                covered = min(2 * metres + 1, villages)
                assert reply.get("covered") == covered or reply["code"] == "full"
        assert refusals > 0
        assert call(load_row(2, 1))["type"] == "loaded" and call(plan(1))["covered"] == 2


if __name__ == "__main__":
    refuses_travel_that_does_not_fit()
    for limit in ("96M", "128M", "192M", "256M"):
        answers_wherever_memory_runs_out(limit)
    old_travel_gives_way("512M")
    old_travel_gives_way("1G")
    old_travel_gives_way_to_closed_paths("512M", 1_000_000)
    old_travel_gives_way_to_closed_paths("1G", 3_000_000)
    for limit in ("512M", "640M", "768M"):
        earlier_calls_take_no_room(limit)
