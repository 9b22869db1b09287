#!/usr/bin/env python3
"""Runs the built server on plans with a capacity, for districts and for the largest regions.

Each sharing out is checked against searches of this script's own.
"""
import heapq
import json
import math
import os
import random
import subprocess
import time
from collections import defaultdict

from largest import PORT, Client, ask, closing, load, name, open_paths, plan, survey


def catchments(region, question, posts):
    """For each post, the metres to each village within the limit."""
    links, found = defaultdict(list), {}
    for path in open_paths(region, question):
        links[path["from"]].append((path["metres"], path["to"]))
        links[path["to"]].append((path["metres"], path["from"]))
    for post in posts:
        found[post], frontier = {}, [(0, post)]
        while frontier and frontier[0][0] <= question["walk_metres"]:
            metres, village = heapq.heappop(frontier)
            if village not in found[post]:
                found[post][village] = metres
                for length, other in links[village]:
                    heapq.heappush(frontier, (metres + length, other))
    return found


def check(region, question, replies, check_walking=False):
    started, *steps, done = replies
    assert started["covered"] + sum(step["gain"] for step in steps) == done["covered"]
    assert all(step["gain"] > 0 for step in steps if step["type"] in ("added", "swapped"))
    assert len(done["sites"]) <= question["budget"] and done["sites"][:1] == question["required"]
    assert [post["site"] for post in done["posts"]] == sorted(region["posts"]) + done["sites"]
    assert sum(post["people"] for post in done["posts"]) == done["covered"]

    reach = catchments(region, question, region["posts"] + done["sites"])
    capacities = {v["name"]: v.get("capacity", question["capacity"]) for v in region["villages"]}
    waiting = {v["name"]: v["population"] for v in region["villages"]}
    posts_of, with_room = defaultdict(list), []
    for post in done["posts"]:
        site, names = post["site"], [served["name"] for served in post["villages"]]
        assert post["people"] == sum(served["people"] for served in post["villages"])
        assert post["people"] <= capacities[site] and names == sorted(set(names))
        if post["people"] < capacities[site]:
            with_room.append(site)
        for served in post["villages"]:
            assert 1 <= served["people"] <= waiting[served["name"]]
            assert served["metres"] == reach[site][served["name"]]
            waiting[served["name"]] -= served["people"]
            posts_of[served["name"]].append(site)

    in_reach = set().union(*reach.values())
    assert done["left_out"] == [
        {"name": village, "population": people,
         "reason": "posts_full" if village in in_reach else "too_far"}
        for village, people in waiting.items() if people > 0]

    # No chain of moves could give a place to anyone who has none.
    pending, seen = list(with_room), set(with_room)
    while pending:
        for village in reach[pending.pop()]:
            assert waiting[village] == 0
            pending += set(posts_of[village]) - seen
            seen.update(posts_of[village])

    if check_walking:
        assert not can_save_walking(reach, posts_of, waiting, with_room)


def can_save_walking(reach, posts_of, waiting, with_room):
    """Looks for a circle of moves whose metres add up to less than 0, by Bellman and Ford's method."""
    moves = [("room", ("post", site), 0) for site in reach]
    moves += [(("post", site), "room", 0) for site in with_room]
    moves += [("waiting", village, 0) for village, people in waiting.items() if people > 0]
    moves += [(village, "waiting", 0) for village in waiting]
    for site, walks in reach.items():
        for village, metres in walks.items():
            moves.append((village, ("post", site), metres))
            if site in posts_of[village]:
                moves.append((("post", site), village, -metres))
    least = defaultdict(int)
    for _ in range(2 * len(reach) + 5):
        before = dict(least)
        for start, end, metres in moves:
            least[end] = min(least[end], least[start] + metres)
        if least == before:
            return False
    return True


def plans_in_ten_seconds(district, capacity):
    question, start = ask(district, 50, 5000, "dry") | {"capacity": capacity}, time.monotonic()
    replies = plan(question)
    assert time.monotonic() - start < 10 and not replies[-1]["stopped"]
    check(district, question, replies, check_walking=True)


def plans_districts_in_ten_seconds():
    """The search is hardest when the posts have about enough room for everyone."""
    rng = random.Random(1)
    for shrink in (1, 3, 10):
        district = survey("district", 1000, 4000, 32)
        for path in district["paths"]:
            path["metres"] //= shrink
        for village in rng.sample(district["villages"], 100):
            village["capacity"] = rng.randint(1000, 22_000)
        assert load(district)["type"] == "loaded"
        for capacity in (5000, 19_000, 21_000, 1_000_000_000):
            plans_in_ten_seconds(district, capacity)


def scattered(seed, side):
    """1,000 villages in a square, most of them in clusters, each with paths to its four nearest."""
    rng = random.Random(seed)
    centres = [(rng.uniform(0, side), rng.uniform(0, side)) for _ in range(6)]
    places = [tuple(rng.gauss(x, side / 12) for x in rng.choice(centres)) if i % 3
              else (rng.uniform(0, side), rng.uniform(0, side)) for i in range(1000)]
    paths = [{"from": name(i), "to": name(j), "metres": int(metres) + 1, "seasonal": False}
             for i, place in enumerate(places)
             for metres, j in sorted((math.dist(place, other), j)
                                     for j, other in enumerate(places))[1:5]]
    villages = [{"name": name(i), "population": rng.randrange(2000)} for i in range(1000)]
    return {"region": "district", "villages": villages, "paths": paths,
            "posts": [name(i) for i in range(10, 20)]}


def plans_tight_districts_in_ten_seconds():
    """A few people are left out here, and most sites look as if a swap to them might help."""
    for seed, side, spare in [(2, 4000, 1), (23, 4000, 1.03), (4, 24_000, 1), (39, 24_000, 1.03)]:
        district = scattered(seed, side)
        assert load(district)["type"] == "loaded"
        people = sum(village["population"] for village in district["villages"])
        plans_in_ten_seconds(district, int(people * spare / 60))


def hears_a_stop_and_holds_up_nobody(country):
    """There are more of these plans than the server has threads, and each would take minutes."""
    question = ask(country, 10_000, 5000, "dry") | {"capacity": 5000}
    clients = [Client() for _ in range(12)]
    for client in clients:
        client.send(type="plan", **question)
    firsts = [[client.read() for _ in range(100)] for client in clients]

    start = time.monotonic()
    for capacity in ({}, {"capacity": 5000}):
        assert plan(ask({"region": "district"}, 5, 1000, "dry") | capacity)[-1]["type"] == "done"
    assert time.monotonic() - start < 5

    start = time.monotonic()
    for client in clients:
        client.send(type="stop")
    plans = [first + client.read_plan() for first, client in zip(firsts, clients)]
    assert time.monotonic() - start < 20 and all(replies[-1]["stopped"] for replies in plans)
    check(country, question, plans[0])


def hears_the_longest_stop(country):
    """A line that's one byte longer is refused, and isn't a stop."""
    stop = b"\n" * (10 << 20) + b'{"type":'.ljust((64 << 20) - 7) + b'"stop"}'
    client, question = Client(), ask(country, 10_000, 5000, "dry") | {"capacity": 5000}
    client.send(type="plan", **question)
    first = [client.read() for _ in range(10)]
    client.socket.sendall(stop + b"\r\n")
    assert (first + client.read_plan())[-1]["stopped"]

    short = json.dumps({"type": "plan"} | question | {"budget": 5}).encode()
    client.socket.sendall(short + stop + b" \n")
    assert not client.read_plan()[-1]["stopped"] and client.read()["code"] == "too_large"


def plans_the_largest_regions(country):
    question = ask(country, 200, 8000, "year_round") | {"capacity": 20_000}
    check(country, question, plan(question))
    question |= closing(country["paths"][::10])
    check(country, question, plan(question))

    # Every village has a post, which makes the longest `done`.
    crowded = country | {"posts": [name(i) for i in range(50_000) if i != 1]}
    assert load(crowded)["type"] == "loaded"
    question = ask(crowded, 1, 2000, "dry") | {"capacity": 900}
    check(crowded, question, plan(question))

    # Everyone can walk to everyone, which is the most travel that's allowed.
    district = survey("district", 5000, 20_000, 70)
    assert load(district)["type"] == "loaded"
    question = ask(district, 50, 1_000_000, "dry") | {"capacity": 95_000}
    check(district, question, plan(question))


def ends_a_plan_at_a_shutdown(server, country):
    assert load(country)["type"] == "loaded"
    client, question = Client(), ask(country, 10_000, 5000, "dry") | {"capacity": 5000}
    client.send(type="plan", **question)
    first = [client.read() for _ in range(10)]
    server.terminate()
    replies = first + client.read_plan()
    assert replies[-1]["stopped"]
    check(country, question, replies)
    server.wait()


def main():
    command = [os.environ["PROGRAM"], "--listen", f"127.0.0.1:{PORT}"]
    with subprocess.Popen(command, stdout=subprocess.PIPE) as server:
        try:
            assert server.stdout.readline().startswith(b"listening")
            plans_districts_in_ten_seconds()
            plans_tight_districts_in_ten_seconds()
            country = survey("country", 50_000, 200_000, 224)
            assert load(country)["villages"] == 50_000
            hears_a_stop_and_holds_up_nobody(country)
            hears_the_longest_stop(country)
            plans_the_largest_regions(country)
            ends_a_plan_at_a_shutdown(server, country)
        finally:
            server.terminate()
    assert server.returncode == 0


if __name__ == "__main__":
    main()
