#!/usr/bin/env python3
"""Runs the built server on plans with a capacity whose searches have to end in seconds."""
import os
import random
import subprocess
import time

from capacities import check
from largest import PORT, Client, load, name, survey

COUNTRY = survey("country", 50_000, 200_000, 224)
DISTRICT = survey("district", 5000, 20_000, 70) | {"posts": []}


def dry(region, budget, walk_metres, **terms):
    return {"region": region["region"], "budget": budget, "walk_metres": walk_metres,
            "season": "dry", "required": []} | terms


def plan_within(seconds, question):
    client, start = Client(), time.monotonic()
    client.socket.settimeout(seconds)
    client.send(type="plan", **question)
    replies = client.read_plan()
    print(question, f"{len(replies)} replies in {time.monotonic() - start:.2f} s")
    assert time.monotonic() - start < seconds and not replies[-1]["stopped"]
    return replies


def ends_once_the_district_is_covered():
    assert load(DISTRICT)["type"] == "loaded"
    started, *steps, done = plan_within(10, dry(DISTRICT, 5000, 10_000, capacity=1000))
    assert started["covered"] == 0 and [step["type"] for step in steps] == ["added"] * 4995
    assert (done["covered"], done["left_out"]) == (4_994_167, [])


def ends_once_the_country_is_covered():
    assert load(COUNTRY)["type"] == "loaded"
    plans = [plan_within(10, dry(COUNTRY, 10_000, 3000, **terms))
             for terms in ({}, {"capacity": 1_000_000_000})]
    assert plans[0][1:-1] == plans[1][1:-1]
    for started, *steps, done in plans:
        assert (started["covered"], len(steps), len(done["sites"])) == (147_180, 5856, 5540)
        assert (done["covered"], done["left_out"]) == (49_802_882, [])


def draw_district(rng):
    """It may have posts, villages with their own capacities, and people whom no site can reach."""
    district, capacity = survey("district", 2500, 10_000, 50), rng.randint(1050, 1400)
    for village in rng.sample(district["villages"], rng.choice([0, 100])):
        village["capacity"] = rng.randint(capacity // 2, capacity)
    district["villages"] += [{"name": name(2500 + i), "population": 10, "can_host": False}
                             for i in range(rng.choice([0, 3]))]
    district["posts"] = [name(i) for i in rng.sample(range(2, 2500), rng.choice([0, 250]))]
    return district, capacity


def plan_that_ends_soon_after_its_last_site(question):
    client = Client()
    client.send(type="plan", **question)
    replies = [client.read()]
    while replies[-1]["type"] != "done":
        if replies[-1]["type"] in ("started", "added"):
            deadline = time.monotonic() + 5
        client.socket.settimeout(max(deadline - time.monotonic(), 0.001))
        replies.append(client.read())
    return replies


def ends_once_no_site_gains_anybody(seed):
    """That's so with a budget to spare, and with just enough for the sites that it adds."""
    rng = random.Random(seed)
    district, capacity = draw_district(rng)
    assert load(district)["type"] == "loaded"
    question = dry(district, 2500, rng.randint(5000, 9000), capacity=capacity, required=[name(1)])
    generous = plan_that_ends_soon_after_its_last_site(question)
    check(district, question, generous)
    question["budget"] = sum(reply["type"] in ("required", "added") for reply in generous)
    assert question["budget"] < 2500 and not generous[-1]["stopped"]
    assert plan_that_ends_soon_after_its_last_site(question)[1:] == generous[1:]


def with_posts(seed, count):
    return COUNTRY | {"posts": [name(i) for i in random.Random(seed).sample(range(50_000), count)]}


def adds_fifty_posts_to_5000_with_nearly_enough_room():
    assert load(with_posts(2, 5000))["type"] == "loaded"
    started, *steps, done = plan_within(20, dry(COUNTRY, 50, 5000, capacity=9900))
    assert (started["covered"], len(steps), len(done["sites"])) == (49_484_971, 59, 50)
    assert (done["covered"], len(done["left_out"])) == (49_735_230, 92)


def adds_fifty_posts_wherever_room_is_nearly_enough(seed):
    """The search is hardest when some of the fifty are enough to make room for everyone."""
    rng = random.Random(seed)
    count = rng.randint(2000, 5000)
    assert load(with_posts(seed, count))["type"] == "loaded"
    walk_metres, capacity = 8500 - 7 * count // 10, 49_700_000 // (count + rng.randint(5, 35))
    done = plan_within(40, dry(COUNTRY, 50, walk_metres, capacity=capacity))[-1]
    assert done["covered"] == sum(post["people"] for post in done["posts"])


def main():
    command = [os.environ["PROGRAM"], "--listen", f"127.0.0.1:{PORT}"]
    with subprocess.Popen(command, stdout=subprocess.PIPE) as server:
        try:
            assert server.stdout.readline().startswith(b"listening")
            ends_once_the_district_is_covered()
            ends_once_the_country_is_covered()
            for seed in range(4):
                ends_once_no_site_gains_anybody(seed)
            adds_fifty_posts_to_5000_with_nearly_enough_room()
            for seed in range(4):
                adds_fifty_posts_wherever_room_is_nearly_enough(seed)
        finally:
            server.terminate()
    assert server.returncode == 0


if __name__ == "__main__":
    main()
