#!/usr/bin/env python3
"""Runs the built server on plans with a capacity whose searches have to end in seconds."""
import random
import time

from support.checks import check_plan_with_capacity
from support.regions import country, name, survey
from support.server import Client, load, plan_request, running_server

COUNTRY = country()
SITES = [name(1)]
DISTRICT = survey("district", 5000, 20_000, 70) | {"posts": []}


def call_within(seconds, question):
    client, start = Client(), time.monotonic()
    client.socket.settimeout(seconds)
    replies = client.call(question)
    print(question, f"{len(replies)} replies in {time.monotonic() - start:.2f} s")
    assert time.monotonic() - start < seconds and not replies[-1]["stopped"]
    return replies


def ends_once_the_district_is_covered():
    load(DISTRICT)
    question = plan_request(DISTRICT, 5000, 10_000, season="dry", capacity=1000)
    started, *steps, done = call_within(10, question)
    assert started["covered"] == 0 and [step["type"] for step in steps] == ["added"] * 4995
    assert (done["covered"], done["left_out"]) == (4_994_167, [])


def ends_once_the_country_is_covered():
    load(COUNTRY)
    plans = [call_within(10, plan_request(COUNTRY, 10_000, 3000, season="dry", **terms))
             for terms in ({}, {"capacity": 1_000_000_000})]
    assert plans[0][1:-1] == plans[1][1:-1]
    for started, *steps, done in plans:
        assert (started["covered"], len(steps), len(done["sites"])) == (147_180, 5856, 5540)
        assert (done["covered"], done["left_out"]) == (49_802_882, [])


def draw_district(rng):
    """It may have posts, villages with their own capacities, and people whom no site can reach."""
    district, capacity = survey("district", 2500, 10_000, 50), rng.randint(1050, 1400)
    for village in rng.sample(district["villages"], rng.choice([0, 100])):
        village["capacity"] = rng.randint(capacity // 2, capacity)
    district["villages"] += [{"name": name(2500 + i), "population": 10, "can_host": False}
                             for i in range(rng.choice([0, 3]))]
    district["posts"] = [name(i) for i in rng.sample(range(2, 2500), rng.choice([0, 250]))]
    return district, capacity


def call_that_ends_soon_after_its_last_site(question):
    client = Client()
    client.send(question)
    replies = [client.read()]
    while replies[-1]["type"] != "done":
        if replies[-1]["type"] in ("started", "added"):
            deadline = time.monotonic() + 5
        client.socket.settimeout(max(deadline - time.monotonic(), 0.001))
        replies.append(client.read())
    return replies


def ends_once_no_site_gains_anybody(seed):
    """That's so with a budget to spare, and with just enough for the sites that it adds."""
    rng = random.Random(seed)
    district, capacity = draw_district(rng)
    load(district)
    question = plan_request(district, 2500, rng.randint(5000, 9000), season="dry", required=SITES,
                            capacity=capacity)
    generous = call_that_ends_soon_after_its_last_site(question)
    check_plan_with_capacity(district, question, generous)
    question["budget"] = sum(reply["type"] in ("required", "added") for reply in generous)
    assert question["budget"] < 2500 and not generous[-1]["stopped"]
    assert call_that_ends_soon_after_its_last_site(question)[1:] == generous[1:]


def with_posts(seed, count):
    return COUNTRY | {"posts": [name(i) for i in random.Random(seed).sample(range(50_000), count)]}


def adds_fifty_posts_to_5000_with_nearly_enough_room():
    load(with_posts(2, 5000))
    question = plan_request(COUNTRY, 50, 5000, season="dry", capacity=9900)
    started, *steps, done = call_within(20, question)
    assert (started["covered"], len(steps), len(done["sites"])) == (49_484_971, 59, 50)
    assert (done["covered"], len(done["left_out"])) == (49_735_230, 92)


def adds_fifty_posts_wherever_room_is_nearly_enough(seed):
    """The search is hardest when some of the fifty are enough to make room for everyone."""
    rng = random.Random(seed)
    count = rng.randint(2000, 5000)
    load(with_posts(seed, count))
    walk_metres, capacity = 8500 - 7 * count // 10, 49_700_000 // (count + rng.randint(5, 35))
    question = plan_request(COUNTRY, 50, walk_metres, season="dry", capacity=capacity)
    done = call_within(40, question)[-1]
    assert done["covered"] == sum(post["people"] for post in done["posts"])


if __name__ == "__main__":
    with running_server():
        ends_once_the_district_is_covered()
        ends_once_the_country_is_covered()
        for seed in range(4):
            ends_once_no_site_gains_anybody(seed)
        adds_fifty_posts_to_5000_with_nearly_enough_room()
        for seed in range(4):
            adds_fifty_posts_wherever_room_is_nearly_enough(seed)
