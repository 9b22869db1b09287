#!/usr/bin/env python3
"""Runs the built server on districts of 1,000 villages, whose plans have to take under 10 s."""
import random
import time

from support.checks import check_plan_with_capacity
from support.regions import name, scattered, survey
from support.server import call_as_netcat, load, plan_request, running_server

SITES = [name(1)]


def plans_in_ten_seconds(district, capacity):
    question = plan_request(district, 50, 5000, season="dry", required=SITES, capacity=capacity)
    start = time.monotonic()
    replies = call_as_netcat(question)
    assert time.monotonic() - start < 10 and not replies[-1]["stopped"]
    check_plan_with_capacity(district, question, replies, check_walking=True)


def plans_districts_in_ten_seconds():
    """The search is hardest when the posts have about enough room for everyone."""
    rng = random.Random(1)
    for shrink in (1, 3, 10):
        district = survey("district", 1000, 4000, 32)
        for path in district["paths"]:
            path["metres"] //= shrink
        for village in rng.sample(district["villages"], 100):
            village["capacity"] = rng.randint(1000, 22_000)
        load(district)
        for capacity in (5000, 19_000, 21_000, 1_000_000_000):
            plans_in_ten_seconds(district, capacity)


def plans_tight_districts_in_ten_seconds():
    """A few people are left out here, and most sites look as if a swap to them might help."""
    for seed, side, spare in [(2, 4000, 1), (23, 4000, 1.03), (4, 24_000, 1), (39, 24_000, 1.03)]:
        district = scattered(seed, side)
        load(district)
        people = sum(village["population"] for village in district["villages"])
        plans_in_ten_seconds(district, int(people * spare / 60))


if __name__ == "__main__":
    with running_server():
        plans_districts_in_ten_seconds()
        plans_tight_districts_in_ten_seconds()
