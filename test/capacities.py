#!/usr/bin/env python3
"""Runs the built server on plans with a capacity, for districts and for the largest regions."""
import json
import random
import time

from support.checks import check_plan_with_capacity
from support.regions import closing, country, name, scattered, survey
from support.server import Client, call_as_netcat, load, plan_request, running_server

COUNTRY = country()
SITES = [name(1)]

# This would take minutes.
LONG_PLAN = plan_request(COUNTRY, 10_000, 5000, season="dry", required=SITES, capacity=5000)


def plans_in_ten_seconds(district, capacity):
    question = plan_request(district, 50, 5000, season="dry", required=SITES, capacity=capacity)
    start = time.monotonic()
    replies = call_as_netcat(question)
    assert time.monotonic() - start < 10 and not replies[-1]["stopped"]
    check_plan_with_capacity(district, question, replies, check_walking=True)


def plans_districts_in_ten_seconds():
    """The search is hardest when the posts have about enough room for everyone."""
    rng = random.Random(1)
    for shrink in (1, 3, 10):
        district = survey("district", 1000, 4000, 32)
        for path in district["paths"]:
            path["metres"] //= shrink
        for village in rng.sample(district["villages"], 100):
            village["capacity"] = rng.randint(1000, 22_000)
        load(district)
        for capacity in (5000, 19_000, 21_000, 1_000_000_000):
            plans_in_ten_seconds(district, capacity)


def plans_tight_districts_in_ten_seconds():
    """A few people are left out here, and most sites look as if a swap to them might help."""
    for seed, side, spare in [(2, 4000, 1), (23, 4000, 1.03), (4, 24_000, 1), (39, 24_000, 1.03)]:
        district = scattered(seed, side)
        load(district)
        people = sum(village["population"] for village in district["villages"])
        plans_in_ten_seconds(district, int(people * spare / 60))


def hears_a_stop_and_holds_up_nobody():
    """There are more of these plans than the server has threads."""
    district = scattered(39, 24_000)
    load(district)
    clients = [Client() for _ in range(12)]
    for client in clients:
        client.send(LONG_PLAN)
    firsts = [[client.read() for _ in range(100)] for client in clients]

    start = time.monotonic()
    for capacity in ({}, {"capacity": 5000}):
        question = plan_request(district, 5, 1000, season="dry", required=SITES, **capacity)
        assert call_as_netcat(question)[-1]["type"] == "done"
    assert time.monotonic() - start < 5

    start = time.monotonic()
    for client in clients:
        client.send({"type": "stop"})
    plans = [first + client.read_answer() for first, client in zip(firsts, clients)]
    assert time.monotonic() - start < 20 and all(replies[-1]["stopped"] for replies in plans)
    check_plan_with_capacity(COUNTRY, LONG_PLAN, plans[0])


def hears_the_longest_stop():
    """A line that's one byte longer is refused, and isn't a stop."""
    stop = b"\n" * (10 << 20) + b'{"type":'.ljust((64 << 20) - 7) + b'"stop"}'
    client = Client()
    client.send(LONG_PLAN)
    first = [client.read() for _ in range(10)]
    client.socket.sendall(stop + b"\r\n")
    assert (first + client.read_answer())[-1]["stopped"]

    short = json.dumps(LONG_PLAN | {"budget": 5}).encode()
    client.socket.sendall(short + stop + b" \n")
    assert not client.read_answer()[-1]["stopped"] and client.read()["code"] == "too_large"


def plans_the_largest_regions_with_a_capacity():
    question = plan_request(COUNTRY, 200, 8000, required=SITES, capacity=20_000)
    check_plan_with_capacity(COUNTRY, question, call_as_netcat(question))
    question["closed"] = closing(COUNTRY["paths"][::10])
    check_plan_with_capacity(COUNTRY, question, call_as_netcat(question))

    # Every village has a post, which makes the longest `done`.
    crowded = COUNTRY | {"posts": [name(i) for i in range(50_000) if i != 1]}
    load(crowded)
    question = plan_request(crowded, 1, 2000, season="dry", required=SITES, capacity=900)
    check_plan_with_capacity(crowded, question, call_as_netcat(question))

    # Everyone can walk to everyone, which is the most travel that's allowed.
    district = survey("district", 5000, 20_000, 70)
    load(district)
    question = plan_request(district, 50, 1_000_000, season="dry", required=SITES, capacity=95_000)
    check_plan_with_capacity(district, question, call_as_netcat(question))


def ends_a_plan_at_a_shutdown(server):
    load(COUNTRY)
    client = Client()
    client.send(LONG_PLAN)
    first = [client.read() for _ in range(10)]
    server.terminate()
    replies = first + client.read_answer()
    assert replies[-1]["stopped"]
    check_plan_with_capacity(COUNTRY, LONG_PLAN, replies)
    server.wait()


if __name__ == "__main__":
    with running_server() as server:
        plans_districts_in_ten_seconds()
        plans_tight_districts_in_ten_seconds()
        load(COUNTRY)
        hears_a_stop_and_holds_up_nobody()
        hears_the_longest_stop()
        plans_the_largest_regions_with_a_capacity()
        ends_a_plan_at_a_shutdown(server)
