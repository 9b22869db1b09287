#!/usr/bin/env python3
"""Under a memory limit, travel that's kept from earlier plans never costs a load or a plan."""
import random

from support.regions import country, name, ring, washout
from support.server import (
    at_once, call, drop_request, load, load_request, plan_request, running_server)

COUNTRY = country()


def check_adds_v0(replies, gain, left_out=()):
    assert replies[1:] == [
        {"type": "added", "site": "v0", "gain": gain, "covered": gain},
        {"type": "done", "stopped": False, "sites": ["v0"], "covered": gain,
         "left_out": [{"name": f"v{i}", "population": 1} for i in left_out]}], replies[0]


def loads_the_country_after_washouts(is_dropped):
    region = ring(1500)
    with running_server("512M"):
        load(region)
        for k in range(15):
            check_adds_v0(call(plan_request(region, 1, 5000, closed=washout(k))), 1500)
        if is_dropped:
            assert call(drop_request(region))[0]["type"] == "dropped"
        assert call(load_request(COUNTRY)) == [
            {"type": "loaded", "region": "country", "villages": 50_000, "people": 49_802_882}]


def plans_two_washouts_at_once_after_four():
    region = ring(5000)
    questions = [plan_request(region, 1, 5000, closed=washout(k)) for k in (0, 1, 2, 3, 10, 11)]
    with running_server("1G"):
        load(region)
        for question in questions[:4]:
            check_adds_v0(call(question), 5000)
        for replies in at_once(call, questions[4:]):
            check_adds_v0(replies, 5000)


def plans_a_longer_limit_after_a_shorter():
    region = ring(5000)
    with running_server("512M"):
        load(region)
        check_adds_v0(call(plan_request(region, 1, 2000)), 4001, left_out=range(2001, 3000))
        check_adds_v0(call(plan_request(region, 1, 2500)), 5000)


# A little more than a fresh server needs, for each way that a request takes much memory.
MEGABYTES = {"load": 300, "long list": 270, "travel": 440, "long reply": 340}


def draw_requests(rng, kind, count):
    """Returns the regions to load, and the requests to send at once."""
    if kind == "load":
        return [], [load_request(COUNTRY | {"region": f"c{i}"}) for i in range(count)]
    if kind == "long list":
        region, closed = ring(10), washout(0) * rng.randint(600_000, 1_000_000)
        return [region], [plan_request(region, 1, 5, closed=closed)] * count
    if kind == "travel":
        region = ring(rng.randint(4600, 5000))
        return [region], [plan_request(region, 1, 5000, closed=washout(k)) for k in range(count)]
    assert kind == "long reply"
    crowded = COUNTRY | {"posts": [name(i) for i in range(50_000)]}
    return [crowded], [plan_request(crowded, 1, rng.randint(0, 1000), capacity=500)] * count


def keep_travel(rng, megabytes, requests):
    """Fills the half of the memory that travel may have, and asks the plans with other limits."""
    size = rng.randint(1200, 2500)
    old = ring(size, "old")
    load(old)
    for k in range(1 + (megabytes << 19) // (8 * size * size)):
        assert call(plan_request(old, 1, 5000, closed=washout(k)))[-1]["type"] == "done"
    if rng.random() < 0.5:
        call(drop_request(old))
    for request in requests:
        if request["type"] == "plan" and rng.random() < 0.7:
            call(request | {"budget": 0, "walk_metres": rng.randint(200, 2400)})


def answers_as_a_fresh_server_does(seed, kind, count):
    rng = random.Random(f"{seed} {kind} {count}")
    megabytes = count * (MEGABYTES[kind] + rng.randrange(80))
    regions, requests = draw_requests(rng, kind, count)
    answers = []
    for is_fresh in (True, False):
        with running_server(f"{megabytes}M"):
            for region in regions:
                load(region)
            if not is_fresh:
                keep_travel(rng, megabytes, requests)
            answers.append([[reply | {"travel": None} for reply in replies]
                            for replies in at_once(call, requests)])
    assert all(replies[-1]["type"] != "error" for replies in answers[0])
    assert answers[1] == answers[0], [replies[-1].get("code") for replies in answers[1]]


if __name__ == "__main__":
    loads_the_country_after_washouts(is_dropped=False)
    loads_the_country_after_washouts(is_dropped=True)
    plans_two_washouts_at_once_after_four()
    plans_a_longer_limit_after_a_shorter()
    for kind in MEGABYTES:
        for count in (1, 2):
            answers_as_a_fresh_server_does(1, kind, count)
