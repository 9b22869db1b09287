#!/usr/bin/env python3
"""Under a memory limit, travel that's kept from earlier plans never costs a load or a plan."""
from support.regions import closing, country, pair, ring, row, washout
from support.server import (
    Client, at_once, call, drop_request, load, load_request, plan_request, running_server)

COUNTRY = country()


def check_adds_v0(replies, gain, left_out=()):
    assert replies[1:] == [
        {"type": "added", "site": "v0", "gain": gain, "covered": gain},
        {"type": "done", "stopped": False, "sites": ["v0"], "covered": gain,
         "left_out": [{"name": f"v{i}", "population": 1} for i in left_out]}], replies[0]


def loads_the_country_after_washouts(is_dropped):
    region = ring(1500)
    with running_server("512M"):
        load(region)
        for k in range(15):
            check_adds_v0(call(plan_request(region, 1, 5000, closed=washout(k))), 1500)
        if is_dropped:
            assert call(drop_request(region))[0]["type"] == "dropped"
        assert call(load_request(COUNTRY)) == [
            {"type": "loaded", "region": "country", "villages": 50_000, "people": 49_802_882}]


def plans_two_washouts_at_once_after_four():
    region = ring(5000)
    questions = [plan_request(region, 1, 5000, closed=washout(k)) for k in (0, 1, 2, 3, 10, 11)]
    with running_server("1G"):
        load(region)
        for question in questions[:4]:
            check_adds_v0(call(question), 5000)
        for replies in at_once(call, questions[4:]):
            check_adds_v0(replies, 5000)


def plans_a_longer_limit_after_a_shorter():
    region = ring(5000)
    with running_server("512M"):
        load(region)
        check_adds_v0(call(plan_request(region, 1, 2000)), 4001, left_out=range(2001, 3000))
        check_adds_v0(call(plan_request(region, 1, 2500)), 5000)


def leave_travel_behind(client, times):
    """Each load leaves behind 200 MB of travel that nobody can use again."""
    region = row(5000, 4999)
    for _ in range(times):
        client.load(region)
        assert client.call(plan_request(region, 1, 5000))[-1]["covered"] == 5000


def old_travel_gives_way(memory):
    with running_server(memory):
        client = Client(is_compact=True)
        leave_travel_behind(client, 5)
        client.load(row(50_000, 200_000))


def old_travel_gives_way_to_closed_paths(memory, entries):
    """With the shortest names, a line has the most entries for its size."""
    with running_server(memory):
        client, region = Client(is_compact=True), pair() | {"region": "row"}
        leave_travel_behind(client, 3)
        assert client.call(load_request(region))[0]["people"] == 2
        question = plan_request(region, 1, 1, closed=closing(region["paths"]) * entries)
        assert client.call(question)[-1]["covered"] == 1


if __name__ == "__main__":
    loads_the_country_after_washouts(is_dropped=False)
    loads_the_country_after_washouts(is_dropped=True)
    plans_two_washouts_at_once_after_four()
    plans_a_longer_limit_after_a_shorter()
    old_travel_gives_way("512M")
    old_travel_gives_way("1G")
    old_travel_gives_way_to_closed_paths("512M", 1_000_000)
    old_travel_gives_way_to_closed_paths("1G", 3_000_000)
