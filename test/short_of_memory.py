#!/usr/bin/env python3
"""Under a memory limit, work that doesn't fit is refused as `full`, and the server carries on."""
from support.regions import row
from support.server import Client, load_request, plan_request, running_server


def refuses_travel_that_does_not_fit():
    with running_server("200M"):
        client, region = Client(is_compact=True), row(5000, 4999)
        client.load(region)
        assert client.call(plan_request(region, 1, 5000))[-1]["code"] == "full"
        assert client.call(plan_request(region, 1, 10))[-1]["covered"] == 21


def answers_wherever_memory_runs_out(memory):
    """The requests grow until they don't fit. Each gets its right answer, or is refused as full."""
    with running_server(memory):
        client, refusals = Client(is_compact=True), 0
        for villages, paths in [(2000, 2000), (5000, 5000), (20_000, 40_000), (50_000, 100_000)]:
            region = row(villages, paths)
            [reply] = client.call(load_request(region))
            assert reply.get("villages") == villages or reply["code"] == "full"
            if reply["type"] == "error":
                continue
            for metres in (0, 50, 10_000_000 // villages):
                reply = client.call(plan_request(region, 1, metres))[-1]
                refusals += reply["type"] == "error"
                covered = min(2 * metres + 1, villages)
                assert reply.get("covered") == covered or reply["code"] == "full"
        assert refusals > 0
        smallest = row(2, 1)
        client.load(smallest)
        assert client.call(plan_request(smallest, 1, 1))[-1]["covered"] == 2


if __name__ == "__main__":
    refuses_travel_that_does_not_fit()
    for limit in ("96M", "128M", "192M", "256M"):
        answers_wherever_memory_runs_out(limit)
