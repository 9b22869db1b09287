#!/usr/bin/env python3
"""Ends the built server's long plans early, by a `stop` or a shutdown."""
import json
import time

from support.checks import check_plan, check_plan_with_capacity
from support.regions import country, name, ring, scattered, washout
from support.server import Client, call_as_netcat, load, plan_request, running_server

COUNTRY = country()
SITES = [name(1)]

# This would take minutes.
LONG_PLAN = plan_request(COUNTRY, 10_000, 5000, season="dry", required=SITES, capacity=5000)


def stops_partway():
    client, question = Client(), plan_request(COUNTRY, 50_000, 0, season="dry", required=SITES)
    client.send(question)
    first = [client.read() for _ in range(10)]
    replies = first + client.call({"type": "stop"})
    check_plan(COUNTRY, question, replies)
    assert replies[-1]["stopped"] and replies[-1]["left_out"]


def hears_a_stop_and_holds_up_nobody():
    """There are more of these plans than the server has threads."""
    district = scattered(39, 24_000)
    load(district)
    clients = [Client() for _ in range(12)]
    for client in clients:
        client.send(LONG_PLAN)
    firsts = [[client.read() for _ in range(100)] for client in clients]

    start = time.monotonic()
    for capacity in ({}, {"capacity": 5000}):
        question = plan_request(district, 5, 1000, season="dry", required=SITES, **capacity)
        assert call_as_netcat(question)[-1]["type"] == "done"
    assert time.monotonic() - start < 5

    start = time.monotonic()
    for client in clients:
        client.send({"type": "stop"})
    plans = [first + client.read_answer() for first, client in zip(firsts, clients)]
    assert time.monotonic() - start < 20 and all(replies[-1]["stopped"] for replies in plans)
    check_plan_with_capacity(COUNTRY, LONG_PLAN, plans[0])


def hears_a_padded_stop():
    region = ring(5000)
    load(region)
    client = Client()
    stops = ['{"type":' + " " * 300 + '"stop"}', "\n" * 70_000 + '{"type":"stop"}']
    for k, stop in enumerate(stops):
        question = plan_request(region, 1, 5000, closed=washout(k))
        client.socket.sendall(f"{json.dumps(question)}\n{stop}\n".encode())
        started, done = client.read_answer()
        assert done["stopped"]
        assert (started["covered"], done["sites"], done["covered"]) == (0, [], 0)
    _, added, done = client.call(plan_request(region, 1, 5000, closed=washout(2)))
    assert (added["site"], added["gain"], done["stopped"]) == ("v0", 5000, False)


def hears_the_longest_stop():
    """A line that's one byte longer is refused, and isn't a stop."""
    stop = b"\n" * (10 << 20) + b'{"type":'.ljust((64 << 20) - 7) + b'"stop"}'
    client = Client()
    client.send(LONG_PLAN)
    first = [client.read() for _ in range(10)]
    client.socket.sendall(stop + b"\r\n")
    assert (first + client.read_answer())[-1]["stopped"]

    short = json.dumps(LONG_PLAN | {"budget": 5}).encode()
    client.socket.sendall(short + stop + b" \n")
    assert not client.read_answer()[-1]["stopped"] and client.read()["code"] == "too_large"


def ends_a_plan_at_a_shutdown(server):
    client = Client()
    client.send(LONG_PLAN)
    first = [client.read() for _ in range(10)]
    server.terminate()
    replies = first + client.read_answer()
    assert replies[-1]["stopped"]
    check_plan_with_capacity(COUNTRY, LONG_PLAN, replies)
    server.wait()


if __name__ == "__main__":
    with running_server() as server:
        load(COUNTRY)
        stops_partway()
        hears_a_stop_and_holds_up_nobody()
        hears_a_padded_stop()
        hears_the_longest_stop()
        ends_a_plan_at_a_shutdown(server)
