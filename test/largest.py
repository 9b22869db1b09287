#!/usr/bin/env python3
"""Runs the built server on the largest regions, with several clients at once."""
import json
import socket
import time

from support.checks import check_plan
from support.regions import VALLEY, closing, country, name, pair, ring, survey, washout
from support.server import (
    Client, at_once, call, call_as_netcat, load, load_request, plan_request, running_server)

COUNTRY = country()
SITES = [name(1)]


def compares_plans_at_once():
    questions = [plan_request(COUNTRY, budget, metres, season=season, required=SITES)
                 for budget, metres in [(20, 8000), (1000, 5000), (3000, 3000)]
                 for season in ("dry", "year_round")]
    plans = at_once(call_as_netcat, questions)
    for question, replies in zip(questions, plans):
        check_plan(COUNTRY, question, replies)
        assert not replies[-1]["stopped"]
    assert [replies[0]["travel"] for replies in plans].count("calculated") == 2
    assert any(step["type"] == "swapped" for replies in plans for step in replies)


def compares_washouts_at_once():
    washouts = [closing(COUNTRY["paths"][::step]) for step in (200_000, 3, 1)]
    questions = [plan_request(COUNTRY, budget, 8000, season="dry", required=SITES, closed=closed)
                 for closed in washouts for budget in (20, 200)]
    plans = at_once(call_as_netcat, questions)
    for question, replies in zip(questions, plans):
        check_plan(COUNTRY, question, replies)
    assert [replies[0]["travel"] for replies in plans].count("calculated") == len(washouts)


def stops_partway():
    client, question = Client(), plan_request(COUNTRY, 50_000, 0, season="dry", required=SITES)
    client.send(question)
    first = [client.read() for _ in range(10)]
    replies = first + client.call({"type": "stop"})
    check_plan(COUNTRY, question, replies)
    assert replies[-1]["stopped"] and replies[-1]["left_out"]


def hears_a_padded_stop():
    region = ring(5000)
    load(region)
    client = Client()
    stops = ['{"type":' + " " * 300 + '"stop"}', "\n" * 70_000 + '{"type":"stop"}']
    for k, stop in enumerate(stops):
        question = plan_request(region, 1, 5000, closed=washout(k))
        client.socket.sendall(f"{json.dumps(question)}\n{stop}\n".encode())
        started, done = client.read_answer()
        assert done["stopped"] and (started["covered"], done["sites"], done["covered"]) == (0, [], 0)
    _, added, done = client.call(plan_request(region, 1, 5000, closed=washout(2)))
    assert (added["site"], added["gain"], done["stopped"]) == ("v0", 5000, False)


def refuses_many_budgets_as_soon_as_one():
    def time_refusal(budget):
        question = plan_request(COUNTRY, budget, 100_000, required=SITES)
        assert call_as_netcat(question)[0]["code"] == "too_large"
        return time.monotonic() - start

    start = time.monotonic()
    seconds = at_once(time_refusal, range(1, 7))
    assert max(seconds) < 2 * min(seconds), "each call worked out the refused travel for itself"


def fits_once_paths_are_closed():
    """The whole region has been refused at this limit, and still is afterward."""
    whole = plan_request(COUNTRY, 5, 100_000, required=SITES)
    question = whole | {"closed": closing(COUNTRY["paths"][10_000:])}
    check_plan(COUNTRY, question, call_as_netcat(question))
    assert call_as_netcat(whole)[0]["code"] == "too_large"


def holds_to_its_limits():
    usual = plan_request(COUNTRY, 5, 8000, season="dry", required=SITES)
    before = call_as_netcat(usual)
    assert call_as_netcat(usual | {"walk_metres": 1_000_000})[0]["code"] == "too_large"
    assert call_as_netcat(usual) == before, "a refused call changed the shared travel"
    assert call(load_request(survey("crowded", 50_001, 0, 1)))[0]["code"] == "bad_request"
    assert call(load_request(survey("tangled", 10, 200_001, 1)))[0]["code"] == "bad_request"
    assert call_as_netcat(usual | {"required": ["a"] * 50_001})[0]["code"] == "bad_request"

    # Everyone can walk to everyone, which is the most travel that's allowed.
    district = survey("district", 5000, 20_000, 70) | {"posts": []}
    load(district)
    question = plan_request(district, 5, 1_000_000, season="dry", required=SITES)
    check_plan(district, question, call_as_netcat(question))


def takes_a_whole_line_of_closed_paths():
    load(pair())
    client, entry = Client(), b'{"from":"a","to":"b"}'
    entries = b",".join([entry] * ((64 << 20) // (len(entry) + 1) - 5))
    client.socket.sendall(
        b'{"type":"plan","region":"pair","budget":1,"walk_metres":1,"closed":[%b]}\n' % entries)
    assert client.read_answer()[-1]["left_out"] == [{"name": "b", "population": 1}]


def refuses_a_long_line():
    client = Client()
    client.socket.sendall(b'{"type":"drop","region":"nowhere"}'.ljust(64 << 20) + b"\n")
    assert client.read()["code"] == "unknown_region"
    client.socket.sendall(b'{"type":"drop","region":"nowhere"}'.ljust((64 << 20) + 1) + b"\n")
    assert client.read()["code"] == "too_large"
    assert client.replies.readline() == b""


def drops_a_last_line_with_no_newline():
    load(VALLEY)
    client = Client()
    client.socket.sendall(b'{"type":"drop","region":"valley"}')
    client.socket.shutdown(socket.SHUT_WR)
    assert client.replies.read() == b""
    added = call(plan_request(VALLEY, 1, 3000))[1]
    assert added == {"type": "added", "site": "Bele", "gain": 600, "covered": 670}


if __name__ == "__main__":
    with running_server():
        load(COUNTRY)
        compares_plans_at_once()
        compares_washouts_at_once()
        stops_partway()
        hears_a_padded_stop()
        refuses_many_budgets_as_soon_as_one()
        fits_once_paths_are_closed()
        holds_to_its_limits()
        takes_a_whole_line_of_closed_paths()
        refuses_a_long_line()
        drops_a_last_line_with_no_newline()
