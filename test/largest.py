#!/usr/bin/env python3
"""Runs the built server on the largest regions, with several clients at once."""
import time

from support.checks import check_plan, check_plan_with_capacity
from support.regions import closing, country, name, survey
from support.server import (
    at_once, call, call_as_netcat, load, load_request, plan_request, running_server)

COUNTRY = country()
SITES = [name(1)]


def compares_plans_at_once():
    questions = [plan_request(COUNTRY, budget, metres, season=season, required=SITES)
                 for budget, metres in [(20, 8000), (1000, 5000), (3000, 3000)]
                 for season in ("dry", "year_round")]
    plans = at_once(call_as_netcat, questions)
    for question, replies in zip(questions, plans):
        check_plan(COUNTRY, question, replies)
        assert not replies[-1]["stopped"]
    assert [replies[0]["travel"] for replies in plans].count("calculated") == 2
    assert any(step["type"] == "swapped" for replies in plans for step in replies)


def compares_washouts_at_once():
    washouts = [closing(COUNTRY["paths"][::step]) for step in (200_000, 3, 1)]
    questions = [plan_request(COUNTRY, budget, 8000, season="dry", required=SITES, closed=closed)
                 for closed in washouts for budget in (20, 200)]
    plans = at_once(call_as_netcat, questions)
    for question, replies in zip(questions, plans):
        check_plan(COUNTRY, question, replies)
    assert [replies[0]["travel"] for replies in plans].count("calculated") == len(washouts)


def refuses_many_budgets_as_soon_as_one():
    def time_refusal(budget):
        question = plan_request(COUNTRY, budget, 100_000, required=SITES)
        assert call_as_netcat(question)[0]["code"] == "too_large"
        return time.monotonic() - start

    start = time.monotonic()
    seconds = at_once(time_refusal, range(1, 7))
    assert max(seconds) < 2 * min(seconds), "each call worked out the refused travel for itself"


def fits_once_paths_are_closed():
    """The whole region has been refused at this limit, and still is afterward."""
    whole = plan_request(COUNTRY, 5, 100_000, required=SITES)
    question = whole | {"closed": closing(COUNTRY["paths"][10_000:])}
    check_plan(COUNTRY, question, call_as_netcat(question))
    assert call_as_netcat(whole)[0]["code"] == "too_large"


def holds_to_its_limits():
    usual = plan_request(COUNTRY, 5, 8000, season="dry", required=SITES)
    before = call_as_netcat(usual)
    assert call_as_netcat(usual | {"walk_metres": 1_000_000})[0]["code"] == "too_large"
    assert call_as_netcat(usual) == before, "a refused call changed the shared travel"
    assert call(load_request(survey("crowded", 50_001, 0, 1)))[0]["code"] == "bad_request"
    assert call(load_request(survey("tangled", 10, 200_001, 1)))[0]["code"] == "bad_request"
    assert call_as_netcat(usual | {"required": ["a"] * 50_001})[0]["code"] == "bad_request"

    # Everyone can walk to everyone, which is the most travel that's allowed.
    district = survey("district", 5000, 20_000, 70) | {"posts": []}
    load(district)
    question = plan_request(district, 5, 1_000_000, season="dry", required=SITES)
    check_plan(district, question, call_as_netcat(question))


def plans_the_largest_regions_with_a_capacity():
    question = plan_request(COUNTRY, 200, 8000, required=SITES, capacity=20_000)
    check_plan_with_capacity(COUNTRY, question, call_as_netcat(question))
    question["closed"] = closing(COUNTRY["paths"][::10])
    check_plan_with_capacity(COUNTRY, question, call_as_netcat(question))

    # Every village has a post, which makes the longest `done`.
    crowded = COUNTRY | {"posts": [name(i) for i in range(50_000) if i != 1]}
    load(crowded)
    question = plan_request(crowded, 1, 2000, season="dry", required=SITES, capacity=900)
    check_plan_with_capacity(crowded, question, call_as_netcat(question))

    # Everyone can walk to everyone, which is the most travel that's allowed.
    district = survey("district", 5000, 20_000, 70)
    load(district)
    question = plan_request(district, 50, 1_000_000, season="dry", required=SITES, capacity=95_000)
    check_plan_with_capacity(district, question, call_as_netcat(question))


if __name__ == "__main__":
    with running_server():
        load(COUNTRY)
        compares_plans_at_once()
        compares_washouts_at_once()
        refuses_many_budgets_as_soon_as_one()
        fits_once_paths_are_closed()
        holds_to_its_limits()
        plans_the_largest_regions_with_a_capacity()
