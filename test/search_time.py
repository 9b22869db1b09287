#!/usr/bin/env python3
"""Runs the built server on plans with a capacity whose searches have to end in seconds."""
import os
import subprocess
import time

from largest import PORT, Client, load, survey

COUNTRY = survey("country", 50_000, 200_000, 224)
DISTRICT = survey("district", 5000, 20_000, 70) | {"posts": []}


def dry(region, budget, walk_metres, **terms):
    return {"region": region["region"], "budget": budget, "walk_metres": walk_metres,
            "season": "dry", "required": []} | terms


def plan_within(seconds, question):
    client, start = Client(), time.monotonic()
    client.socket.settimeout(seconds)
    client.send(type="plan", **question)
    replies = client.read_plan()
    print(question, f"{len(replies)} replies in {time.monotonic() - start:.2f} s")
    assert time.monotonic() - start < seconds and not replies[-1]["stopped"]
    return replies


def ends_once_the_district_is_covered():
    assert load(DISTRICT)["type"] == "loaded"
    started, *steps, done = plan_within(10, dry(DISTRICT, 5000, 10_000, capacity=1000))
    assert started["covered"] == 0 and [step["type"] for step in steps] == ["added"] * 4995
    assert (done["covered"], done["left_out"]) == (4_994_167, [])


def ends_once_the_country_is_covered():
    assert load(COUNTRY)["type"] == "loaded"
    plans = [plan_within(10, dry(COUNTRY, 10_000, 3000, **terms))
             for terms in ({}, {"capacity": 1_000_000_000})]
    assert plans[0][1:-1] == plans[1][1:-1]
    for started, *steps, done in plans:
        assert (started["covered"], len(steps), len(done["sites"])) == (147_180, 5856, 5540)
        assert (done["covered"], done["left_out"]) == (49_802_882, [])


def main():
    command = [os.environ["PROGRAM"], "--listen", f"127.0.0.1:{PORT}"]
    with subprocess.Popen(command, stdout=subprocess.PIPE) as server:
        try:
            assert server.stdout.readline().startswith(b"listening")
            ends_once_the_district_is_covered()
            ends_once_the_country_is_covered()
        finally:
            server.terminate()
    assert server.returncode == 0


if __name__ == "__main__":
    main()
