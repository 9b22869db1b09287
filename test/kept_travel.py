#!/usr/bin/env python3
"""Under a memory limit, travel that's kept from earlier plans never costs a load or a plan."""
import contextlib
import os
import random
import subprocess
from concurrent.futures import ThreadPoolExecutor

from largest import PORT, Client, load, name, one_post, ring, survey, washout

COUNTRY = survey("country", 50_000, 200_000, 224)


@contextlib.contextmanager
def server_with(memory):
    command = [os.environ["PROGRAM"], "--listen", f"127.0.0.1:{PORT}"]
    environment = os.environ | {"STET_MEMORY": memory}
    with subprocess.Popen(command, stdout=subprocess.PIPE, env=environment) as server:
        try:
            assert server.stdout.readline().startswith(b"listening")
            yield
        finally:
            server.terminate()
    assert server.returncode == 0


def call(request):
    """Sends the request on a new connection, and returns all of its replies."""
    client = Client()
    client.send(**request)
    return client.read_plan() if request["type"] == "plan" else [client.read()]


def at_once(requests):
    with ThreadPoolExecutor(len(requests)) as pool:
        return list(pool.map(call, requests))


def check_adds_v0(replies, gain, left_out=()):
    assert replies[1:] == [
        {"type": "added", "site": "v0", "gain": gain, "covered": gain},
        {"type": "done", "stopped": False, "sites": ["v0"], "covered": gain,
         "left_out": [{"name": f"v{i}", "population": 1} for i in left_out]}], replies[0]


def loads_the_country_after_washouts(is_dropped):
    with server_with("512M"):
        assert load(ring(1500))["type"] == "loaded"
        for k in range(15):
            check_adds_v0(call(washout(k)), 1500)
        if is_dropped:
            assert call({"type": "drop", "region": "ring"})[0]["type"] == "dropped"
        assert load(COUNTRY) == {
            "type": "loaded", "region": "country", "villages": 50_000, "people": 49_802_882}


def plans_two_washouts_at_once_after_four():
    with server_with("1G"):
        assert load(ring(5000))["type"] == "loaded"
        for k in range(4):
            check_adds_v0(call(washout(k)), 5000)
        for replies in at_once([washout(10), washout(11)]):
            check_adds_v0(replies, 5000)


def plans_a_longer_limit_after_a_shorter():
    with server_with("512M"):
        assert load(ring(5000))["type"] == "loaded"
        check_adds_v0(call(one_post(2000)), 4001, left_out=range(2001, 3000))
        check_adds_v0(call(one_post(2500)), 5000)


# A little more than a fresh server needs, for each way that a request takes much memory.
MEGABYTES = {"load": 300, "long list": 270, "travel": 440, "long reply": 340}


def draw_requests(rng, kind, count):
    """Returns the regions to load, and the requests to send at once."""
    if kind == "load":
        return [], [COUNTRY | {"type": "load", "region": f"c{i}"} for i in range(count)]
    if kind == "long list":
        closed = [{"from": "v0", "to": "v1"}] * rng.randint(600_000, 1_000_000)
        return [ring(10)], [one_post(5) | {"closed": closed}] * count
    if kind == "travel":
        return [ring(rng.randint(4600, 5000))], [washout(k) for k in range(count)]
    assert kind == "long reply"
    crowded = COUNTRY | {"region": "ring", "posts": [name(i) for i in range(50_000)]}
    return [crowded], [one_post(rng.randint(0, 1000)) | {"capacity": 500}] * count


def keep_travel(rng, megabytes, requests):
    """Fills the half of the memory that travel may have, and asks the plans with other limits."""
    size = rng.randint(1200, 2500)
    assert load(ring(size, "old"))["type"] == "loaded"
    for k in range(1 + (megabytes << 19) // (8 * size * size)):
        assert call(washout(k) | {"region": "old"})[-1]["type"] == "done"
    if rng.random() < 0.5:
        call({"type": "drop", "region": "old"})
    for request in requests:
        if request["type"] == "plan" and rng.random() < 0.7:
            call(request | {"budget": 0, "walk_metres": rng.randint(200, 2400)})


def answers_as_a_fresh_server_does(seed, kind, count):
    rng = random.Random(f"{seed} {kind} {count}")
    megabytes = count * (MEGABYTES[kind] + rng.randrange(80))
    regions, requests = draw_requests(rng, kind, count)
    answers = []
    for is_fresh in (True, False):
        with server_with(f"{megabytes}M"):
            assert all(load(region)["type"] == "loaded" for region in regions)
            if not is_fresh:
                keep_travel(rng, megabytes, requests)
            answers.append([[reply | {"travel": None} for reply in replies]
                            for replies in at_once(requests)])
    assert all(replies[-1]["type"] != "error" for replies in answers[0])
    assert answers[1] == answers[0], [replies[-1].get("code") for replies in answers[1]]


if __name__ == "__main__":
    loads_the_country_after_washouts(is_dropped=False)
    loads_the_country_after_washouts(is_dropped=True)
    plans_two_washouts_at_once_after_four()
    plans_a_longer_limit_after_a_shorter()
    for kind in MEGABYTES:
        for count in (1, 2):
            answers_as_a_fresh_server_does(1, kind, count)
