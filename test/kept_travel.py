#!/usr/bin/env python3
"""Under a memory limit, travel that's kept from earlier plans never costs a load or a plan."""
import contextlib
import os
import subprocess
from concurrent.futures import ThreadPoolExecutor

from largest import PORT, Client, load, survey

COUNTRY = survey("country", 50_000, 200_000, 224)


@contextlib.contextmanager
def server_with(memory):
    command = [os.environ["PROGRAM"], "--listen", f"127.0.0.1:{PORT}"]
    environment = os.environ | {"STET_MEMORY": memory}
    with subprocess.Popen(command, stdout=subprocess.PIPE, env=environment) as server:
        try:
            assert server.stdout.readline().startswith(b"listening")
            yield
        finally:
            server.terminate()
    assert server.returncode == 0


def ring(size):
    return {"region": "ring",
            "villages": [{"name": f"v{i}", "population": 1} for i in range(size)],
            "paths": [{"from": f"v{i}", "to": f"v{(i + 1) % size}", "metres": 1}
                      for i in range(size)]}


def one_post(walk_metres):
    return {"type": "plan", "region": "ring", "budget": 1, "walk_metres": walk_metres}


def washout(k):
    return one_post(5000) | {"closed": [{"from": f"v{k}", "to": f"v{k + 1}"}]}


def call(request):
    """Sends the request on a new connection, and returns all of its replies."""
    client = Client()
    client.send(**request)
    return client.read_plan() if request["type"] == "plan" else [client.read()]


def at_once(requests):
    with ThreadPoolExecutor(len(requests)) as pool:
        return list(pool.map(call, requests))


def check_adds_v0(replies, gain, left_out=()):
    assert replies[1:] == [
        {"type": "added", "site": "v0", "gain": gain, "covered": gain},
        {"type": "done", "stopped": False, "sites": ["v0"], "covered": gain,
         "left_out": [{"name": f"v{i}", "population": 1} for i in left_out]}], replies[0]


def loads_the_country_after_washouts(is_dropped):
    with server_with("512M"):
        assert load(ring(1500))["type"] == "loaded"
        for k in range(15):
            check_adds_v0(call(washout(k)), 1500)
        if is_dropped:
            assert call({"type": "drop", "region": "ring"})[0]["type"] == "dropped"
        assert load(COUNTRY) == {
            "type": "loaded", "region": "country", "villages": 50_000, "people": 49_802_882}


def plans_two_washouts_at_once_after_four():
    with server_with("1G"):
        assert load(ring(5000))["type"] == "loaded"
        for k in range(4):
            check_adds_v0(call(washout(k)), 5000)
        for replies in at_once([washout(10), washout(11)]):
            check_adds_v0(replies, 5000)


def plans_a_longer_limit_after_a_shorter():
    with server_with("512M"):
        assert load(ring(5000))["type"] == "loaded"
        check_adds_v0(call(one_post(2000)), 4001, left_out=range(2001, 3000))
        check_adds_v0(call(one_post(2500)), 5000)


if __name__ == "__main__":
    loads_the_country_after_washouts(is_dropped=False)
    loads_the_country_after_washouts(is_dropped=True)
    plans_two_washouts_at_once_after_four()
    plans_a_longer_limit_after_a_shorter()
