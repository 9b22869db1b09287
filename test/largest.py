#!/usr/bin/env python3
"""Runs the built server on the largest regions, with several clients at once, over real sockets.

Each plan is checked against a search of this script's own.
"""
import heapq
import json
import os
import random
import socket
import subprocess
import time
from concurrent.futures import ThreadPoolExecutor

PORT = int(os.environ["PORT"])


class Client:
    def __init__(self):
        self.socket = socket.create_connection(("127.0.0.1", PORT), timeout=300)
        self.replies = self.socket.makefile("rb")

    def send(self, **request):
        self.socket.sendall(json.dumps(request).encode() + b"\n")

    def read(self):
        return json.loads(self.replies.readline())

    def read_plan(self):
        replies = [self.read()]
        while replies[-1]["type"] not in ("done", "error"):
            replies.append(self.read())
        return replies


def name(number):
    return f"{number:0100}"


def survey(region, village_count, path_count, width):
    """Villages on a grid, with paths between near ones. A tenth of the paths are seasonal."""
    rng = random.Random(1)
    villages = [{"name": name(i), "population": rng.randrange(2000)} for i in range(village_count)]
    paths = []
    for i in range(path_count):
        start = i % village_count
        end = (start + rng.randint(-2, 2) + width * rng.randint(-2, 2)) % village_count
        metres, seasonal = rng.randint(500, 4000), rng.random() < 0.1
        paths.append({"from": name(start), "to": name(end), "metres": metres, "seasonal": seasonal})
    posts = [name(i) for i in range(0, village_count, 5000)]
    return {"region": region, "villages": villages, "paths": paths, "posts": posts}


def ring(size, region="ring"):
    return {"region": region,
            "villages": [{"name": f"v{i}", "population": 1} for i in range(size)],
            "paths": [{"from": f"v{i}", "to": f"v{(i + 1) % size}", "metres": 1}
                      for i in range(size)]}


def one_post(walk_metres):
    return {"type": "plan", "region": "ring", "budget": 1, "walk_metres": walk_metres}


def washout(k):
    return one_post(5000) | {"closed": [{"from": f"v{k}", "to": f"v{k + 1}"}]}


def load(region):
    client = Client()
    client.send(type="load", **region)
    return client.read()


def open_paths(region, question):
    closed = {frozenset(entry.values()) for entry in question.get("closed", [])}
    return [path for path in region["paths"]
            if (question["season"] == "dry" or not path["seasonal"])
            and frozenset((path["from"], path["to"])) not in closed]


def closing(paths):
    return {"closed": [{"from": path["to"], "to": path["from"]} for path in paths]}


def reached(region, question, sites):
    links = {village["name"]: [] for village in region["villages"]}
    for path in open_paths(region, question):
        links[path["from"]].append((path["metres"], path["to"]))
        links[path["to"]].append((path["metres"], path["from"]))
    found, frontier = set(), sorted((0, post) for post in region["posts"] + sites)
    while frontier and frontier[0][0] <= question["walk_metres"]:
        metres, village = heapq.heappop(frontier)
        if village not in found:
            found.add(village)
            for length, other in links[village]:
                heapq.heappush(frontier, (metres + length, other))
    return found


def check(region, question, replies):
    started, *steps, done = replies
    sites, covered = [], started["covered"]
    for step in steps:
        if step["type"] in ("swapped", "removed"):
            sites.remove(step.get("from") or step["site"])
        if step["type"] != "removed":
            sites.append(step.get("to") or step["site"])
        covered += step["gain"]
        assert step["covered"] == covered and len(sites) <= question["budget"]
    assert done["sites"] == sites and done["covered"] == covered
    assert set(question["required"]) <= set(sites)
    gains = [step["gain"] for step in steps if step["type"] == "added"]
    assert gains == sorted(gains, reverse=True)

    found = reached(region, question, sites)
    left_out = [v for v in region["villages"] if v["name"] not in found and v["population"] > 0]
    assert done["left_out"] == left_out
    assert covered == sum(v["population"] for v in region["villages"] if v["name"] in found)


def ask(region, budget, walk_metres, season):
    return {"region": region["region"], "budget": budget, "walk_metres": walk_metres,
            "season": season, "required": [name(1)]}


def plan(question):
    """Asks as netcat does, closing its sending side before it reads."""
    client, start = Client(), time.monotonic()
    client.send(type="plan", **question)
    client.socket.shutdown(socket.SHUT_WR)
    replies = client.read_plan()
    print(question["region"], question["budget"], question["walk_metres"], question["season"],
          replies[0].get("travel"), f"{len(replies)} replies in {time.monotonic() - start:.2f} s")
    return replies


def compares_plans_at_once(region):
    questions = [ask(region, budget, metres, season)
                 for budget, metres in [(20, 8000), (1000, 5000), (3000, 3000)]
                 for season in ("dry", "year_round")]
    with ThreadPoolExecutor(len(questions)) as pool:
        plans = list(pool.map(plan, questions))
    for question, replies in zip(questions, plans):
        check(region, question, replies)
        assert not replies[-1]["stopped"]
    assert [replies[0]["travel"] for replies in plans].count("calculated") == 2
    assert any(step["type"] == "swapped" for replies in plans for step in replies)


def compares_washouts_at_once(region):
    washouts = [closing(region["paths"][::step]) for step in (200_000, 3, 1)]
    questions = [ask(region, budget, 8000, "dry") | closed
                 for closed in washouts for budget in (20, 200)]
    with ThreadPoolExecutor(len(questions)) as pool:
        plans = list(pool.map(plan, questions))
    for question, replies in zip(questions, plans):
        check(region, question, replies)
    assert [replies[0]["travel"] for replies in plans].count("calculated") == len(washouts)


def fits_once_paths_are_closed(region):
    """The whole region has been refused at this limit, and still is afterward."""
    whole = ask(region, 5, 100_000, "year_round")
    question = whole | closing(region["paths"][10_000:])
    check(region, question, plan(question))
    assert plan(whole)[0]["code"] == "too_large"


def takes_a_whole_line_of_closed_paths():
    villages = [{"name": letter, "population": 1} for letter in "ab"]
    paths = [{"from": "a", "to": "b", "metres": 1}]
    assert load({"region": "pair", "villages": villages, "paths": paths})["type"] == "loaded"
    client, entry = Client(), b'{"from":"a","to":"b"}'
    entries = b",".join([entry] * ((64 << 20) // (len(entry) + 1) - 5))
    client.socket.sendall(
        b'{"type":"plan","region":"pair","budget":1,"walk_metres":1,"closed":[%b]}\n' % entries)
    assert client.read_plan()[-1]["left_out"] == [villages[1]]


def stops_partway(region):
    client, question = Client(), ask(region, 50_000, 0, "dry")
    client.send(type="plan", **question)
    first = [client.read() for _ in range(10)]
    client.send(type="stop")
    replies = first + client.read_plan()
    check(region, question, replies)
    assert replies[-1]["stopped"] and replies[-1]["left_out"]


def hears_a_padded_stop():
    assert load(ring(5000))["type"] == "loaded"
    client = Client()
    stops = ['{"type":' + " " * 300 + '"stop"}', "\n" * 70_000 + '{"type":"stop"}']
    for k, stop in enumerate(stops):
        client.socket.sendall(f"{json.dumps(washout(k))}\n{stop}\n".encode())
        started, done = client.read_plan()
        assert done["stopped"] and (started["covered"], done["sites"], done["covered"]) == (0, [], 0)
    client.send(**washout(2))
    _, added, done = client.read_plan()
    assert (added["site"], added["gain"], done["stopped"]) == ("v0", 5000, False)


def refuses_many_budgets_as_soon_as_one(region):
    def time_refusal(budget):
        assert plan(ask(region, budget, 100_000, "year_round"))[0]["code"] == "too_large"
        return time.monotonic() - start

    start = time.monotonic()
    with ThreadPoolExecutor(6) as pool:
        seconds = list(pool.map(time_refusal, range(1, 7)))
    assert max(seconds) < 2 * min(seconds), "each call worked out the refused travel for itself"


def holds_to_its_limits(region):
    before = plan(ask(region, 5, 8000, "dry"))
    assert plan(ask(region, 5, 1_000_000, "dry"))[0]["code"] == "too_large"
    assert plan(ask(region, 5, 8000, "dry")) == before, "a refused call changed the shared travel"
    assert load(survey("crowded", 50_001, 0, 1))["code"] == "bad_request"
    assert load(survey("tangled", 10, 200_001, 1))["code"] == "bad_request"
    assert plan(ask(region, 5, 0, "dry") | {"required": ["a"] * 50_001})[0]["code"] == "bad_request"

    # Everyone can walk to everyone, which is the most travel that's allowed.
    district = survey("district", 5000, 20_000, 70) | {"posts": []}
    assert load(district)["type"] == "loaded"
    question = ask(district, 5, 1_000_000, "dry")
    check(district, question, plan(question))


def refuses_a_long_line():
    client = Client()
    client.socket.sendall(b'{"type":"drop","region":"nowhere"}'.ljust(64 << 20) + b"\n")
    assert client.read()["code"] == "unknown_region"
    client.socket.sendall(b'{"type":"drop","region":"nowhere"}'.ljust((64 << 20) + 1) + b"\n")
    assert client.read()["code"] == "too_large"
    assert client.replies.readline() == b""


VALLEY = {
    "region": "valley", "posts": ["Fika"],
    "villages": [{"name": "Amba", "population": 100}, {"name": "Bele", "population": 200},
                 {"name": "Cheka", "population": 300}, {"name": "Dodo", "population": 400},
                 {"name": "Embu", "population": 50, "can_host": False},
                 {"name": "Fika", "population": 70}],
    "paths": [{"from": "Amba", "to": "Bele", "metres": 3000},
              {"from": "Bele", "to": "Cheka", "metres": 3000},
              {"from": "Cheka", "to": "Dodo", "metres": 1000, "seasonal": True},
              {"from": "Dodo", "to": "Embu", "metres": 4000}]}


def drops_a_last_line_with_no_newline():
    assert load(VALLEY)["type"] == "loaded"
    client = Client()
    client.socket.sendall(b'{"type":"drop","region":"valley"}')
    client.socket.shutdown(socket.SHUT_WR)
    assert client.replies.read() == b""
    replies = plan({"region": "valley", "budget": 1, "walk_metres": 3000, "season": "year_round"})
    assert replies[1] == {"type": "added", "site": "Bele", "gain": 600, "covered": 670}


def main():
    command = [os.environ["PROGRAM"], "--listen", f"127.0.0.1:{PORT}"]
    with subprocess.Popen(command, stdout=subprocess.PIPE) as server:
        try:
            assert server.stdout.readline().startswith(b"listening")
            country = survey("country", 50_000, 200_000, 224)
            assert load(country)["villages"] == 50_000
            compares_plans_at_once(country)
            compares_washouts_at_once(country)
            stops_partway(country)
            hears_a_padded_stop()
            refuses_many_budgets_as_soon_as_one(country)
            fits_once_paths_are_closed(country)
            holds_to_its_limits(country)
            takes_a_whole_line_of_closed_paths()
            refuses_a_long_line()
            drops_a_last_line_with_no_newline()
        finally:
            server.terminate()
    assert server.returncode == 0


if __name__ == "__main__":
    main()
