"""The regions that the scripts load."""
import math
import random

# The one in README.md.
VALLEY = {
    "region": "valley", "posts": ["Fika"],
    "villages": [{"name": "Amba", "population": 100}, {"name": "Bele", "population": 200},
                 {"name": "Cheka", "population": 300}, {"name": "Dodo", "population": 400},
                 {"name": "Embu", "population": 50, "can_host": False},
                 {"name": "Fika", "population": 70}],
    "paths": [{"from": "Amba", "to": "Bele", "metres": 3000},
              {"from": "Bele", "to": "Cheka", "metres": 3000},
              {"from": "Cheka", "to": "Dodo", "metres": 1000, "seasonal": True},
              {"from": "Dodo", "to": "Embu", "metres": 4000}]}


def name(number):
    """It's as long as a name can be."""
    return f"{number:0100}"


def survey(region, village_count, path_count, width):
    """Villages on a grid, with paths between near ones. A tenth of the paths are seasonal."""
    rng = random.Random(1)
    villages = [{"name": name(i), "population": rng.randrange(2000)} for i in range(village_count)]
    paths = []
    for i in range(path_count):
        start = i % village_count
        end = (start + rng.randint(-2, 2) + width * rng.randint(-2, 2)) % village_count
        metres, seasonal = rng.randint(500, 4000), rng.random() < 0.1
        paths.append({"from": name(start), "to": name(end), "metres": metres, "seasonal": seasonal})
    posts = [name(i) for i in range(0, village_count, 5000)]
    return {"region": region, "villages": villages, "paths": paths, "posts": posts}


def country():
    """The largest region that's allowed."""
    return survey("country", 50_000, 200_000, 224)


def scattered(seed, side):
    """1,000 villages in a square, most of them in clusters, each with paths to its four nearest."""
    rng = random.Random(seed)
    centres = [(rng.uniform(0, side), rng.uniform(0, side)) for _ in range(6)]
    places = [tuple(rng.gauss(x, side / 12) for x in rng.choice(centres)) if i % 3
              else (rng.uniform(0, side), rng.uniform(0, side)) for i in range(1000)]
    paths = [{"from": name(i), "to": name(j), "metres": int(metres) + 1, "seasonal": False}
             for i, place in enumerate(places)
             for metres, j in sorted((math.dist(place, other), j)
                                     for j, other in enumerate(places))[1:5]]
    villages = [{"name": name(i), "population": rng.randrange(2000)} for i in range(1000)]
    return {"region": "district", "villages": villages, "paths": paths,
            "posts": [name(i) for i in range(10, 20)]}


def ring(size, region="ring"):
    """Villages in a circle, 1 metre apart, with one person each."""
    return {"region": region,
            "villages": [{"name": f"v{i}", "population": 1} for i in range(size)],
            "paths": [{"from": f"v{i}", "to": f"v{(i + 1) % size}", "metres": 1}
                      for i in range(size)]}


def row(village_count, path_count):
    """Villages in a row, 1 metre apart, with one person each and the longest names."""
    starts = [i % (village_count - 1) for i in range(path_count)]
    return {"region": "row",
            "villages": [{"name": name(i), "population": 1} for i in range(village_count)],
            "paths": [{"from": name(i), "to": name(i + 1), "metres": 1} for i in starts]}


def pair():
    """Two villages with the shortest names."""
    return {"region": "pair", "villages": [{"name": letter, "population": 1} for letter in "ab"],
            "paths": [{"from": "a", "to": "b", "metres": 1}]}


def closing(paths):
    """The `closed` of a plan without these paths, which names each the other way round."""
    return [{"from": path["to"], "to": path["from"]} for path in paths]


def washout(k):
    """The `closed` of a plan for a ring without one of its paths."""
    return [{"from": f"v{k}", "to": f"v{k + 1}"}]
