"""Checks a plan's replies against searches of the scripts' own."""
import heapq
from collections import defaultdict


def open_links(region, question):
    """For each village, the metres and the far end of each path that the plan may use."""
    closed = {frozenset(entry.values()) for entry in question.get("closed", [])}
    links = defaultdict(list)
    for path in region["paths"]:
        if ((question.get("season") == "dry" or not path["seasonal"])
                and frozenset((path["from"], path["to"])) not in closed):
            links[path["from"]].append((path["metres"], path["to"]))
            links[path["to"]].append((path["metres"], path["from"]))
    return links


def walks_from(posts, links, limit):
    """For each village within the limit of any of the posts, the metres from the nearest."""
    found, frontier = {}, sorted((0, post) for post in posts)
    while frontier and frontier[0][0] <= limit:
        metres, village = heapq.heappop(frontier)
        if village not in found:
            found[village] = metres
            for length, other in links[village]:
                heapq.heappush(frontier, (metres + length, other))
    return found


def check_plan(region, question, replies):
    started, *steps, done = replies
    sites, covered = [], started["covered"]
    for step in steps:
        if step["type"] in ("swapped", "removed"):
            sites.remove(step.get("from") or step["site"])
        if step["type"] != "removed":
            sites.append(step.get("to") or step["site"])
        covered += step["gain"]
        assert step["covered"] == covered and len(sites) <= question["budget"]
    assert done["sites"] == sites and done["covered"] == covered
    assert set(question["required"]) <= set(sites)
    gains = [step["gain"] for step in steps if step["type"] == "added"]
    assert gains == sorted(gains, reverse=True)

    links = open_links(region, question)
    found = walks_from(region["posts"] + sites, links, question["walk_metres"])
    left_out = [v for v in region["villages"] if v["name"] not in found and v["population"] > 0]
    assert done["left_out"] == left_out
    assert covered == sum(v["population"] for v in region["villages"] if v["name"] in found)


def check_plan_with_capacity(region, question, replies, check_walking=False):
    started, *steps, done = replies
    assert started["covered"] + sum(step["gain"] for step in steps) == done["covered"]
    assert all(step["gain"] > 0 for step in steps if step["type"] in ("added", "swapped"))
    assert len(done["sites"]) <= question["budget"] and done["sites"][:1] == question["required"]
    assert [post["site"] for post in done["posts"]] == sorted(region["posts"]) + done["sites"]
    assert sum(post["people"] for post in done["posts"]) == done["covered"]

    links = open_links(region, question)
    reach = {post: walks_from([post], links, question["walk_metres"])
             for post in region["posts"] + done["sites"]}
    capacities = {v["name"]: v.get("capacity", question["capacity"]) for v in region["villages"]}
    waiting = {v["name"]: v["population"] for v in region["villages"]}
    posts_of, with_room = defaultdict(list), []
    for post in done["posts"]:
        site, names = post["site"], [served["name"] for served in post["villages"]]
        assert post["people"] == sum(served["people"] for served in post["villages"])
        assert post["people"] <= capacities[site] and names == sorted(set(names))
        if post["people"] < capacities[site]:
            with_room.append(site)
        for served in post["villages"]:
            assert 1 <= served["people"] <= waiting[served["name"]]
            assert served["metres"] == reach[site][served["name"]]
            waiting[served["name"]] -= served["people"]
            posts_of[served["name"]].append(site)

    in_reach = set().union(*reach.values())
    assert done["left_out"] == [
        {"name": village, "population": people,
         "reason": "posts_full" if village in in_reach else "too_far"}
        for village, people in waiting.items() if people > 0]

    # No chain of moves could give a place to anyone who has none.
    pending, seen = list(with_room), set(with_room)
    while pending:
        for village in reach[pending.pop()]:
            assert waiting[village] == 0
            pending += set(posts_of[village]) - seen
            seen.update(posts_of[village])

    if check_walking:
        assert not can_save_walking(reach, posts_of, waiting, with_room)


def can_save_walking(reach, posts_of, waiting, with_room):
    """Looks for a circle of moves that saves some metres, by Bellman and Ford's method."""
    moves = [("room", ("post", site), 0) for site in reach]
    moves += [(("post", site), "room", 0) for site in with_room]
    moves += [("waiting", village, 0) for village, people in waiting.items() if people > 0]
    moves += [(village, "waiting", 0) for village in waiting]
    for site, walks in reach.items():
        for village, metres in walks.items():
            moves.append((village, ("post", site), metres))
            if site in posts_of[village]:
                moves.append((("post", site), village, -metres))
    least = defaultdict(int)
    for _ in range(2 * len(reach) + 5):
        before = dict(least)
        for start, end, metres in moves:
            least[end] = min(least[end], least[start] + metres)
        if least == before:
            return False
    return True
