# Placing village health posts

This server helps a community health organization decide where to put a few new health posts, so that the most people can walk to one.

You give it a region's villages, footpaths and existing posts, and ask for a plan with a budget and a walking limit. It sends the site that brings the most people within walking distance, then the next, and then swaps that improve the set. It ends with the villages that are still left out. You can also limit how many people a post serves, or plan without a path that's washed out.

Before it can plan, the server works out which villages are within the walking limit of each other, and how far apart they are. That's called the region's *travel*. It can take a while, so the server keeps it, and calls that compare budgets, limits and capacities share it.

## Running it

Build the server, and start it:

    stet build
    tmp/main --listen 127.0.0.1:7400

Regions are kept only in memory, and there's no sign-in, so listen only where you trust the callers.

The file demo/valley.jsonl loads this valley, and asks for one post in the dry season and then one for all year:

    Amba --3 km-- Bele --3 km-- Cheka ~~1 km, a ford~~ Dodo --4 km-- Embu      Fika
    100           200           300                    400           50        70, with a post

Any TCP client can send it. In a second terminal, run this in bash, from the project's folder:

    exec 3<>/dev/tcp/127.0.0.1/7400; cat demo/valley.jsonl >&3; head -7 <&3

It prints:

```json
{"type":"loaded","region":"valley","villages":6,"people":1120}
{"type":"started","people":1120,"covered":70,"travel":"calculated"}
{"type":"added","site":"Cheka","gain":900,"covered":970}
{"type":"done","stopped":false,"sites":["Cheka"],"covered":970,"left_out":[{"name":"Amba","population":100},{"name":"Embu","population":50}]}
{"type":"started","people":1120,"covered":70,"travel":"calculated"}
{"type":"added","site":"Bele","gain":600,"covered":670}
{"type":"done","stopped":false,"sites":["Bele"],"covered":670,"left_out":[{"name":"Dodo","population":400},{"name":"Embu","population":50}]}
```

In the dry season, the best site is Cheka, since Dodo's people can cross the ford to it. For all year it's Bele. Both plans start from the 70 people whom Fika's post already covers.

## The protocol

Each message is one line of JSON over TCP, with a `type`, and ends with a newline. Blank lines are ignored. A connection's requests are answered in order, so open one for each call that should run at the same time.

| Request | Fields, with defaults in brackets | Reply |
|-|-|-|
| `load` | `region`, a name; `villages`, each with `name`, `population`, `can_host` [true] and `capacity` [the plan's]; `paths`, each with `from`, `to`, `metres` and `seasonal` [false]; `posts`, the villages that have one [none] | `loaded`. It replaces a region of that name |
| `drop` | `region` | `dropped` |
| `plan` | `region`; `budget`, in new posts; `walk_metres`; `season`, `dry` or `year_round` [`year_round`]; `required`, a list of villages [none]; `capacity`, in people for each post [no limit]; `closed`, a list of paths, each with `from` and `to` [none] | The stream below |
| `stop` | | None of its own. If the request just before it on this connection is a plan, that ends early, unless it has ended already |

Mark a path `seasonal` if it has a crossing that closes in the rains. For a junction, add a village with a population of 0, and set `can_host` to false unless a post may go there.

A plan's replies come in this order. Each step has its `gain`, and the number `covered` after it.

| Reply | Says |
|-|-|
| `started` | The region's `people`, and how many the existing posts have `covered`. Its `travel` was `calculated` afresh, `extended` from a shorter limit, or `shared` as it was |
| `required` | A step for each `site` that you required |
| `added` | A step for each next most useful `site` |
| `swapped` | A step that moves a post `from` one site `to` a better one |
| `removed` | A step, among the swaps, that takes out a `site` without which as many are covered |
| `done` | The plan's `sites`, the number `covered`, the villages `left_out`, and whether it was `stopped` early. With a capacity, its `posts` too |

Of sites that gain the same, the one that's listed first in the region wins. A site that gains nobody is never added, so a plan can be under budget.

A plan that runs to its end can't be improved by any one swap. It may still not be the best of all possible plans.

A refused request gets one `error`, with a `message` and a `code`: `bad_request`, `duplicate_village`, `unknown_village`, `unknown_path`, `unknown_region`, `bad_required_site`, `over_budget`, `too_large` or `full`. A `bad_request`, which includes an unknown field or a number out of range, also closes the connection.

## Closed paths

To see what a washed-out bridge or a landslide does to a plan, list the path in `closed`. This is the valley's dry plan with no way from Bele to Cheka:

```json
{"type":"plan","region":"valley","budget":1,"walk_metres":3000,"season":"dry","closed":[{"from":"Bele","to":"Cheka"}]}
```

```json
{"type":"started","people":1120,"covered":70,"travel":"calculated"}
{"type":"added","site":"Cheka","gain":700,"covered":770}
{"type":"done","stopped":false,"sites":["Cheka"],"covered":770,"left_out":[{"name":"Amba","population":100},{"name":"Bele","population":200},{"name":"Embu","population":50}]}
```

The plan is made as if the region had been loaded without those paths, from what the existing posts cover to the `metres` in `done`, and whether it's `too_large`. People may go around by other paths, if that's within their limit. The region itself stays as it was loaded.

- An entry closes every path that joins its two villages directly, in both directions, whichever is named first. Order and repeats don't matter, and closing a seasonal path changes nothing in a year-round plan.
- An entry gets `unknown_village` if it names a village that isn't in the region, and `unknown_path` if no path joins the two directly.
- Calls that close the same paths share their travel, across budgets, limits and capacities. Each other set of closed paths has its own, which is worked out afresh.

## Capacities

A plan's `capacity` is the most people that one post can serve, be it an existing one or a new one. A village's own `capacity` replaces it for a post there, and is ignored by a plan that gives none. Both are whole numbers from 1 to 1,000,000,000.

`covered` is then the largest number of people who can be assigned to the posts, each going to one that's within the limit. A village may be split between posts or only partly served, and a new post may take people from another to make room there. Every gain and every choice of a site goes by that count.

`done` says who goes where, even after a stop. This is the valley with `"budget":1,"walk_metres":3000,"capacity":400,"required":["Cheka"]`, spread over several lines:

```json
{"type":"done","stopped":false,"sites":["Cheka"],"covered":470,
 "left_out":[{"name":"Amba","population":100,"reason":"too_far"},{"name":"Bele","population":100,"reason":"posts_full"},
             {"name":"Dodo","population":400,"reason":"too_far"},{"name":"Embu","population":50,"reason":"too_far"}],
 "posts":[{"site":"Fika","people":70,"villages":[{"name":"Fika","people":70,"metres":0}]},
          {"site":"Cheka","people":400,"villages":[{"name":"Bele","people":100,"metres":3000},{"name":"Cheka","people":300,"metres":0}]}]}
```

- `posts` has the existing posts in the region's order, and then the new ones in the order of `sites`. Each lists the `villages` that send it anyone, in the region's order, with how many `people` and the `metres` of their shortest walk.
- Of the ways to serve `covered` people, it's one with the least total of people times metres. The same region and request, run to the end, always give the same one.
- `left_out` has each village where somebody has no post, in the region's order, and its `population` is how many have none. The `reason` is `too_far` if no post is within the limit, and otherwise `posts_full`.

## What's proved, and what's tested

`stet prove` checks the proofs, and `stet test --scripts` runs the tests.

A village is *in reach* if there's a way to it from a post, within your limit, along the paths that were loaded and that you haven't closed. For a year-round plan, that way has no seasonal path. The proofs go by that, and not by what the search found.

These rules are proved of every plan, even one that's stopped early:
- **The region is the one that you loaded,** with just its villages, their capacities, its paths, seasonal marks and existing posts. Loading or dropping another leaves it alone.
- **The plan is the one that you asked for,** with your region, season, limit, budget, capacity and required sites. It's within that budget, and has all of those sites. A new post never goes where there is one, or where one can't be hosted.
- **A closed path is never walked, and no other is lost.** Who is in reach, and every `metres`, go by just the paths that are left, whichever way round you named the closed ones.
- **Sharing travel with other calls never changes who is in reach,** or how far they walk, whatever regions, seasons, limits and closed paths those calls asked for.
- **You're sent what was planned:** the start, each step once and in order, and the end, with the right names and numbers. Following the steps gives the sites in `done`.

These are also proved of a plan with no capacity:
- **The numbers are exact.** `covered` is the population of the villages in reach, each counted once. Each gain is the change in it, and the gains add up to it from what the existing posts cover.
- **`left_out` names just the inhabited villages that aren't in reach,** once each and in the region's order. With `covered`, they make the whole population.
- **Each added site is the most useful one,** the first listed if there's a tie, and gains somebody. A swap moves a post to the best site for it and gains somebody, and a removal loses nobody.
- **A plan that isn't marked `stopped`** can't be improved by one more site within its budget, or by moving one new post that you didn't require. Each of its sites is required, or has somebody who relies on it.

With a capacity, the next rules are checked on every call. The code that moves people and tries sites isn't proved, but it's proved that no answer which breaks one of these rules gets past the checks. A failed check would close the connection.
- **No post is over its capacity,** and nobody is given two posts, or one that's out of their reach.
- **`covered` is the most people that the plan's posts can serve,** however they're assigned. That's so at the start, after each step and in `done`. Each gain is the change in it, and the gains add up to it from the start.
- **`posts` and `left_out` show one way to serve that many,** in the order given above. Each post's `people` is the sum of its villages', those add up to `covered`, and everyone else is in `left_out` with the right `reason`. Each `metres` is the shortest walk in that season.
- **An added site or a swap gains somebody,** and a removal loses nobody.

The proofs are about calls that finish, and stop where a line is handed to the connection. They don't say that the plan is the best possible one, or rule out a panic, which would close that connection.

The rest is only tested. The tests check that:
- A valid request gets a plan, and the search ends. A `stop` or a shutdown stops it, and nothing else does. Generated loads, drops and calls are run on the server and held against a slow model, and the largest regions' coverage is held against an independent search.
- With a capacity, each site is the most useful one, and a plan that runs to its end can't be improved by one more site or one swap. The walking is the least, ties always go the same way, and none of the checks above fails. The sites and the walking are held against a slow model on small regions.
- Where no post could fill, the steps are those of a plan with no capacity.
- A district of 1,000 villages, with 50 new posts and a capacity, is planned in ten seconds. A long plan hears a stop, and holds up nobody.
- A district's plan ends within seconds of the last site that gains anybody. Fifty new posts beside 2,000 to 5,000 with nearly enough room take under 40 s.
- The line after a plan stops it just if it's a valid `stop`, however it's padded or spelled, and whatever blank lines come first.
- A plan with closed paths gets the very replies that it would if the region were loaded without them, ties included.
- Travel is reused, however the closed paths are listed, and calls that race get the very steps that they'd get alone.
- A plan is `too_large` just if it has too many pairs of villages within its limit, though calls share that refusal too.
- Kept travel gives way when memory is short, so that a load or a plan gets the answer that a fresh server gives. That's tested with one request or two at once.
- Work that doesn't fit in memory is refused as `full`. That's tested with one request at a time.

The tests also cover reading lines and passing each request to its handler, the JSON's field names and defaults, the `loaded` reply, the `travel` field, the error codes, the limits on sizes and idle time, and shutdown.

Four things are neither proved nor tested: refusing a caller when the server is out of connections, the limit on a stalled caller, closing a call whose travel or assignment of people isn't ready at a shutdown, and a plan with a capacity that runs out of memory.

## Limits, memory and times

You can skip this until you have thousands of villages, or run the server for other people.

### Sizes

A line can have 64 MiB, be it a `stop` or any other, and a longer one is refused as `too_large`. The server holds 64 regions, each of up to 50,000 villages and 200,000 paths.

A plan is `too_large` if over 25 million pairs of villages are within its walking limit. That counts each pair both ways, and includes villages that can't host. It can't happen with 5,000 villages or fewer. At those sizes, travel usually takes 3 to 20 seconds. It needs 400 MB while it's worked out, and 200 MB to keep.

### Memory

Up to 1 GB of travel is kept for sharing, or half of the server's memory if that's less. Whatever no running plan is using is given up when requests need the memory. A request that still doesn't fit is refused as `full`. The server's memory is its container's or its machine's, unless you set it, as in `STET_MEMORY=2G`.

**The server can use more memory than it's given.** It has reached 594 MiB with `STET_MEMORY=512M`. A container that kills it loses every region, so leave a margin: set `STET_MEMORY` to about two thirds of the container's limit.

### Abandoned calls

An abandoned call can delay others. It may go on after its caller hangs up, and keeps its place in the queue for travel. After 40 plans for 5,000 villages were abandoned, each with a different closed path, a small plan waited 55 s. Send a `stop` before you leave a long search, though that doesn't cut short its travel, or its search for the least walking.

### Times with a capacity

Plans with a capacity take longer than others, and longest when the posts have just about enough room for everyone. The times here include travel, and are for one plan on a 4-core machine, with about 1,000 people in a village.

| Villages | New posts | Villages in reach of each | Time |
|-|-|-|-|
| 1,000 | 50 | Any number | Usually under 0.2 s. The slowest of 2,900 districts with about enough room took under 3 s |
| 5,000 | 50 | All of them | 2 to 6 s |
| 50,000 | 50 | 35, or 400 | 0.2 s, or 2 s |
| 50,000 | 1,000 | 35, or 400 | 2 s, or 7 s |
| 50,000 | 3,000 | 35 | 4 s if no post fills |
| 50,000 | 50,000 | 1 | 18 s |

A budget that's more than enough is a way to learn how many posts it would take. It took 2 s to place 4,995 among 5,000 villages, and 4 s to place 5,540 that couldn't fill among 50,000.

These plans stay slow. Each has 50,000 villages, and posts with just about enough room:
- **Fifty new posts beside 500 to 5,000 existing ones** usually take 2 to 10 s. The slowest of about 40 took 22 s.
- **Thousands of new posts that fill.** With a budget to spare, placing 2,500 took 30 s, of which 20 s went on removing the needless ones after everyone was covered. Placing 10,000 took 80 s. With a budget of 3,000 that wasn't quite enough, the swaps took 100 s.
- **The least walking,** which `done` has to find even after a stop, usually takes up to a few seconds. With just enough room, it took 8 s for 5,000 posts, 20 to 30 s for 10,000 to 20,000, and 2 to 3 minutes for 50,000, where runs have taken 135, 168 and 189 s. It took 75 s for 5,000 posts along a single road, with 200 villages in reach of each.

A stop ends the search at once. The search and the least walking both take turns with other calls. Counting the existing and required posts doesn't, and can take a few seconds on the largest regions, so many such calls that start together can delay others.
