# Placing village health posts

A planning server. Give it a region's villages, footpaths and existing posts, and ask where a few new posts should go. It streams the site that brings the most people within walking distance, then the next, then swaps that improve the set, and ends with the villages that are still left out. Calls with different budgets and walking limits run side by side, and share their travel calculations.

    stet build
    tmp/main --listen 127.0.0.1:7400

Regions are kept in memory, and there's no sign-in, so listen only where you trust the callers.

## An example

demo/valley.jsonl loads this valley, and asks for one post in the dry season and then one for all year:

    Amba --3 km-- Bele --3 km-- Cheka ~~1 km, a ford~~ Dodo --4 km-- Embu      Fika
    100           200           300                    400           50        70, with a post

Send it with any TCP client. In bash:

    exec 3<>/dev/tcp/127.0.0.1/7400; cat demo/valley.jsonl >&3; head -7 <&3

```json
{"type":"loaded","region":"valley","villages":6,"people":1120}
{"type":"started","people":1120,"covered":70,"travel":"calculated"}
{"type":"added","site":"Cheka","gain":900,"covered":970}
{"type":"done","stopped":false,"sites":["Cheka"],"covered":970,"left_out":[{"name":"Amba","population":100},{"name":"Embu","population":50}]}
{"type":"started","people":1120,"covered":70,"travel":"calculated"}
{"type":"added","site":"Bele","gain":600,"covered":670}
{"type":"done","stopped":false,"sites":["Bele"],"covered":670,"left_out":[{"name":"Dodo","population":400},{"name":"Embu","population":50}]}
```

## The protocol

Each message is one line of JSON over TCP, with a `type`, and ends with a newline. A connection's requests are answered in order, so open one for each call that should run at the same time.

| Request | Fields, with defaults in brackets | Reply |
|-|-|-|
| `load` | `region`, a name; `villages`, each with `name`, `population` and `can_host` [true]; `paths`, each with `from`, `to`, `metres` and `seasonal` [false]; `posts`, the villages that have one [none] | `loaded`. It replaces a region of that name |
| `drop` | `region` | `dropped` |
| `plan` | `region`; `budget`, in new posts; `walk_metres`; `season`, `dry` or `year_round` [`year_round`]; `required`, a list of villages [none] | The stream below |
| `stop` | | None of its own. If the request just before it on this connection is a plan, that ends early, unless it has ended already |

Mark a path `seasonal` if it has a crossing that closes in the rains. For a junction, add a village with a population of 0, and set `can_host` to false unless a post may go there.

A plan's replies come in this order. Each step has its `gain`, and the number `covered` after it.

| Reply | Says |
|-|-|
| `started` | The region's `people`, and how many the existing posts have `covered`. `travel` is `calculated` afresh, `extended` from a shorter limit, or `shared` as it was |
| `required` | A step for each `site` that you required |
| `added` | A step for each next most useful `site` |
| `swapped` | A step that moves a post `from` one site `to` a better one |
| `removed` | A step, among the swaps, that takes out a `site` whose people all have another post |
| `done` | The plan's `sites`, the number `covered`, the villages `left_out`, and whether it was `stopped` early |

A plan that runs to its end can't be improved by any one swap. It may still not be the best of all possible plans.

A refused request gets one `error`, with a `message` and a `code`: `bad_request`, `duplicate_village`, `unknown_village`, `unknown_region`, `bad_required_site`, `over_budget`, `too_large` or `full`. A `bad_request`, which includes an unknown field or a number out of range, also closes the connection.

The server holds 64 regions, each of up to 50,000 villages and 200,000 paths. A plan is `too_large` if over 25 million pairs of villages are within its walking limit. That counts each pair both ways, and includes villages that can't host. It can't happen with 5,000 villages or fewer. At those sizes, travel usually takes 3 to 20 seconds. It needs 400 MB while it's worked out, and 200 MB to keep.

Up to 1 GB of travel is kept for sharing, or half of the server's memory if that's less, and it's given up when a request needs the room. A request that still doesn't fit is refused as `full`. The server's memory is its container's or its machine's, unless you set it, as in `STET_MEMORY=2G`.

## What's proved, and what's tested

A village is *in reach* if there's a way to it from a post, within your limit, along the paths that were loaded. For a year-round plan, that way has no seasonal path. The proofs go by that, and not by what the search found.

Proved, wherever a plan is stopped:
- **The region is the one that you loaded,** with just its villages, paths, seasonal marks and existing posts. Loading or dropping another leaves it alone.
- **The plan is the one that you asked for,** with your region, season, limit, budget and required sites. It's within that budget, and has all of those sites. A new post never goes where there is one, or where one can't be hosted.
- **Shared travel misses no walk and invents none,** however it was extended and whatever other calls left in the cache. A cached table is compared with your region and season each time, and is worked out again if they differ.
- **The numbers are exact.** `covered` is the population of the villages in reach, each counted once. Each gain is the change in it, and the gains add up to it from what the existing posts cover.
- **`left_out` names just the inhabited villages that aren't in reach,** once each and in the region's order. With `covered`, they make the whole population.
- **Each added site is the most useful one,** the first listed if there's a tie, and gains somebody. A swap moves a post to the best site for it and gains somebody, and a removal loses nobody.
- **A plan that isn't marked `stopped`** can't be improved by one more site within its budget, or by one swap. Each of its sites is required, or has somebody who relies on it.
- **You're sent what was planned:** the start, each step once and in order, and the end, with the right names and numbers. Following the steps gives the sites in `done`.

The proofs are about calls that finish, and stop where a line is handed to the connection. They don't say that the plan is the best possible one, or rule out a panic, which would close that connection.

Only tested:
- That a valid request gets a plan, that the search ends, and that a `stop` or a shutdown stops it, and nothing else does. Generated loads, drops and calls are run on the server and held against a slow model, and the largest regions' coverage against an independent search.
- That travel is reused, and that calls which race get the very steps that they'd get alone.
- That a plan is `too_large` just if it has too many pairs, though calls share that refusal too.
- That kept travel gives way when memory is short, and that work which doesn't fit is refused as `full`.
- Reading lines and passing each request to its handler, the JSON's field names and defaults, the `loaded` reply, the `travel` field, the error codes, the limits on sizes and idle time, and shutdown.

Not tested: refusing a caller when the server is out of connections, the limit on a stalled caller, and closing a call whose travel isn't ready at a shutdown.
