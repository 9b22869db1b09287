# Reviews

## 2027-01-09, at e9d40da

Two bugs, both on large regions. No plan had a wrong site or number. Times are for a 4-core machine.

### Bugs

**1. Washouts that are planned at the same time are refused as `full`, while old travel keeps its memory.**

- Input: start the server with `STET_MEMORY=1G`. Load "ring": villages `v0` to `v4999` with 1 person each, and a path of 1 metre from each to the next, and from `v4999` to `v0`. Send this plan, and then the same with `v1`–`v2`, `v2`–`v3` and `v3`–`v4` closed instead, one after another:

      {"type":"plan","region":"ring","budget":1,"walk_metres":5000,"closed":[{"from":"v0","to":"v1"}]}

  Then send two more at the same time, on two connections, with `v10`–`v11` and `v11`–`v12` closed.
- Right answer: both get their plans. README.md says that kept travel is "given up when a request needs the room", and that `full` is for a request that "still doesn't fit". These two do fit: without the four earlier plans, both were answered in 8 runs of 8.
- What it did: in 8 runs of 8, one got `{"type":"error","code":"full","message":"the server is short of memory"}`. Old travel was still being kept, since the `v3`–`v4` plan was `shared` straight afterward. The refused call worked when it was sent again alone. With the README's `STET_MEMORY=2G` and four calls at once, a call was refused in 6 runs of 8, and in none without the earlier plans.

**2. Fifty new posts with a capacity take minutes, where the existing posts have nearly enough room.**

- Input: the largest region of test/largest.py, with an existing post in one village in ten, and one plan on an idle server:

      region = survey("country", 50_000, 200_000, 224)
      region["posts"] = [name(i) for i in random.Random(2).sample(range(50_000), 5000)]

      {"type":"plan","region":"country","budget":50,"walk_metres":5000,"season":"dry","capacity":9900}

- Right answer: a plan in seconds. README.md gives 0.2 s or 2 s for 50 new posts among 50,000 villages. It warns that just enough room takes longest, but gives no sign of minutes for 50 posts. The same request takes 3.5 s with a capacity of 9,500, 22 s with 9,800 and 5 s with 10,000.
- What it did: it took 191 s. It added seven sites in 2 s, and then sent nothing for 114 s, and later nothing for 68 s. A stop was heard. Two like regions, on a server with other such plans running, took 453 s, and over 130 s with only 500 existing posts and a 10 km limit.

### For the owner to decide

- **A call goes on after its caller has left, and others wait for it.** Each set of closed paths needs its own travel, so the queue for it can now be long. A client asked for 40 washouts of a 5,000-village region and hung up on each. The README's six-village valley then waited 55 s for its first plan. The plan in bug 2 also kept a core busy for the 40 s that I watched after its caller hung up. Should calls that nobody is waiting for be dropped, or small ones go first?
- **A shutdown can cost a large plan with a capacity its `done`,** as NOTES.md allows. The plan in bug 2 needs about 3.5 s after a stop, so its connection was reset, and its caller never learned who goes where. Is 3 seconds enough?
- **Anyone can replace a region, and no reply says so.** You've settled that there's no sign-in. But if two planners choose the same name, the first one's next plan is for the second one's survey, with no warning. Should a `load` say that it replaced one?

### What I tried that was right

- About 48,000 plans on random regions of up to 26 villages, from four clients at once, against a model of my own: every step, tie, `metres` and `reason`, and the least walking. They had both seasons, capacities, required sites, closed paths, loops, parallel paths, odd names and the largest populations. Each also matched the plan for a region that was loaded without its closed paths. Another 368 plans with a capacity, on up to 50 villages, had 301 swaps and 14 removals.
- About 6,300 districts of 1,000 villages in six shapes, with up to 500 existing posts and mixed capacities. None took over 2.5 s. Also 25,000 required sites, and a budget of 50,000.
- Some 50 odd lines: repeated fields, `null`, bad UTF-8, numbers out of range, deep nesting, a byte-order mark and CRLF. Stops that were repeated, or came after blank lines.
- A 90 s upload, a 220 s download, a stalled caller, a server that's out of connections, a region replaced during a plan, a restart, and twelve washouts at once. Plans with a capacity that ran out of memory partway ended with `full`, as NOTES.md says.

## 2027-01-09, a second review, at d12d4c1

Three more bugs, numbered on from those above. Each needs just one request at a time. Again no plan had a wrong site or number. Times are for one plan on an idle 4-core machine.

### Bugs

**3. After some washouts, a large `load` is cut off with no reply, and so is every retry.**

- Input: start the server with `STET_MEMORY=512M`. Load the "ring" of bug 1, but with 1,500 villages. Send this plan, and then the same with each of `v1`–`v2` to `v14`–`v15` closed instead, 15 in all:

      {"type":"plan","region":"ring","budget":1,"walk_metres":5000,"closed":[{"from":"v0","to":"v1"}]}

  When they're done, load `survey("x", 50_000, 200_000, 224)` from test/largest.py on a new connection. It's a line of 58 MB.
- Right answer: `loaded`, as in 8 runs of 8 without the plans. README.md says that kept travel is "given up when a request needs the room". NOTES.md allows a cut-off for a line that doesn't fit in the server's memory, but this one fits once that travel is given up.
- What it did: it reset the connection with no reply, three times in a row, in 8 runs of 8. The old travel was still `shared` afterward. Dropping "ring" didn't help, and nor did waiting 30 s. It also happens at 1G, with 15 such regions loaded and 40 washouts. I didn't see it at 2G.

**4. A plan with a capacity goes on for minutes after it has covered everyone.** A planner meets this by giving a generous budget, to learn how many posts it would take. Unlike bug 2, it needs no existing posts, and no tight capacity.

- Input: load `survey("d", 5000, 20_000, 70)` with `"posts":[]`, and send:

      {"type":"plan","region":"d","budget":5000,"walk_metres":10000,"season":"dry","capacity":1000}

- Right answer: `done` in seconds. All 4,994,167 people are covered within 0.8 s, by 4,995 posts. No swap can gain anybody then, and 4,994 posts couldn't hold them all. A `stop` at that point gets the very same `done`, but for `stopped`, at 1.8 s.
- What it did: it sent nothing more until `done`, at 267 s. With `"walk_metres":1000000`, it was still silent when I ended it after 9 minutes, with three other servers busy.
- It also happens where no post could fill. On `survey("country", 50_000, 200_000, 224)`, a dry plan with budget 10,000 and 3,000 metres takes 1 s. With `"capacity":1000000000` it has the same 5,856 steps, and takes 128 s.

**5. A longer walking limit is refused as `full` because a shorter one was asked for first.**

- Input: start the server with `STET_MEMORY=512M`, and load the 5,000-village "ring" of bug 1. Send this, and when it's done, the same with 2500 metres:

      {"type":"plan","region":"ring","budget":1,"walk_metres":2000}

- Right answer: a plan that covers 5,000, as in 8 runs of 8 without the first call. README.md says that `full` is for a request that "still doesn't fit" once kept travel is given up.
- What it did: in 8 runs of 8, `{"type":"error","code":"full","message":"the server is short of memory"}`. The same request then worked when it was sent again. It also happens at each size that I tried from 400M to 600M, and at 1G with 18 of the largest regions loaded.

### For the owner to decide

- **The least walking can take three times as long as README.md's worst case, and a stop doesn't cut it short.** README.md gives "nearly a minute" for 50,000 posts. Take the "country" of bug 4 with an existing post in every village, and a dry plan with budget 0 and capacity 996. It took 138 s at 5,000 metres, and 189 s at 10,000. At 5,000 metres, capacities of 900 and 1,100 take under 5 s. You've settled that a stopped plan gives the least walking. Does that hold for waits of this length?
- **The server can use more memory than it's given.** In bug 5, its resident size peaked at 556 MiB with `STET_MEMORY=512M`, and at 593 MiB when the first limit was 2400. A container of that size might kill it, and every region would be lost. I couldn't try a container here. Should README.md tell people to leave a margin?

### What I tried that was right

- 8,975 plans with a capacity on 50 to 220 villages, which is larger than the first review's, against a maximum flow of my own. They had 3,134 swaps and 729 removals, mixed capacities, closed paths and many ties. I checked every step's site and numbers, and that no addition, swap or removal was left. The checks in test/capacities.py passed on each `done`, including the least walking. Each plan was the same with `calculated`, `extended` and `shared` travel.
- Up to 50,000 required sites with just enough room, on a grid and along a road. `started` always came within 4 s.
- Plans with no capacity along a road of 50,000 villages, with even, rising, falling and random populations. None took over 2 s. Travel for hubs and for 200,000 paths among 5,000 villages took up to 12 s, and 54 s for lengths that I contrived.
- Twenty of bug 2's plans at once. They didn't hold up small calls, and each heard its stop.
- 64 of the largest regions on one connection, and filling the memory with regions and then dropping them. Twelve large loads at once on a small server didn't bring it down.
- 1,600 plans that were stopped or reset partway, which leaked no memory or sockets. Also empty regions, a 30 MB field name, and 200 queued plans followed by a bad line.
