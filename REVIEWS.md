# Reviews

## 2027-01-09, at e9d40da

Two bugs, both on large regions. No plan had a wrong site or number. Times are for a 4-core machine.

### Bugs

**1. Washouts that are planned at the same time are refused as `full`, while old travel keeps its memory.**

- Input: start the server with `STET_MEMORY=1G`. Load "ring": villages `v0` to `v4999` with 1 person each, and a path of 1 metre from each to the next, and from `v4999` to `v0`. Send this plan, and then the same with `v1`–`v2`, `v2`–`v3` and `v3`–`v4` closed instead, one after another:

      {"type":"plan","region":"ring","budget":1,"walk_metres":5000,"closed":[{"from":"v0","to":"v1"}]}

  Then send two more at the same time, on two connections, with `v10`–`v11` and `v11`–`v12` closed.
- Right answer: both get their plans. README.md says that kept travel is "given up when a request needs the room", and that `full` is for a request that "still doesn't fit". These two do fit: without the four earlier plans, both were answered in 8 runs of 8.
- What it did: in 8 runs of 8, one got `{"type":"error","code":"full","message":"the server is short of memory"}`. Old travel was still being kept, since the `v3`–`v4` plan was `shared` straight afterward. The refused call worked when it was sent again alone. With the README's `STET_MEMORY=2G` and four calls at once, a call was refused in 6 runs of 8, and in none without the earlier plans.

**2. Fifty new posts with a capacity take minutes, where the existing posts have nearly enough room.**

- Input: the largest region of test/largest.py, with an existing post in one village in ten, and one plan on an idle server:

      region = survey("country", 50_000, 200_000, 224)
      region["posts"] = [name(i) for i in random.Random(2).sample(range(50_000), 5000)]

      {"type":"plan","region":"country","budget":50,"walk_metres":5000,"season":"dry","capacity":9900}

- Right answer: a plan in seconds. README.md gives 0.2 s or 2 s for 50 new posts among 50,000 villages. It warns that just enough room takes longest, but gives no sign of minutes for 50 posts. The same request takes 3.5 s with a capacity of 9,500, 22 s with 9,800 and 5 s with 10,000.
- What it did: it took 191 s. It added seven sites in 2 s, and then sent nothing for 114 s, and later nothing for 68 s. A stop was heard. Two like regions, on a server with other such plans running, took 453 s, and over 130 s with only 500 existing posts and a 10 km limit.

### For the owner to decide

- **A call goes on after its caller has left, and others wait for it.** Each set of closed paths needs its own travel, so the queue for it can now be long. A client asked for 40 washouts of a 5,000-village region and hung up on each. The README's six-village valley then waited 55 s for its first plan. The plan in bug 2 also kept a core busy for the 40 s that I watched after its caller hung up. Should calls that nobody is waiting for be dropped, or small ones go first?
- **A shutdown can cost a large plan with a capacity its `done`,** as NOTES.md allows. The plan in bug 2 needs about 3.5 s after a stop, so its connection was reset, and its caller never learned who goes where. Is 3 seconds enough?
- **Anyone can replace a region, and no reply says so.** You've settled that there's no sign-in. But if two planners choose the same name, the first one's next plan is for the second one's survey, with no warning. Should a `load` say that it replaced one?

### What I tried that was right

- About 48,000 plans on random regions of up to 26 villages, from four clients at once, against a model of my own: every step, tie, `metres` and `reason`, and the least walking. They had both seasons, capacities, required sites, closed paths, loops, parallel paths, odd names and the largest populations. Each also matched the plan for a region that was loaded without its closed paths. Another 368 plans with a capacity, on up to 50 villages, had 301 swaps and 14 removals.
- About 6,300 districts of 1,000 villages in six shapes, with up to 500 existing posts and mixed capacities. None took over 2.5 s. Also 25,000 required sites, and a budget of 50,000.
- Some 50 odd lines: repeated fields, `null`, bad UTF-8, numbers out of range, deep nesting, a byte-order mark and CRLF. Stops that were repeated, or came after blank lines.
- A 90 s upload, a 220 s download, a stalled caller, a server that's out of connections, a region replaced during a plan, a restart, and twelve washouts at once. Plans with a capacity that ran out of memory partway ended with `full`, as NOTES.md says.
