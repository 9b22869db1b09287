# Notes

## Open questions
- A running plan holds all of the travel that it shares, even if an earlier plan worked that out for a longer limit. So until it ends, it can hold up to 200 MB more than it would on a fresh server, and another request may be `full` for that. Does rule 12 mean that such a plan should take a shorter copy, at the cost of sharing less?
- A `stop` is for the request just before it. So one that follows a plan and then a `load` or a `drop` does nothing, and gets no reply. Does rule 13 mean that it should stop that plan, or be refused?

## Rules that must always hold
1. Each villager counts once, however many posts are nearby.
2. The gains that I'm told add up exactly to the people that the plan covers, from the start. With a capacity, so do the posts' people. Everyone else is listed as left out.
3. Anyone who's covered year-round can walk to a post, within my limit, without a crossing that closes in the rains.
4. The sites that I require are in every plan.
5. No plan is over my budget, even if I stop it early.
6. Each site that's suggested is the one that brings in the most people at that point, and a swap always brings in more than it loses.
7. Calls share their travel calculations, but nobody else's call changes my answer, unless the server is too `full` to give one.
8. With a capacity, no post is given more people than it can serve, and nobody is given two posts, or one beyond their walking limit in that season.
9. With a capacity, no other sharing out among the same posts would serve more people than I'm told.
10. Nobody is counted as covered, or sent to a post, by way of a path that I closed.
11. Anyone who can still walk to a post by other paths, within my limit, is in reach of it.
12. Travel that's kept from earlier plans never costs me a load or a plan that the server could otherwise give.
13. A valid `stop` is never silently ignored while my plan is running.
14. A plan that runs to its end keeps the same steps and the same `done`, ties included, however the search is sped up.

## Other rules
- A walk of exactly the limit is within it. Paths can be walked both ways, and posts go only in villages.
- The rains only close crossings, so a plan for the rainy season is the year-round one.
- Of sites that gain the same, the one that's listed first in the region wins.
- A site that gains nobody is never added, so a plan can be under budget. A required site stays even if it gains nobody.
- Required sites are named by each call, count against its budget, and are reported in the order given. One that can't host, has a post or is named twice is refused.
- Villages that are left out are listed in the region's order, without those where nobody lives.
- A village's own capacity may be above or below the plan's. A capacity of `null` is a `bad_request`.
- `closed` may have as many entries as fit in a line, and `null` is a `bad_request`. An entry that names one village twice is an `unknown_path`, unless a path leads from that village back to itself.
- Names are compared exactly, and have 1 to 100 bytes. A path has 1 to 1,000,000 metres, a walking limit 0 to 1,000,000, and a village up to 100 million people.
- A year-round plan shares its travel as if it hadn't closed any seasonal path.
- A plan in progress keeps the region that it started with, even if that's replaced or dropped.
- Calls that need new travel for the same region, season and closed paths take turns as they arrive, and four calculations run at once in all.
- A stop takes effect once the call's travel is ready and its required sites are counted, since even a stopped plan has their gains. With a capacity, it still gives the least walking, however long that takes.
- Work that runs out of memory is tried once more, with no unused travel kept, before it's refused as `full`. Travel that had to give way is `calculated` again, and not `shared` or `extended`.
- A plan with a capacity that runs out of memory partway ends with a `full` error in place of `done`.
- A plan waits for as long as blank lines or a stop's padding pour in behind it. A line that's too long to be a stop is refused once the plan has ended.
- A client that closes its sending side still gets its whole plan. A last line that has no newline is dropped, with no reply.
- A shutdown stops each plan as a `stop` does. A call whose travel, or whose sharing out among its posts, isn't ready within about 3 seconds is closed with no `done`.
- A line over 64 MiB is refused as `too_large`, and closes the connection. So do 10 idle minutes, with no reply. Blank lines are ignored.
- A caller that stalls for a minute, partway through a line or with replies backed up, is cut off with no reply. So may one whose line or reply doesn't fit in the server's memory.
