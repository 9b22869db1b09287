# Notes

## Rules that must always hold
1. Each villager counts once, however many posts are nearby.
2. The gains that I'm told add up exactly to the people that the plan covers, from the start. With a capacity, so do the posts' people. Everyone else is listed as left out.
3. A post is in reach of just those who can walk to it within my limit, by paths that I haven't closed and, for a year-round plan, that don't close in the rains. Nobody is covered by a post, or sent to one, that's out of their reach.
4. Every plan has the sites that I require and is within my budget, even if I stop it early.
5. Each site that's suggested is the one that brings in the most people at that point, and a swap always brings in more than it loses.
6. With a capacity, no post is given more people than it can serve, nobody is given two posts, and no other way of assigning people to the same posts would serve more than I'm told.
7. The same region and request, run to the end, always get the same plan. Calls share their travel, but nobody else's call changes my answer, unless the server is too `full` to give one.
8. Travel that no running plan is using never costs me a load or a plan that the server could otherwise give. A running plan may hold all of the travel that it shares, even if that was worked out for a longer limit.
9. A valid `stop` that's the next request after my plan is never ignored while that plan is running.

## Other rules
- A walk of exactly the limit is within it. Paths can be walked both ways, and posts go only in villages.
- The rains only close crossings, so a plan for the rainy season is the year-round one.
- Required sites count against the budget, are reported in the order given, and stay even if they gain nobody. One that can't host, has a post or is named twice is refused.
- A village's own capacity may be above or below the plan's.
- `null` for a `capacity` or for `closed` is a `bad_request`.
- `closed` may have as many entries as fit in a line. An entry that names one village twice is an `unknown_path`, unless a path leads from that village back to itself.
- Names are compared exactly, and have 1 to 100 bytes. A path has 1 to 1,000,000 metres, a walking limit 0 to 1,000,000, and a village up to 100 million people.
- A year-round plan shares its travel as if it hadn't closed any seasonal path.
- A plan in progress keeps the region that it started with, even if that's replaced or dropped.
- Calls that need new travel for the same region, season and closed paths take turns as they arrive, and four calculations run at once in all.
- A stop takes effect once the call's travel is ready and its required sites are counted, since even a stopped plan has their gains.
- Work that runs out of memory is tried once more, with no unused travel kept, before it's refused as `full`. Travel that had to give way is `calculated` again, and not `shared` or `extended`.
- A plan with a capacity that runs out of memory partway ends with a `full` error in place of `done`.
- A plan waits for as long as blank lines or a stop's padding pour in behind it. A line that's too long to be a stop is refused once the plan has ended.
- A client that closes its sending side still gets its whole plan. A last line that has no newline is dropped, with no reply.
- A shutdown stops each plan as a `stop` does. A call whose travel, or whose assignment of people to posts, isn't ready within about 3 seconds is closed with no `done`.
- A line that's refused as `too_large` closes the connection. So do 10 idle minutes, with no reply.
- A caller that stalls for a minute, partway through a line or with replies backed up, is cut off with no reply. So may one whose line or reply doesn't fit in the server's memory.
