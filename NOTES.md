# Notes

## Open questions
- **Is a budget money, or a number of posts?** It's taken as a number of new posts, since the spec ranks sites by people and gives no costs.
- **Do required sites count against the budget?** They do. A request that requires more sites than its budget allows is refused.
- **Are the required sites the same for every call?** Each call names its own, so that a plan with one can be compared with a plan without it.
- **Should regions survive a restart, and should callers sign in?** The spec asks for neither. Regions are kept in memory, and anyone who can connect can replace one.
- **Should a stop interrupt travel?** It doesn't, so on the largest regions a stop can take many seconds, and a shutdown can close a call with no plan. A plan could be had sooner by searching from just the existing posts and the required sites.
- **Should a short walking limit go ahead of a long one?** Calls that need new travel for the same region and season take turns as they arrive, and four calculations run at once in all. So a quick call can wait for slow ones, including those whose callers have left. Limits that are too large take a few seconds each if they come longest first.
- **Should villages that can't host count toward `too_large`?** They do, since travel is worked out from every village. So a map of over 5,000 junctions can be refused at a long limit, however few sites it has.

## Rules that must always hold
1. Each villager counts once, however many posts are nearby.
2. The gains that I'm told add up exactly to the people that the plan covers, and everyone else is in a village that's listed as left out.
3. A village that's covered year-round can walk to a post, within my limit, without a crossing that closes in the rains.
4. The sites that I require are in every plan.
5. No plan is over my budget, even if I stop it early.
6. Each site that's suggested is the one that brings in the most people at that point, and a swap always brings in more than it loses.
7. Calls share their travel calculations, but nobody else's call changes my answer, unless the server is too `full` to give one.

## Other rules
- A walk of exactly the limit is within it. Paths can be walked both ways, and posts go only in villages.
- The rains only close crossings, so a plan for the rainy season is the year-round one.
- Of sites that gain the same, the one that's listed first in the region wins.
- A site that gains nobody is never added, so a plan can be under budget. A required site stays even if it gains nobody.
- Required sites are reported in the order given. One that can't host, has a post or is named twice is refused.
- Villages that are left out are listed in the region's order, without those where nobody lives.
- Names are compared exactly, and have 1 to 100 bytes. A path has 1 to 1,000,000 metres, a walking limit 0 to 1,000,000, and a village up to 100 million people.
- A plan in progress keeps the region that it started with, even if that's replaced or dropped.
- A stop takes effect once the call's travel is ready, since even the required sites' gains depend on it.
- A stop that's padded to 256 bytes or more, or follows 64 KB of blank lines, may be ignored.
- A client that closes its sending side still gets its whole plan. A last line that has no newline is dropped, with no reply.
- A shutdown stops each plan as a `stop` does. A call whose travel isn't ready within about 3 seconds is closed with no plan.
- A line over 64 MiB is refused as `too_large`, and closes the connection. So do 10 idle minutes, with no reply. Blank lines are ignored.
- A caller that stalls for a minute, partway through a line or with replies backed up, is cut off with no reply. So may one whose line or reply doesn't fit in the server's memory.
