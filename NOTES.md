# Notes

## Open questions
- **Is a budget money, or a number of posts?** It's taken as a number of new posts, since the spec ranks sites by people and gives no costs.
- **Do required sites count against the budget?** They do. A request that requires more sites than its budget allows is refused.
- **Are the required sites the same for every call?** Each call names its own, so that a plan with one can be compared with a plan without it.
- **Should regions survive a restart, and should callers sign in?** The spec asks for neither. Regions are kept in memory, and anyone who can connect can replace one.

## Rules that must always hold
1. Each villager counts once, however many posts are nearby.
2. The gains that I'm told add up exactly to the people that the plan covers, and everyone else is in a village that's listed as left out.
3. A village that's covered year-round can walk to a post, within my limit, without a crossing that closes in the rains.
4. The sites that I require are in every plan.
5. No plan is over my budget, even if I stop it early.
6. Each site that's suggested is the one that brings in the most people at that point, and a swap always brings in more than it loses.
7. Calls share their travel calculations, but nobody else's call changes my answer.
