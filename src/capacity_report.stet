// What `done` says of a plan with a capacity: who goes to which post, and why the rest have none.
part of protocol

// Whether this tells of these groups, which keep the rules and serve as many as it says.
spec fn Done.tells_groups(
  self,
  catchments: Catchments,
  sites: [Size],
  groups: [List<Group>],
) -> Bool {
  is_feasible(catchments, catchments.region().posts + sites, groups)
    and total(groups) == @covered
    and @posts is some(posts)
    and posts.sum(post => post.people) == @covered
    and tell_posts(posts, catchments, sites, groups)
    and tell_waiting(@left_out, catchments, sites, groups, groups.size)
}

// The existing posts come in the region's order, and then the new ones.
spec fn tell_posts(
  posts: [Post],
  catchments: Catchments,
  sites: [Size],
  groups: [List<Group>],
) -> Bool {
  in_order = catchments.region().posts.sorted() + sites
  posts.size == in_order.size and every i, site in in_order {
    is_named(catchments.region().villages, site, posts[i].site)
      and posts[i].people == arriving(groups, site)
      and posts[i].people == posts[i].villages.sum(village => village.people)
      and tell_served(posts[i].villages, catchments, groups, site, groups.size)
  }
}

spec fn going(groups: [List<Group>], village: Int, site: Int) -> Int {
  if 0 <= village < groups.size { sent_to(groups[village], site) } else { 0 }
}

// Whether these are just those of the first `count` villages that send people to the site, in
// order.
spec fn tell_served(
  served: [Served],
  catchments: Catchments,
  groups: [List<Group>],
  site: Int,
  count: Int,
) -> Bool {
  senders = range_list(0, count).filter(at => going(groups, at, site) > 0)
  served.size == senders.size and every i, at in senders {
    is_named(catchments.region().villages, at, served[i].name)
      and served[i].people == going(groups, at, site)
      and catchments.is_shortest_walk(site, at, served[i].metres)
  }
}

spec fn without_a_post(catchments: Catchments, groups: [List<Group>], village: Int) -> Int {
  if 0 <= village < groups.size {
    population_at(catchments, village) - leaving(groups[village])
  } else {
    0
  }
}

// Whether these are just those of the first `count` villages where somebody has no post, in order.
spec fn tell_waiting(
  left_out: [LeftOut],
  catchments: Catchments,
  sites: [Size],
  groups: [List<Group>],
  count: Int,
) -> Bool {
  waiting = range_list(0, count).filter(at => without_a_post(catchments, groups, at) > 0)
  left_out.size == waiting.size and every i, at in waiting {
    is_named(catchments.region().villages, at, left_out[i].name)
      and left_out[i].population == without_a_post(catchments, groups, at)
      and left_out[i].reason is some(reason)
      and (reason is :posts_full) == is_served(catchments, sites, at)
  }
}

fn report_waiting(roster: Roster, coverage: Coverage) -> List<LeftOut> {
  spec catchments = coverage.catchments
  proved require identical(roster.catchments, catchments)
  claim tell_waiting(result, catchments, coverage.sites, roster.groups, roster.groups.size)
  claim roster.served + result.sum(village => village.population)
    == catchments.region().villages.sum(village => village.population)

  villages = roster.catchments.region().villages
  var left_out = List<LeftOut>()
  for at, village in villages {
    invariant tell_waiting(left_out, catchments, coverage.sites, roster.groups, at)
    invariant total(roster.groups[..at]) + left_out.sum(each => each.population)
      == villages[..at].sum(each => each.population)

    prove (coverage.nearby[at] == 0) == not is_served(catchments, coverage.sites, at)
    prove range_list(0, at + 1) == range_list(0, at) + [at]
    if roster.waiting[at] == 0 { continue }
    reason: Reason = if coverage.nearby[at] == 0 { :too_far } else { :posts_full }
    left_out.push(LeftOut { name: village.name, population: roster.waiting[at], reason })
  }

  left_out
}

fn report_posts(roster: Roster, sites: [Size]) -> List<Post> {
  proved require roster.is_for(roster.catchments, roster.catchments.region().posts + sites)
  claim tell_posts(result, roster.catchments, sites, roster.groups)
  claim result.sum(post => post.people) == roster.served

  region = roster.catchments.region()
  served = list_served(roster)
  in_order = region.posts.sorted() + sites
  posts = in_order.map(site => Post {
    site: region.name_of(site),
    people: roster.capacities[site] - roster.rooms[site],
    villages: served[site],
  })

  proof posts_take_everyone(roster, region.posts + sites)
  proof permutation_sum(region.posts, region.posts.sorted(), site => arriving(roster.groups, site))
  prove posts.map(post => post.people) == in_order.map(site => arriving(roster.groups, site))
  posts
}

// Returns the villages that send people to each site.
fn list_served(roster: Roster) -> List<List<Served>> {
  claim result.size == roster.groups.size
  claim every site, listed in result {
    tell_served(listed, roster.catchments, roster.groups, site, roster.groups.size)
      and listed.sum(village => village.people) == arriving(roster.groups, site)
  }

  var served = List.filled(roster.groups.size, List<Served>())
  for at, village in roster.catchments.region().villages {
    invariant served.size == roster.groups.size
    invariant every site, listed in served {
      tell_served(listed, roster.catchments, roster.groups, site, at)
    }

    invariant every site, listed in served {
      listed.sum(each => each.people) == arriving(roster.groups[..at], site)
    }

    spec before = served
    add_served(edit served, village.name, roster.groups[at])
    prove every site, listed in served {
      tell_served(listed, roster.catchments, roster.groups, site, at + 1)
        and listed.sum(each => each.people) == arriving(roster.groups[..at + 1], site)
    } by {
      one_more_village(roster, at, site, before[site], listed)
    }
  }

  served
}

fn add_served(edit served: [List<Served>], name: Str, own: [Group]) {
  proved require name_each_post_once(own)
  claim every site, listed in served { adds_group((old served)[site], listed, name, own, site) }

  for group in own {
    served[group.post].push(Served { name, people: group.people, metres: group.metres })
  }
}

// Whether `after` is `before`, and then this village's group for the site, if it has one.
spec fn adds_group(before: [Served], after: [Served], name: Str, own: [Group], site: Int) -> Bool {
  if not goes_to(own, site) { return after == before }
  after.size == before.size + 1 and before.is_prefix_of(after) and any group in own {
    last = after[before.size]
    group.post == site
      and last.name == name
      and last.people == group.people
      and last.metres == group.metres
  }
}
