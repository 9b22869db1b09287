// Who goes to which post, in a call that has a capacity. A roster can be changed only by these
// methods, which never overfill a post, send anyone too far or give anyone two posts.
import ./coverage { Catchments, walks_are_shortest }
import ./groups { Group, arriving, capacity_of, is_feasible, leaving, sent_to, total }

// Each list has an item for each of the region's villages.
pub type Roster {
  pub readonly catchments: Catchments,
  pub readonly capacities: List<Int>,  // 0 where there's no post
  pub readonly rooms: List<Int>,       // how many more people the post there can take
  pub readonly groups: List<List<Group>>,
  pub readonly waiting: List<Int>,  // how many of its people have no post
  pub readonly served: Int,
}
  claim @groups.size == @catchments.region().villages.size, @waiting.size == @groups.size
  claim @capacities.size == @groups.size, @rooms.size == @groups.size
  claim every site, capacity in @capacities {
    capacity == 0 or capacity == capacity_of(@catchments, site)
  }
  // No post is over its capacity.
  claim every site, room in @rooms {
    room >= 0 and arriving(@groups, site) + room == @capacities[site]
  }
  // Each villager has one post, or is waiting.
  claim every at, village in @catchments.region().villages {
    @waiting[at] >= 0 and leaving(@groups[at]) + @waiting[at] == village.population
  }
  // Nobody is sent too far, or to a site with no post.
  claim every village, own in @groups {
    every group in own {
      group.people > 0
        and @catchments.is_shortest_walk(group.post, village, group.metres)
        and @catchments.serves(group.post, village)
        and @capacities[group.post] > 0
    }
  }
  claim every own in @groups { name_each_post_once(own) }
  claim @served == total(@groups)

pub spec fn name_each_post_once(own: [Group]) -> Bool {
  every i in 0..own.size {
    every j in 0..i { own[i].post != own[j].post }
  }
}

// Whether it's for this call, and has just these posts, which are all different.
pub spec fn Roster.is_for(self, catchments: Catchments, posts: [Size]) -> Bool {
  identical(@catchments, catchments)
    and (every site, capacity in @capacities { (capacity > 0) == posts.has(site) })
    and every i, post in posts {
      post < @capacities.size and every j in 0..i { posts[j] != post }
    }
}

pub proof fn a_roster_is_feasible(roster: Roster, posts: [Size]) {
  require roster.is_for(roster.catchments, posts)
  claim is_feasible(roster.catchments, posts, roster.groups)
}

// Whether the two differ only in this village's people, of whom `people` more go to this post.
pub spec fn Roster.has_moved(self, before: Roster, village: Int, post: Int, people: Int) -> Bool {
  identical(@catchments, before.catchments)
    and @capacities == before.capacities
    and (every site, room in @rooms {
      room == before.rooms[site] - if site == post { people } else { 0 }
    })
    and every other in 0..@groups.size {
      other == village
        or (@groups[other] == before.groups[other] and @waiting[other] == before.waiting[other])
    }
}

// Starts with no posts, not even the existing ones.
pub fn Roster.new(take catchments: Catchments) -> Roster {
  claim identical(result.catchments, catchments)
  claim every capacity in result.capacities { capacity == 0 }

  waiting = catchments.region().villages.map(village => Int(village.population))
  Roster {
    catchments,
    capacities: List.filled(waiting.size, 0),
    rooms: List.filled(waiting.size, 0),
    groups: List.filled(waiting.size, List<Group>()),
    waiting,
    served: 0,
  }
}

pub fn Roster.has_post(self, site: Size) -> Bool { @capacities[site] > 0 }

// How many of the village's people go to this post.
pub fn Roster.people_sent(self, village: Size, post: Size) -> Int {
  if @groups[village].first_where(group => group.post == post) is some(group) {
    group.people
  } else {
    0
  }
}

// Whether any of the village's people go to this post.
pub fn Roster.sends(self, village: Size, post: Size) -> Bool {
  claim result == goes_to(@groups[village], post)

  @groups[village].any(group => group.post == post)
}

// Opens a post that serves nobody yet.
pub fn Roster.open(edit self, site: Size) {
  require not @has_post(site)
  claim identical(@catchments, old @catchments), @groups == old @groups, @waiting == old @waiting
  claim site < @capacities.size, @capacities[site] > 0
  claim @capacities == (old @capacities).with_item_at(site, @capacities[site])
  claim @rooms == (old @rooms).with_item_at(site, @capacities[site])

  @capacities[site] = @catchments.capacity_at(site)
  @rooms[site] = @capacities[site]
}

// Closes a post, and leaves its people waiting.
pub fn Roster.close(edit self, site: Size) {
  claim identical(@catchments, old @catchments), site < @capacities.size
  claim @capacities == (old @capacities).with_item_at(site, 0)
  claim @rooms == (old @rooms).with_item_at(site, 0)
  claim @keeps_those_elsewhere(old self, site)

  for at in 0..@catchments.of(site).size {
    invariant identical(@catchments, old @catchments), @capacities == old @capacities
    invariant every other, room in @rooms { other == site or room == (old @rooms)[other] }
    invariant @keeps_those_elsewhere(old self, site)
    invariant every walk in @catchments.of(site)[..at] { not goes_to(@groups[walk.village], site) }

    village = @catchments.of(site)[at].village
    people = @people_sent(village, site)
    if people > 0 { @release(village, site, people) }
  }

  prove every own in @groups { not goes_to(own, site) }
  prove every own in @groups { sent_to(own, site) == 0 }

  @capacities[site] = 0
  @rooms[site] = 0
}

pub spec fn goes_to(own: [Group], post: Int) -> Bool {
  any group in own { group.post == post }
}

// Whether nothing has changed for the villages that sent nobody to this post.
pub spec fn Roster.keeps_those_elsewhere(self, before: Roster, post: Int) -> Bool {
  @groups.size == before.groups.size and every village, own in before.groups {
    goes_to(own, post) or (@groups[village] == own and @waiting[village] == before.waiting[village])
  }
}

// Gives the post some people who were waiting, from the village at position `at` in its catchment.
pub fn Roster.admit(edit self, post: Size, at: Size, people: Int) {
  claim @has_moved(old self, @catchments.of(post)[at].village, post, people), people > 0

  walk = @catchments.of(post)[at]
  proof walks_are_shortest(@catchments, post, at)
  if not (0 < people <= min(@rooms[post], @waiting[walk.village])) {
    panic("the post has no room, or the people aren't waiting")
  }

  edit groups = @groups[walk.village]
  if groups.find_where(group => group.post == post) is some(found) {
    groups[found].people += u32(people)
  } else {
    groups.push(Group { post: u32(post), people: u32(people), metres: walk.metres })
  }

  @rooms[post] -= people
  @waiting[walk.village] -= people
  @served += people
}

// Takes some of the village's people from the post, and leaves them waiting.
pub fn Roster.release(edit self, village: Size, post: Size, people: Int) {
  require people > 0
  claim @has_moved(old self, village, post, -people)
  claim if people == (old self).people_sent(village, post) { not goes_to(@groups[village], post) }

  edit groups = @groups[village]
  found = groups.find_where(group => group.post == post) else panic("nobody goes to that post")
  if people > groups[found].people { panic("fewer people go to that post") }
  groups[found].people -= u32(people)
  if groups[found].people == 0 { groups.swap_remove(found) }

  @rooms[post] += people
  @waiting[village] += people
  @served -= people
}
