// Who goes to which post, in a call that has a capacity. A roster can be changed only by these
// methods, which never overfill a post, send anyone too far or give anyone two posts.
import ./coverage { Catchments, walks_are_shortest }
import ./shares { Share, arriving, capacity_of, is_sharing, leaving, sent_to, total }

// Each list has an item for each of the region's villages.
pub type Roster {
  pub readonly catchments: Catchments,
  pub readonly capacities: List<Int>,  // 0 where there's no post
  pub readonly rooms: List<Int>,       // how many more people the post there can take
  pub readonly shares: List<List<Share>>,
  pub readonly waiting: List<Int>,  // how many of its people have no post
  pub readonly served: Int,
}
  claim @shares.size == @catchments.region().villages.size, @waiting.size == @shares.size
  claim @capacities.size == @shares.size, @rooms.size == @shares.size
  claim every site, capacity in @capacities {
    capacity == 0 or capacity == capacity_of(@catchments, site)
  }
  // No post is over its capacity.
  claim every site, room in @rooms {
    room >= 0 and arriving(@shares, site) + room == @capacities[site]
  }
  // Each villager has one post, or is waiting.
  claim every at, village in @catchments.region().villages {
    @waiting[at] >= 0 and leaving(@shares[at]) + @waiting[at] == village.population
  }
  // Nobody is sent too far, or to a site with no post.
  claim every village, own in @shares {
    every share in own {
      share.people > 0
        and @catchments.is_shortest_walk(share.post, village, share.metres)
        and @catchments.serves(share.post, village)
        and @capacities[share.post] > 0
    }
  }
  claim every own in @shares { name_each_post_once(own) }
  claim @served == total(@shares)

pub spec fn name_each_post_once(own: [Share]) -> Bool {
  every i in 0..own.size {
    every j in 0..i { own[i].post != own[j].post }
  }
}

// Whether it's for this call, and has just these posts, which are all different.
pub spec fn Roster.is_for(self, catchments: Catchments, posts: [Size]) -> Bool {
  identical(@catchments, catchments)
    and (every site, capacity in @capacities { (capacity > 0) == posts.has(site) })
    and every i, post in posts {
      post < @capacities.size and every j in 0..i { posts[j] != post }
    }
}

pub proof fn a_roster_is_a_sharing(roster: Roster, posts: [Size]) {
  require roster.is_for(roster.catchments, posts)
  claim is_sharing(roster.catchments, posts, roster.shares)
}

// Whether the two differ only in this village's people, of whom `people` more go to this post.
pub spec fn Roster.has_moved(self, before: Roster, village: Int, post: Int, people: Int) -> Bool {
  identical(@catchments, before.catchments)
    and @capacities == before.capacities
    and (every site, room in @rooms {
      room == before.rooms[site] - if site == post { people } else { 0 }
    })
    and every other in 0..@shares.size {
      other == village
        or (@shares[other] == before.shares[other] and @waiting[other] == before.waiting[other])
    }
}

// Starts with no posts, not even the existing ones.
pub fn Roster.new(take catchments: Catchments) -> Roster {
  claim identical(result.catchments, catchments)
  claim every capacity in result.capacities { capacity == 0 }

  waiting = catchments.region().villages.map(village => Int(village.population))
  Roster {
    catchments,
    capacities: List.filled(waiting.size, 0),
    rooms: List.filled(waiting.size, 0),
    shares: List.filled(waiting.size, List<Share>()),
    waiting,
    served: 0,
  }
}

pub fn Roster.has_post(self, site: Size) -> Bool { @capacities[site] > 0 }

// How many of the village's people go to this post.
pub fn Roster.share_of(self, village: Size, post: Size) -> Int {
  if @shares[village].first_where(share => share.post == post) is some(share) {
    share.people
  } else {
    0
  }
}

// Whether any of the village's people go to this post.
pub fn Roster.sends(self, village: Size, post: Size) -> Bool {
  claim result == goes_to(@shares[village], post)

  @shares[village].any(share => share.post == post)
}

// Opens a post that serves nobody yet.
pub fn Roster.open(edit self, site: Size) {
  require not @has_post(site)
  claim identical(@catchments, old @catchments), @shares == old @shares, @waiting == old @waiting
  claim site < @capacities.size, @capacities[site] > 0
  claim @capacities == (old @capacities).with_item_at(site, @capacities[site])
  claim @rooms == (old @rooms).with_item_at(site, @capacities[site])

  @capacities[site] = @catchments.capacity_at(site)
  @rooms[site] = @capacities[site]
}

// Closes a post, and leaves its people waiting.
pub fn Roster.close(edit self, site: Size) {
  claim identical(@catchments, old @catchments), site < @capacities.size
  claim @capacities == (old @capacities).with_item_at(site, 0)
  claim @rooms == (old @rooms).with_item_at(site, 0)
  claim @keeps_those_elsewhere(old self, site)

  for at in 0..@catchments.of(site).size {
    invariant identical(@catchments, old @catchments), @capacities == old @capacities
    invariant every other, room in @rooms { other == site or room == (old @rooms)[other] }
    invariant @keeps_those_elsewhere(old self, site)
    invariant every walk in @catchments.of(site)[..at] { not goes_to(@shares[walk.village], site) }

    village = @catchments.of(site)[at].village
    people = @share_of(village, site)
    if people > 0 { @release(village, site, people) }
  }

  prove every own in @shares { not goes_to(own, site) }
  prove every own in @shares { sent_to(own, site) == 0 }

  @capacities[site] = 0
  @rooms[site] = 0
}

pub spec fn goes_to(own: [Share], post: Int) -> Bool {
  any share in own { share.post == post }
}

// Whether nothing has changed for the villages that sent nobody to this post.
pub spec fn Roster.keeps_those_elsewhere(self, before: Roster, post: Int) -> Bool {
  @shares.size == before.shares.size and every village, own in before.shares {
    goes_to(own, post) or (@shares[village] == own and @waiting[village] == before.waiting[village])
  }
}

// Gives the post some people who were waiting, from the village at position `at` in its catchment.
pub fn Roster.admit(edit self, post: Size, at: Size, people: Int) {
  claim @has_moved(old self, @catchments.of(post)[at].village, post, people), people > 0

  walk = @catchments.of(post)[at]
  proof walks_are_shortest(@catchments, post, at)
  if not (0 < people <= min(@rooms[post], @waiting[walk.village])) {
    panic("the post has no room, or the people aren't waiting")
  }

  edit shares = @shares[walk.village]
  if shares.find_where(share => share.post == post) is some(found) {
    shares[found].people += u32(people)
  } else {
    shares.push(Share { post: u32(post), people: u32(people), metres: walk.metres })
  }

  @rooms[post] -= people
  @waiting[walk.village] -= people
  @served += people
}

// Takes some of the village's people from the post, and leaves them waiting.
pub fn Roster.release(edit self, village: Size, post: Size, people: Int) {
  require people > 0
  claim @has_moved(old self, village, post, -people)
  claim if people == (old self).share_of(village, post) { not goes_to(@shares[village], post) }

  edit shares = @shares[village]
  found = shares.find_where(share => share.post == post) else panic("nobody goes to that post")
  if people > shares[found].people { panic("fewer people go to that post") }
  shares[found].people -= u32(people)
  if shares[found].people == 0 { shares.swap_remove(found) }

  @rooms[post] += people
  @waiting[village] += people
  @served -= people
}
