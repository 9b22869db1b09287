// Who goes to which post, in a call that has a capacity. A roster can be changed only by these
// methods, which never overfill a post, send anyone too far or give anyone two posts.
import ./coverage { Catchments }

// Some of a village's people, who go to the post at a site.
pub data Share { post: u32, people: u32, metres: u32 }

// Each list has an item for each of the region's villages.
pub type Roster {
  pub readonly catchments: Catchments,
  pub readonly capacities: List<Int>,  // 0 where there's no post
  pub readonly rooms: List<Int>,       // how many more people the post there can take
  pub readonly shares: List<List<Share>>,
  pub readonly waiting: List<Int>,  // how many of its people have no post
  pub readonly served: Int,
}

// Starts with no posts, not even the existing ones.
pub fn Roster.new(take catchments: Catchments) -> Roster {
  waiting = catchments.region().villages.map(village => Int(village.population))
  Roster {
    catchments,
    capacities: List.filled(waiting.size, 0),
    rooms: List.filled(waiting.size, 0),
    shares: List.filled(waiting.size, List<Share>()),
    waiting,
    served: 0,
  }
}

pub fn Roster.has_post(self, site: Size) -> Bool { @capacities[site] > 0 }

// How many of the village's people go to this post.
pub fn Roster.share_of(self, village: Size, post: Size) -> Int {
  if @shares[village].first_where(share => share.post == post) is some(share) {
    share.people
  } else {
    0
  }
}

// Opens a post that serves nobody yet.
pub fn Roster.open(edit self, site: Size) {
  require not @has_post(site)

  @capacities[site] = @catchments.capacity_at(site)
  @rooms[site] = @capacities[site]
}

// Closes a post, and leaves its people waiting.
pub fn Roster.close(edit self, site: Size) {
  for at in 0..@catchments.of(site).size {
    village = @catchments.of(site)[at].village
    people = @share_of(village, site)
    if people > 0 { @release(village, site, people) }
  }

  @capacities[site] = 0
  @rooms[site] = 0
}

// Gives the post some people who were waiting, from the village at position `at` in its catchment.
pub fn Roster.admit(edit self, post: Size, at: Size, people: Int) {
  walk = @catchments.of(post)[at]
  if not (0 < people <= min(@rooms[post], @waiting[walk.village])) {
    panic("the post has no room, or the people aren't waiting")
  }

  edit shares = @shares[walk.village]
  if shares.find_where(share => share.post == post) is some(found) {
    shares[found].people += u32(people)
  } else {
    shares.push(Share { post: u32(post), people: u32(people), metres: walk.metres })
  }

  @rooms[post] -= people
  @waiting[walk.village] -= people
  @served += people
}

// Takes some of the village's people from the post, and leaves them waiting.
pub fn Roster.release(edit self, village: Size, post: Size, people: Int) {
  require 0 < people <= @share_of(village, post)

  edit shares = @shares[village]
  found = shares.find_where(share => share.post == post) else panic("nobody goes to that post")
  shares[found].people -= u32(people)
  if shares[found].people == 0 { shares.swap_remove(found) }

  @rooms[post] += people
  @waiting[village] += people
  @served -= people
}
