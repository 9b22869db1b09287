// Counts the people who have a post, as new posts open and close.
import ./assignment { Assignment }
import ./groups { capacity_of }
import ./region { Capacity, Region, Village, max_metres }
import ./travel {
  Metres, Travel, Walk, are_nearest_first, are_real, can_walk, has_no_repeats, walks_go_both_ways,
}

// The villages that a post at each site would serve. It's one call's view of the shared travel.
pub type Catchments {
  pub readonly travel: Frozen<Travel>,
  pub readonly limit: Metres,
  pub readonly capacity: Capacity?,  // none if posts can serve any number
  sizes: List<Size>,                 // how many of each site's walks are within the limit
}
  claim @limit <= @travel.limit
  claim @sizes.size == @travel.walks.size
  claim every site, size in @sizes { starts_within(@travel.walks[site], size, @limit) }

// Whether the walks that are within the limit are just the first `size`.
spec fn starts_within(walks: [Walk], size: Int, limit: Int) -> Bool {
  0 <= size <= walks.size and every at, walk in walks { (walk.metres <= limit) == (at < size) }
}

pub fn Catchments.new(
  travel: Frozen<Travel>,
  limit: Metres,
  capacity: Capacity? = none,
) -> Catchments {
  require limit <= travel.limit
  claim identical(result.travel, travel), result.limit == limit, result.capacity == capacity

  sizes = travel.walks.map(walks => count_within(walks, limit))
  Catchments { travel, limit, capacity, sizes }
}

fn count_within(walks: [Walk], limit: Metres) -> Size {
  proved require are_nearest_first(walks, max_metres)
  claim starts_within(walks, result, limit)

  walks.find_where(walk => walk.metres > limit) else walks.size
}

pub fn Catchments.region(self) -> read Region { @travel.region.value }

pub fn Catchments.of(self, site: Size) -> [Walk] {
  claim are_real(@region(), @travel.season, site, result)
  claim every walk in result { walk.metres <= @limit }
  claim every village: Int { leads_to(result, village) == @serves(site, village) }

  @travel.walks[site][..@sizes[site]]
}

// The most people that a post at this site can serve. Only a call with a capacity may ask.
pub fn Catchments.capacity_at(self, site: Size) -> Capacity {
  claim result == capacity_of(self, site)

  usual = @capacity else panic("the call has no capacity")
  @region().villages[site].capacity else usual
}

// Whether there's a way from the site to the village, in this season and within this call's limit.
// It goes by the region's paths, and not by the walks that were found.
pub spec fn Catchments.serves(self, site: Int, village: Int) -> Bool {
  0 <= site < @region().villages.size
    and 0 <= village < @region().villages.size
    and any metres in 0..@limit + 1 {
      can_walk(@region().paths, @travel.season, site, village, metres)
    }
}

// Whether there's a way of this length in the call's season, and no shorter one.
pub spec fn Catchments.is_shortest_walk(self, site: Int, village: Int, metres: Int) -> Bool {
  can_walk(@region().paths, @travel.season, site, village, metres) and every fewer in 0..metres {
    not can_walk(@region().paths, @travel.season, site, village, fewer)
  }
}

pub proof fn walks_are_shortest(catchments: Catchments, site: Size, at: Size) {
  require site < catchments.region().villages.size, at < catchments.of(site).size
  claim catchments.is_shortest_walk(
    site,
    catchments.of(site)[at].village,
    catchments.of(site)[at].metres,
  )
}

pub proof fn serving_is_mutual(catchments: Catchments, a: Int, b: Int) {
  claim catchments.serves(a, b) == catchments.serves(b, a)

  paths = catchments.region().paths
  season = catchments.travel.season
  prove every metres in 0..catchments.limit + 1 {
    can_walk(paths, season, a, b, metres) == can_walk(paths, season, b, a, metres)
  } by {
    walks_go_both_ways(paths, season, a, b, metres)
  }
}

pub spec fn leads_to(walks: [Walk], village: Int) -> Bool {
  any walk in walks { walk.village == village }
}

// The existing posts are always open, and `sites` are the new ones.
pub type Coverage {
  pub readonly catchments: Catchments,
  pub readonly sites: List<Size>,
  pub readonly nearby: List<Int>,        // how many posts serve each village
  pub readonly in_reach: Int,            // how many people have at least one
  pub readonly assignment: Assignment?,  // who goes to which, if the call has a capacity
  pub readonly people: Int,              // how many people are covered
}
  claim @nearby.size == @catchments.region().villages.size
  claim every village, count in @nearby {
    count
      == posts_serving(@catchments, @catchments.region().posts, village)
        + posts_serving(@catchments, @sites, village)
  }
  claim @in_reach == people_with_a_post(@catchments.region().villages, @nearby)
  claim if @assignment is some(assignment) {
    @catchments.capacity is not none
      and identical(assignment.roster.catchments, @catchments)
      and assignment.posts == @catchments.region().posts + @sites
      and @people == assignment.roster.served
  } else {
    @catchments.capacity is none and @people == @in_reach
  }

pub spec fn posts_serving(catchments: Catchments, posts: [Size], village: Int) -> Int {
  posts.count(post => catchments.serves(post, village))
}

// Each villager counts once, however many posts are nearby.
pub spec fn people_with_a_post(villages: [Village], nearby: [Int]) -> Int {
  range_list(0, villages.size).sum(at => people_served_at(villages, nearby, at))
}

pub spec fn people_served_at(villages: [Village], nearby: [Int], at: Int) -> Int {
  if 0 <= at < min(villages.size, nearby.size) and nearby[at] > 0 {
    villages[at].population
  } else {
    0
  }
}

pub fn Coverage.new(take catchments: Catchments) -> Coverage {
  claim identical(result.catchments, catchments), result.sites.is_empty()

  region = catchments.region()
  var nearby = List.filled(region.villages.size, 0), in_reach = 0
  for at, post in region.posts {
    invariant every village, count in nearby {
      count == posts_serving(catchments, region.posts[..at], village)
    }

    in_reach += recount(edit nearby, region.villages, catchments.of(post), 1)
  }

  assignment = if catchments.capacity is none { none } else { Assignment(catchments) }
  people = count_covered(in_reach, assignment)
  Coverage { catchments, sites: [], nearby, in_reach, assignment, people }
}

fn count_covered(in_reach: Int, assignment: Assignment?) -> Int {
  assignment?.roster.served else in_reach
}

pub fn Coverage.open(edit self, site: Size) {
  claim identical(@catchments, old @catchments), @sites == old @sites + [site]

  @in_reach += recount(edit @nearby, @catchments.region().villages, @catchments.of(site), 1)
  @sites.push(site)
  if edit @assignment is some(assignment) { assignment.open(site) }
  @people = count_covered(@in_reach, @assignment)
}

// Closes the post at `sites[at]`.
pub fn Coverage.close(edit self, at: Size) {
  claim identical(@catchments, old @catchments), @sites == (old @sites).without(at)

  spec existing = @catchments.region().posts
  prove if at < @sites.size {
    (existing + @sites)[existing.size + at] == @sites[at]
      and (existing + @sites).without(existing.size + at) == existing + @sites.without(at)
  }

  site = @sites.remove(at)
  @in_reach += recount(edit @nearby, @catchments.region().villages, @catchments.of(site), -1)
  if edit @assignment is some(assignment) { assignment.close(site) }
  @people = count_covered(@in_reach, @assignment)
}

// Adds `change` to the count of each village that the walks lead to, and returns the change in the
// number of people who have a post.
fn recount(edit nearby: [Int], villages: [Village], walks: [Walk], change: Int) -> Int {
  require nearby.size == villages.size
  proved require has_no_repeats(walks)
  claim every village, count in nearby {
    count == (old nearby)[village] + if leads_to(walks, village) { change } else { 0 }
  }

  claim result == people_with_a_post(villages, nearby) - people_with_a_post(villages, old nearby)

  var people = 0
  for walk in walks {
    spec before = nearby
    population = villages[walk.village].population
    if nearby[walk.village] > 0 { people -= population }
    nearby[walk.village] += change
    if nearby[walk.village] > 0 { people += population }

    // Only this village's term of the sum has changed.
    proof sum_differs_at(
      range_list(0, villages.size),
      walk.village,
      village => people_served_at(villages, before, village),
      village => people_served_at(villages, nearby, village),
    )
  }

  people
}
