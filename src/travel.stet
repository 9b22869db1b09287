// Works out who can walk where. A `Travel` is the part of planning that calls share: it answers
// for any limit up to its own, and a longer limit carries on from where it left off.
part proofs/travel

import ./refusal { Refusal }
import ./region { Footpath, Region, max_metres }

// Enough for any walking limit in a region of 5,000 villages.
pub const max_walks = 25_000_000

// Crossings only ever close in the rains, so what can be walked then can be walked all year.
pub type Season = dry | year_round

pub type Metres = Int where 0 <= it <= max_metres

// A way to a village, from a start that its list implies.
pub data Walk { village: u32, metres: u32 }

// Whether there's a way of exactly this length that takes only paths that are open in the season.
pub spec fn can_walk(paths: [Footpath], season: Season, from: Int, to: Int, metres: Int) -> Bool {
  decreases max(metres, 0)

  if metres <= 0 { return metres == 0 and from == to }
  any path in paths {
    (season is :dry or not path.is_seasonal)
      and ((path.to == to and can_walk(paths, season, from, path.from, metres - path.metres))
        or (path.from == to and can_walk(paths, season, from, path.to, metres - path.metres)))
  }
}

pub proof fn walks_go_both_ways(
  paths: [Footpath],
  season: Season,
  from: Int,
  to: Int,
  metres: Int,
) {
  decreases max(metres, 0)
  claim if can_walk(paths, season, from, to, metres) { can_walk(paths, season, to, from, metres) }

  if metres > 0 {
    prove every path in paths {
      rest = metres - path.metres
      if (season is :dry or not path.is_seasonal)
          and ((path.to == to and can_walk(paths, season, from, path.from, rest))
            or (path.from == to and can_walk(paths, season, from, path.to, rest))) {
        can_walk(paths, season, to, from, metres)
      }
    } by {
      near = if path.to == to and can_walk(paths, season, from, path.from, metres - path.metres) {
        path.from
      } else {
        path.to
      }

      walks_go_both_ways(paths, season, from, near, metres - path.metres)
      walks_join(paths, season, to, near, from, path.metres, metres - path.metres)
    }
  }
}

pub spec fn is_real(region: Region, season: Season, from: Int, walk: Walk) -> Bool {
  walk.village < region.villages.size
    and can_walk(region.paths, season, from, walk.village, walk.metres)
}

pub spec fn has_no_repeats(walks: [Walk]) -> Bool {
  every i in 0..walks.size {
    every j in 0..i { walks[i].village != walks[j].village }
  }
}

pub spec fn are_real(region: Region, season: Season, from: Int, walks: [Walk]) -> Bool {
  has_no_repeats(walks) and every walk in walks { is_real(region, season, from, walk) }
}

// Whether one of the walks gets to the village in this many metres or fewer.
pub spec fn gets_to(walks: [Walk], village: Int, metres: Int) -> Bool {
  any walk in walks { walk.village == village and walk.metres <= metres }
}

// Whether every way that's within the limit is matched or beaten by one of the walks.
pub spec fn miss_nothing(
  region: Region,
  season: Season,
  from: Int,
  limit: Int,
  walks: [Walk],
) -> Bool {
  every to in 0..region.villages.size {
    every metres in 0..limit + 1 {
      if can_walk(region.paths, season, from, to, metres) { gets_to(walks, to, metres) }
    }
  }
}

pub spec fn are_nearest_first(walks: [Walk], limit: Int) -> Bool {
  every i in 0..walks.size {
    walks[i].metres <= limit and every j in 0..i { walks[j].metres <= walks[i].metres }
  }
}

// `walks[v]` has the shortest walk from v to each village within `limit`, nearest first.
pub type Travel {
  pub readonly region: Frozen<Region>,
  pub readonly season: Season,
  pub readonly limit: Metres,
  pub readonly walks: List<List<Walk>>,
}
  claim @walks.size == @region.villages.size
  claim every from, walks in @walks { are_real(@region.value, @season, from, walks) }
  claim every from, walks in @walks { miss_nothing(@region.value, @season, from, @limit, walks) }
  claim every walks in @walks { are_nearest_first(walks, @limit) }

// Starts with a limit of 0, at which each village reaches only itself.
pub fn Travel.new(region: Frozen<Region>, season: Season) -> Travel {
  claim identical(result.region, region), result.season == season, result.limit == 0

  var walks = List<List<Walk>>()
  for village in 0..region.villages.size { walks.push([Walk { village: u32(village), metres: 0 }]) }
  Travel { region, season, limit: 0, walks }
}

// Returns the same travel for a longer limit. No walk that's already known is searched for again.
pub fn Travel.extended(self, limit: Metres, quota: Int = max_walks) -> Travel fails Refusal {
  require limit >= @limit
  claim if succeeds {
    identical(result.region, @region) and result.season == @season
  }

  claim if succeeds { result.limit == limit }

  links = open_links(@region.value, @season)
  var scratch = Scratch(@walks.size), walks = List<List<Walk>>(), count = 0
  for from, known in @walks {
    invariant walks.size == from

    found = search(
      links,
      from,
      known,
      limit,
      edit scratch,
      proof_only(Ground { region: @region.value, season: @season, known_limit: @limit }),
    )
    count += found.size
    if count > quota { fail too_many_walks(limit, quota) }
    walks.push(found)
  }

  Travel { region: @region, season: @season, limit, walks }
}

pub fn too_many_walks(limit: Metres, quota: Int) -> Refusal {
  message = "more than {quota} pairs of villages are within {limit} metres of each other"
  Refusal { code: :too_large, message }
}

// One direction of a path that's open.
data Link { to: u32, metres: u32 }

// What a search's links were made from, and the limit of the walks that it starts with.
data Ground { region: Region, season: Season, known_limit: Metres }

spec fn is_open_link(region: Region, season: Season, from: Int, link: Link) -> Bool {
  link.to < region.villages.size and any path in region.paths {
    (season is :dry or not path.is_seasonal)
      and path.metres == link.metres
      and ((path.from == from and path.to == link.to) or (path.to == from and path.from == link.to))
  }
}

spec fn are_open_links(region: Region, season: Season, links: [List<Link>]) -> Bool {
  every from, onward in links {
    every link in onward { is_open_link(region, season, from, link) }
  }
}

// Whether each of these paths that's open has its link in both directions.
spec fn are_all_linked(paths: [Footpath], season: Season, links: [List<Link>]) -> Bool {
  every path in paths {
    if season is :dry or not path.is_seasonal {
      has_link(links, path.from, path.to, path.metres)
        and has_link(links, path.to, path.from, path.metres)
    }
  }
}

spec fn has_link(links: [List<Link>], from: Int, to: Int, metres: Int) -> Bool {
  0 <= from < links.size and any link in links[from] { link.to == to and link.metres == metres }
}

// Returns the links that lead out of each village.
fn open_links(region: Region, season: Season) -> List<List<Link>> {
  claim result.size == region.villages.size
  claim are_open_links(region, season, result)
  claim are_all_linked(region.paths, season, result)

  var links = List.filled(region.villages.size, List<Link>())
  for path in region.paths {
    if path.is_seasonal and season is :year_round { continue }
    links[path.from].push(Link { to: u32(path.to), metres: u32(path.metres) })
    links[path.to].push(Link { to: u32(path.from), metres: u32(path.metres) })
  }

  links
}

const unreached = u32.max_value()

// Space for searches to work in, so that each costs only as much as it visits.
type Scratch {
  shortest: List<u32>,    // the shortest walk so far to each village, `unreached` between searches
  settled_by: List<Int>,  // the start of the latest search that settled each village
}

fn Scratch.new(villages: Size) -> Scratch {
  Scratch { shortest: List.filled(villages, unreached), settled_by: List.filled(villages, -1) }
}

// Whether earlier searches have left nothing that could mislead the one that starts at `from`.
spec fn Scratch.is_clean_for(self, from: Int, villages: Int) -> Bool {
  @shortest.size == villages
    and @settled_by.size == villages
    and (every metres in @shortest { metres == unreached })
    and every start in @settled_by { start < from }
}

fn is_nearer(a: Walk, b: Walk) -> Bool { a.metres < b.metres }

// Dijkstra's algorithm. It isn't graph.Search, which can't resume from the walks that are `known`.
fn search(
  links: [List<Link>],
  from: Size,
  known: [Walk],
  limit: Metres,
  edit scratch: Scratch,
  ground: ProofOnly<Ground>,
) -> List<Walk> {
  proved require from < links.size, links.size == ground.region.villages.size
  proved require ground.known_limit <= limit
  proved require are_open_links(ground.region, ground.season, links)
  proved require are_all_linked(ground.region.paths, ground.season, links)
  proved require are_real(ground.region, ground.season, from, known)
  proved require miss_nothing(ground.region, ground.season, from, ground.known_limit, known)
  proved require are_nearest_first(known, ground.known_limit)
  proved require scratch.is_clean_for(from, links.size)
  claim are_real(ground.region, ground.season, from, result)
  claim miss_nothing(ground.region, ground.season, from, limit, result)
  claim are_nearest_first(result, limit)
  claim scratch.is_clean_for(from + 1, links.size)

  for at, walk in known {
    invariant scratch.shortest.size == links.size, scratch.settled_by.size == links.size
    invariant are_marked(known[..at], scratch.settled_by, from)
    invariant are_recorded(known[..at], scratch.shortest)
    invariant is_accounted_for(scratch.shortest, known[..at], [])

    scratch.shortest[walk.village] = walk.metres
    scratch.settled_by[walk.village] = from
  }

  var walks = copy known, frontier = Heap<Walk>()
  spec var radius: Int = ground.known_limit
  for at, walk in known {
    invariant scratch.shortest.size == links.size
    invariant every next in frontier.items() { is_real(ground.region, ground.season, from, next) }
    invariant are_recorded(known, scratch.shortest)
    invariant is_accounted_for(scratch.shortest, known, frontier.items())
    invariant is_frontier(frontier.items(), scratch.shortest, radius, limit)
    invariant every done in known[..at] { is_walked_on(links, done, limit, scratch.shortest) }

    proof known_walks_are_walked_on(ground, links, from, known, walk, scratch.shortest)
    walk_on(
      links,
      walk,
      limit,
      edit scratch.shortest,
      edit frontier,
      proof_only(from),
      ground,
      proof_only(known),
      proof_only(radius),
    )
  }

  while frontier.pop(is_nearer) is some(walk) {
    invariant scratch.shortest.size == links.size, scratch.settled_by.size == links.size
    invariant every next in frontier.items() { is_real(ground.region, ground.season, from, next) }
    invariant are_real(ground.region, ground.season, from, walks)
    invariant gets_to(walks, from, 0)
    invariant 0 <= radius <= limit, are_nearest_first(walks, radius)
    invariant are_marked(walks, scratch.settled_by, from)
    invariant are_recorded(walks, scratch.shortest)
    invariant is_accounted_for(scratch.shortest, walks, frontier.items())
    invariant is_frontier(frontier.items(), scratch.shortest, radius, limit)
    invariant every done in walks { is_walked_on(links, done, limit, scratch.shortest) }

    if scratch.settled_by[walk.village] == from { continue }
    prove scratch.shortest[walk.village] == walk.metres
    scratch.settled_by[walk.village] = from
    walks.push(walk)
    spec radius = walk.metres
    walk_on(
      links,
      walk,
      limit,
      edit scratch.shortest,
      edit frontier,
      proof_only(from),
      ground,
      proof_only(walks),
      proof_only(radius),
    )
  }

  proof finished_search_misses_nothing(ground, links, from, limit, walks, scratch.shortest)
  for at, walk in walks {
    invariant scratch.shortest.size == links.size
    invariant every village, metres in scratch.shortest {
      metres == unreached or any i in at..walks.size { walks[i].village == village }
    }

    scratch.shortest[walk.village] = unreached
  }

  walks.shrink_to_fit()
  walks
}

// Adds to the frontier each walk that's one link longer than this one, and is the best so far.
fn walk_on(
  links: [List<Link>],
  walk: Walk,
  limit: Metres,
  edit shortest: [u32],
  edit frontier: Heap<Walk>,
  from: ProofOnly<Size>,
  ground: ProofOnly<Ground>,
  settled: ProofOnly<List<Walk>>,
  radius: ProofOnly<Int>,
) {
  proved require shortest.size == links.size, links.size == ground.region.villages.size
  proved require are_open_links(ground.region, ground.season, links)
  proved require is_real(ground.region, ground.season, from, walk)
  proved require every next in frontier.items() {
    is_real(ground.region, ground.season, from, next)
  }

  proved require is_walked_on(links, walk, radius, shortest)
  proved require are_nearest_first(settled, radius), are_recorded(settled, shortest)
  proved require is_accounted_for(shortest, settled, frontier.items())
  proved require is_frontier(frontier.items(), shortest, radius, limit)
  claim every next in frontier.items() { is_real(ground.region, ground.season, from, next) }
  claim are_recorded(settled, shortest)
  claim is_accounted_for(shortest, settled, frontier.items())
  claim is_frontier(frontier.items(), shortest, radius, limit)
  claim every village, metres in shortest { metres <= (old shortest)[village] }
  claim is_walked_on(links, walk, limit, shortest)

  for link in links[walk.village] {
    metres = walk.metres + link.metres
    if metres <= limit and metres < shortest[link.to] {
      shortest[link.to] = metres
      frontier.push(Walk { village: link.to, metres }, is_nearer)
    }
  }
}
