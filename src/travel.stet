// Works out who can walk where. A `Travel` is the part of planning that calls share: it answers
// for any limit up to its own, and a longer limit carries on from where it left off.
import ./refusal { Refusal }
import ./region { Footpath, Region, max_metres }

// Enough for any walking limit in a region of 5,000 villages.
pub const max_walks = 25_000_000

// Crossings only ever close in the rains, so what can be walked then can be walked all year.
pub type Season = dry | year_round

pub type Metres = Int where 0 <= it <= max_metres

// A way to a village, from a start that its list implies.
pub data Walk { village: u32, metres: u32 }

// Whether there's a way of exactly this length that takes only paths that are open in the season.
pub spec fn can_walk(paths: [Footpath], season: Season, from: Int, to: Int, metres: Int) -> Bool {
  decreases max(metres, 0)

  if metres <= 0 { return metres == 0 and from == to }
  any path in paths {
    (season is :dry or not path.is_seasonal)
      and ((path.to == to and can_walk(paths, season, from, path.from, metres - path.metres))
        or (path.from == to and can_walk(paths, season, from, path.to, metres - path.metres)))
  }
}

pub spec fn is_real(region: Region, season: Season, from: Int, walk: Walk) -> Bool {
  walk.village < region.villages.size
    and can_walk(region.paths, season, from, walk.village, walk.metres)
}

pub spec fn has_no_repeats(walks: [Walk]) -> Bool {
  every i in 0..walks.size {
    every j in 0..i { walks[i].village != walks[j].village }
  }
}

pub spec fn are_real(region: Region, season: Season, from: Int, walks: [Walk]) -> Bool {
  has_no_repeats(walks) and every walk in walks { is_real(region, season, from, walk) }
}

// `walks[v]` has the shortest walk from v to each village within `limit`, nearest first.
pub type Travel {
  pub readonly region: Frozen<Region>,
  pub readonly season: Season,
  pub readonly limit: Metres,
  pub readonly walks: List<List<Walk>>,
}
  claim @walks.size == @region.villages.size
  claim every from, walks in @walks { are_real(@region.value, @season, from, walks) }

// Starts with a limit of 0, at which each village reaches only itself.
pub fn Travel.new(region: Frozen<Region>, season: Season) -> Travel {
  claim identical(result.region, region), result.season == season

  var walks = List<List<Walk>>()
  for village in 0..region.villages.size { walks.push([Walk { village: u32(village), metres: 0 }]) }
  Travel { region, season, limit: 0, walks }
}

// Returns the same travel for a longer limit. No walk that's already known is searched for again.
pub fn Travel.extended(self, limit: Metres, quota: Int = max_walks) -> Travel fails Refusal {
  require limit >= @limit
  claim if succeeds {
    identical(result.region, @region) and result.season == @season
  }

  claim if succeeds { result.limit == limit }

  links = open_links(@region.value, @season)
  var scratch = Scratch(@walks.size), walks = List<List<Walk>>(), count = 0
  for from, known in @walks {
    invariant walks.size == from

    found = search(
      links,
      from,
      known,
      limit,
      edit scratch,
      proof_only(Ground { region: @region.value, season: @season }),
    )
    count += found.size
    if count > quota {
      message = "more than {quota} pairs of villages are within {limit} metres of each other"
      fail Refusal { code: :too_large, message }
    }

    walks.push(found)
  }

  Travel { region: @region, season: @season, limit, walks }
}

// One direction of a path that's open.
data Link { to: u32, metres: u32 }

// What a search's links were made from.
data Ground { region: Region, season: Season }

spec fn is_open_link(region: Region, season: Season, from: Int, link: Link) -> Bool {
  link.to < region.villages.size and any path in region.paths {
    (season is :dry or not path.is_seasonal)
      and path.metres == link.metres
      and ((path.from == from and path.to == link.to) or (path.to == from and path.from == link.to))
  }
}

spec fn are_open_links(region: Region, season: Season, links: [List<Link>]) -> Bool {
  every from, onward in links {
    every link in onward { is_open_link(region, season, from, link) }
  }
}

// Returns the links that lead out of each village.
fn open_links(region: Region, season: Season) -> List<List<Link>> {
  claim are_open_links(region, season, result)

  var links = List.filled(region.villages.size, List<Link>())
  for path in region.paths {
    if path.is_seasonal and season is :year_round { continue }
    links[path.from].push(Link { to: u32(path.to), metres: u32(path.metres) })
    links[path.to].push(Link { to: u32(path.from), metres: u32(path.metres) })
  }

  links
}

const unreached = u32.max_value()

// Room for searches to work in, so that each costs only as much as it visits.
type Scratch {
  shortest: List<u32>,    // the shortest walk so far to each village, `unreached` between searches
  settled_by: List<Int>,  // the start of the latest search that settled each village
}

fn Scratch.new(villages: Size) -> Scratch {
  Scratch { shortest: List.filled(villages, unreached), settled_by: List.filled(villages, -1) }
}

fn is_nearer(a: Walk, b: Walk) -> Bool { a.metres < b.metres }

// Dijkstra's algorithm. It isn't graph.Search, which can't resume from the walks that are `known`.
fn search(
  links: [List<Link>],
  from: Size,
  known: [Walk],
  limit: Metres,
  edit scratch: Scratch,
  ground: ProofOnly<Ground>,
) -> List<Walk> {
  proved require are_open_links(ground.region, ground.season, links)
  proved require are_real(ground.region, ground.season, from, known)
  claim are_real(ground.region, ground.season, from, result)

  for at, walk in known {
    invariant every done in known[..at] { scratch.settled_by[done.village] == from }

    scratch.shortest[walk.village] = walk.metres
    scratch.settled_by[walk.village] = from
  }

  var walks = copy known, frontier = Heap<Walk>()
  for walk in known {
    walk_on(links, walk, limit, edit scratch.shortest, edit frontier, proof_only(from), ground)
  }

  while frontier.pop(is_nearer) is some(walk) {
    invariant every next in frontier.items() { is_real(ground.region, ground.season, from, next) }
    invariant are_real(ground.region, ground.season, from, walks)
    invariant every done in walks { scratch.settled_by[done.village] == from }

    if scratch.settled_by[walk.village] == from { continue }
    scratch.settled_by[walk.village] = from
    walks.push(walk)
    walk_on(links, walk, limit, edit scratch.shortest, edit frontier, proof_only(from), ground)
  }

  for walk in walks { scratch.shortest[walk.village] = unreached }
  walks.shrink_to_fit()
  walks
}

// Adds to the frontier each walk that's one link longer than this one, and is the best so far.
fn walk_on(
  links: [List<Link>],
  walk: Walk,
  limit: Metres,
  edit shortest: [u32],
  edit frontier: Heap<Walk>,
  from: ProofOnly<Size>,
  ground: ProofOnly<Ground>,
) {
  proved require are_open_links(ground.region, ground.season, links)
  proved require is_real(ground.region, ground.season, from, walk)
  proved require every next in frontier.items() {
    is_real(ground.region, ground.season, from, next)
  }

  claim every next in frontier.items() { is_real(ground.region, ground.season, from, next) }

  for link in links[walk.village] {
    metres = walk.metres + link.metres
    if metres <= limit and metres < shortest[link.to] {
      shortest[link.to] = metres
      frontier.push(Walk { village: link.to, metres }, is_nearer)
    }
  }
}
