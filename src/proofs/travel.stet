// Why the search misses no walk. It settles villages nearest first, out to a growing `radius`, and
// the walks that it has found beyond that wait in its frontier.
part of travel

// The villages that are marked as settled are those that the walks lead to.
spec fn are_marked(settled: [Walk], settled_by: [Int], from: Int) -> Bool {
  (every walk in settled {
    walk.village < settled_by.size and settled_by[walk.village] == from
  })
    and every village, start in settled_by {
      start < from or (start == from and any walk in settled { walk.village == village })
    }
}

spec fn are_recorded(settled: [Walk], shortest: [u32]) -> Bool {
  every walk in settled {
    walk.village < shortest.size and shortest[walk.village] == walk.metres
  }
}

// Each distance is that of a walk which is either settled or waiting.
spec fn is_accounted_for(shortest: [u32], settled: [Walk], waiting: [Walk]) -> Bool {
  every village, metres in shortest {
    metres == unreached or gets_to(settled, village, metres) or gets_to(waiting, village, metres)
  }
}

spec fn is_frontier(waiting: [Walk], shortest: [u32], radius: Int, limit: Int) -> Bool {
  is_heap(waiting, is_nearer) and every walk in waiting {
    radius <= walk.metres <= limit
      and walk.village < shortest.size
      and shortest[walk.village] <= walk.metres
  }
}

// Going one link further than this walk finds nothing new within the limit.
spec fn is_walked_on(links: [List<Link>], walk: Walk, limit: Int, shortest: [u32]) -> Bool {
  walk.village < links.size
    and every link in links[walk.village] { is_followed(walk, link, limit, shortest) }
}

spec fn is_followed(walk: Walk, link: Link, limit: Int, shortest: [u32]) -> Bool {
  metres = walk.metres + link.metres
  metres > limit or (link.to < shortest.size and shortest[link.to] <= metres)
}

// So a search that resumes finds only walks that are longer than the ones it knew.
proof fn known_walks_are_walked_on(
  ground: Ground,
  links: [List<Link>],
  from: Int,
  known: [Walk],
  walk: Walk,
  shortest: [u32],
) {
  require links.size == ground.region.villages.size
  require are_open_links(ground.region, ground.season, links)
  require miss_nothing(ground.region, ground.season, from, ground.known_limit, known)
  require are_recorded(known, shortest), is_real(ground.region, ground.season, from, walk)
  claim is_walked_on(links, walk, ground.known_limit, shortest)

  prove every link in links[walk.village] {
    can_walk(ground.region.paths, ground.season, from, link.to, walk.metres + link.metres)
  }
}

// Wherever one of the walks can go on by an open path within the limit, another has got there.
spec fn are_closed(paths: [Footpath], season: Season, limit: Int, walks: [Walk]) -> Bool {
  every walk in walks {
    every path in paths {
      metres = walk.metres + path.metres
      if (season is :dry or not path.is_seasonal) and metres <= limit {
        (path.from != walk.village or gets_to(walks, path.to, metres))
          and (path.to != walk.village or gets_to(walks, path.from, metres))
      }
    }
  }
}

proof fn finished_search_misses_nothing(
  ground: Ground,
  links: [List<Link>],
  from: Int,
  limit: Metres,
  walks: [Walk],
  shortest: [u32],
) {
  require are_all_linked(ground.region.paths, ground.season, links)
  require gets_to(walks, from, 0), is_accounted_for(shortest, walks, [])
  require every walk in walks { is_walked_on(links, walk, limit, shortest) }
  claim miss_nothing(ground.region, ground.season, from, limit, walks)

  paths = ground.region.paths
  prove every to in 0..ground.region.villages.size {
    every metres in 0..limit + 1 {
      if can_walk(paths, ground.season, from, to, metres) { gets_to(walks, to, metres) }
    }
  } by {
    closed_walks_get_there(paths, ground.season, from, limit, walks, to, metres)
  }
}

// This is by induction on a way's last path.
proof fn closed_walks_get_there(
  paths: [Footpath],
  season: Season,
  from: Int,
  limit: Int,
  walks: [Walk],
  to: Int,
  metres: Int,
) {
  require gets_to(walks, from, 0), are_closed(paths, season, limit, walks), metres <= limit
  decreases max(metres, 0)
  claim if can_walk(paths, season, from, to, metres) { gets_to(walks, to, metres) }

  if metres > 0 {
    prove every path in paths {
      rest = metres - path.metres
      (not can_walk(paths, season, from, path.from, rest) or gets_to(walks, path.from, rest))
        and (not can_walk(paths, season, from, path.to, rest) or gets_to(walks, path.to, rest))
    } by {
      closed_walks_get_there(paths, season, from, limit, walks, path.from, metres - path.metres)
      closed_walks_get_there(paths, season, from, limit, walks, path.to, metres - path.metres)
    }
  }
}

proof fn walks_join(
  paths: [Footpath],
  season: Season,
  from: Int,
  via: Int,
  to: Int,
  first: Int,
  second: Int,
) {
  require can_walk(paths, season, from, via, first)
  decreases max(second, 0)
  claim if can_walk(paths, season, via, to, second) {
    can_walk(paths, season, from, to, first + second)
  }

  if second > 0 {
    prove every path in paths {
      rest = second - path.metres
      (not can_walk(paths, season, via, path.from, rest)
          or can_walk(paths, season, from, path.from, first + rest))
        and (not can_walk(paths, season, via, path.to, rest)
          or can_walk(paths, season, from, path.to, first + rest))
    } by {
      walks_join(paths, season, from, via, path.from, first, second - path.metres)
      walks_join(paths, season, from, via, path.to, first, second - path.metres)
    }
  }
}
