// Finds the paths that a plan's `closed` names.
import json { Json }
import ./refusal { Refusal }
import ./region { Cuts, Ends, Footpath, Name, Region }
import ./travel { Season, can_walk }

// It closes every path that joins the two villages directly, whichever is named first.
pub data ClosedPath is Json { from: Name, to: Name }

spec fn ClosedPath.names(self, path: Footpath, region: Region) -> Bool {
  from = region.villages.get(path.from) else return false
  to = region.villages.get(path.to) else return false
  (from.name == @from and to.name == @to) or (from.name == @to and to.name == @from)
}

spec fn is_closed(path: Footpath, region: Region, closed: [ClosedPath]) -> Bool {
  any entry in closed { entry.names(path, region) }
}

// The paths that the region would have, if it had been loaded without the closed ones.
pub spec fn unclosed(region: Region, closed: [ClosedPath]) -> [Footpath] {
  region.paths.filter(path => not is_closed(path, region, closed))
}

// Whether the paths that can be walked in this season are the same in both lists.
pub spec fn match_in_season(these: [Footpath], those: [Footpath], season: Season) -> Bool {
  (every path in these {
    (season is :year_round and path.is_seasonal) or those.has(path)
  })
    and every path in those {
      (season is :year_round and path.is_seasonal) or these.has(path)
    }
}

// This is by induction on a way's last path.
pub proof fn matching_paths_give_the_same_walks(
  these: [Footpath],
  those: [Footpath],
  season: Season,
  from: Int,
  to: Int,
  metres: Int,
) {
  require match_in_season(these, those, season)
  decreases max(metres, 0)
  claim if can_walk(these, season, from, to, metres) { can_walk(those, season, from, to, metres) }

  if metres > 0 {
    prove every path in these {
      rest = metres - path.metres
      (not can_walk(these, season, from, path.from, rest)
          or can_walk(those, season, from, path.from, rest))
        and (not can_walk(these, season, from, path.to, rest)
          or can_walk(those, season, from, path.to, rest))
    } by {
      matching_paths_give_the_same_walks(
        these,
        those,
        season,
        from,
        path.from,
        metres - path.metres,
      )
      matching_paths_give_the_same_walks(these, those, season, from, path.to, metres - path.metres)
    }
  }
}

// Whether the cuts take out just the closed paths, of those that can be walked in this season.
pub spec fn are_cuts_for(cuts: Cuts, region: Region, closed: [ClosedPath], season: Season) -> Bool {
  every path in region.paths {
    (season is :year_round and path.is_seasonal)
      or cuts.has(path.ends()) == is_closed(path, region, closed)
  }
}

// The cuts come in the order of the region's paths, and leave out what the season closes anyway. So
// calls that close the same paths share their travel, however they list them.
pub fn find_cuts(region: Region, closed: [ClosedPath], season: Season) -> Cuts fails Refusal {
  claim if succeeds { are_cuts_for(result, region, closed, season) }

  // A list is refused just if one of its entries names no path.
  claim succeeds == every entry in closed {
    any path in region.paths { entry.names(path, region) }
  }

  listed = closed.map(entry => Ends(region.position_of(entry.from), region.position_of(entry.to)))
  prove every at, entry in closed {
    every path in region.paths { entry.names(path, region) == (listed[at] == path.ends()) }
  }

  named = Set.of(listed)
  prove every path in region.paths { named.has(path.ends()) == is_closed(path, region, closed) }
  var joined = Set<Ends>(), cuts = Set<Ends>()
  for at, path in region.paths {
    invariant every ends in cuts { named.has(ends) }
    invariant every ends in joined {
      any done in region.paths[..at] { done.ends() == ends }
    }

    invariant every done in region.paths[..at] {
      if named.has(done.ends()) {
        joined.has(done.ends())
          and ((season is :year_round and done.is_seasonal) or cuts.has(done.ends()))
      }
    }

    if not named.has(path.ends()) { continue }
    joined.add(path.ends())
    if season is :dry or not path.is_seasonal { cuts.add(path.ends()) }
  }

  for at, entry in closed {
    if not joined.has(listed[at]) {
      fail Refusal {
        code: :unknown_path,
        message: "no path joins {entry.from} and {entry.to} directly",
      }
    }
  }

  cuts
}
