// Finds the paths that a plan's `closed` names.
import json { Json }
import ./refusal { Refusal }
import ./region { Cuts, Ends, Name, Region }
import ./travel { Season }

// It closes every path that joins the two villages directly, whichever is named first.
pub data ClosedPath is Json { from: Name, to: Name }

// The cuts come in the order of the region's paths, and leave out what the season closes anyway. So
// calls that close the same paths share their travel, however they list them.
pub fn find_cuts(region: Region, closed: [ClosedPath], season: Season) -> Cuts fails Refusal {
  listed = closed.map(entry => Ends(region.position_of(entry.from), region.position_of(entry.to)))
  named = Set.of(listed)
  var joined = Set<Ends>(), cuts = Set<Ends>()
  for path in region.paths {
    if not named.has(path.ends()) { continue }
    joined.add(path.ends())
    if season is :dry or not path.is_seasonal { cuts.add(path.ends()) }
  }

  for at, entry in closed {
    if not joined.has(listed[at]) {
      fail Refusal {
        code: :unknown_path,
        message: "no path joins {entry.from} and {entry.to} directly",
      }
    }
  }

  cuts
}
