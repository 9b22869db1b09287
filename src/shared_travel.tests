import runtime
import tasks
import ./memory { Reserved }
import ./model { Limit, Sketch, SketchedPath }
import ./region { Ends }
import ./travel_cache

with Travels = travel_cache.new(), Reserved = memory.new()

const ford = SketchedPath { from: 0, to: 1, extra_metres: 0, seasonal: true }

fn hamlets() -> Sketch {
  Sketch { populations: [1; 8], paths: [ford], posts: [], barred: [] }
}

fn region_of(sketch: Sketch) -> Frozen<Region> { Frozen.of(Region(sketch.survey())) }

test "travel that's filed under the wrong key isn't used" {
  key = TravelKey { version: 1, season: :year_round }
  region = region_of(hamlets())
  Travels.put(key, Frozen.of(Travel(region, :year_round)), 1)
  expect look_up(key, region.value, Set()) is not none

  other = match each(0..4) {
    0 => Travel(region, :dry)
    1 => Travel(region_of(Sketch { ..hamlets(), populations: [2; 8] }), :year_round)
    2 => Travel(region_of(Sketch { ..hamlets(), posts: [3] }), :year_round)
    else => {
      bridge = SketchedPath { ..ford, seasonal: false }
      Travel(region_of(Sketch { ..hamlets(), paths: [bridge] }), :year_round)
    }
  }

  Travels.put(key, Frozen.of(other), 1)
  expect look_up(key, region.value, Set()) is none
}

test "travel for other cuts isn't used, whatever its key" {
  key = TravelKey { version: 1, season: :dry }
  paths = [ford, SketchedPath { ..ford, from: 2 }]
  region = region_of(Sketch { ..hamlets(), paths })
  choices: List<List<Ends>> = [[], [Ends(0, 1)], [Ends(1, 2)], [Ends(0, 1), Ends(1, 2)]]
  (filed, wanted) = (each(0..4), each(0..4))
  Travels.put(key, Frozen.of(Travel(without(region, Set.of(choices[filed])), :dry)), 1)
  expect (look_up(key, region.value, Set.of(choices[wanted])) is not none) == (filed == wanted)
}

// Regions this small have from 8 to 64 walks.
const small_quota = 14

// `cut` is the path that's left out, if any.
type RowPath = Int where 0 <= it <= 2
data Ask { is_reloaded: Bool, cut: RowPath?, season: Season, limit: Limit }

// Each calculation reads the quota, once.
fn calculations() -> Int { Travels.quota.calls.size }

fn is_granted(loaded: LoadedRegion, cuts: Cuts, season: Season, limit: Limit) -> Bool {
  _ = travel_for(loaded, cuts, season, limit) catch Refusal { code: :too_large, .. } {
    return false
  }

  true
}

// A load of eight villages in a row, each a little further from the last, with one ford.
fn load_row(version: Int, spacing: Int) -> (Sketch, LoadedRegion) {
  var sketch = model.row([1; 8])
  for i, edit path in sketch.paths { path.extra_metres = min(spacing + i, 5) }
  sketch.paths[1].seasonal = true
  (sketch, LoadedRegion { region: region_of(sketch), version })
}

test "travel is refused just if it's too large, and worked out only if no earlier call settled it" (
  asks: List<Ask>,
) with Travels = travel_cache.new(small_quota) {
  var answered = List<(Ask, Bool)>()
  for ask in asks {
    (sketch, loaded) = if ask.is_reloaded { load_row(2, 2) } else { load_row(1, 0) }
    cuts = if ask.cut is some(at) { Set.of([Ends(at, at + 1)]) } else { Set() }
    rest = Sketch { ..sketch, paths: sketch.paths.filter(path => ask.cut != path.from) }
    walks = model.distances(rest.survey(), ask.season)
      .sum(row => row.count(metres => metres <= ask.limit))
    is_settled = answered.any(((earlier, was_granted)) => {
      (earlier.is_reloaded, earlier.cut, earlier.season) == (ask.is_reloaded, ask.cut, ask.season)
        and if was_granted { ask.limit <= earlier.limit } else { ask.limit >= earlier.limit }
    })

    // Several callers ask at once, as they do to compare budgets.
    before = calculations()
    answers = tasks.map_index(3, _ => is_granted(loaded, cuts, ask.season, ask.limit))
    expect answers.all(answer => answer == (walks <= small_quota))
    expect calculations() - before == if is_settled { 0 } else { 1 }
    answered.push((ask, answers[0]))
  }
}

fn kept_seasons() -> List<Season> {
  Season.all.filter(season => Travels.get(TravelKey { version: 1, season }) is not none)
}

test "travel gives way as soon as no plan is using it, and no sooner" {
  loaded = load_row(1, 0).1
  first = travel_for(loaded, Set(), :dry, 3)
  second = travel_for(loaded, Set(), :dry, 2)
  _ = travel_for(loaded, Set(), :year_round, 3)

  runtime.simulate_memory_shortage(true)
  _reservation = memory.reserve(1)
  expect kept_seasons() == [:dry]
  _ = take first
  expect kept_seasons() == [:dry]
  _ = take second
  expect kept_seasons() == []
}

test "travel that an ended plan extended gives way, though a plan is using the shorter one" {
  loaded = load_row(1, 0).1
  _shorter = travel_for(loaded, Set(), :dry, 2)
  _ = travel_for(loaded, Set(), :dry, 3)
  runtime.simulate_memory_shortage(true)
  _ = memory.reserve(1)
  expect kept_seasons() == []
}
