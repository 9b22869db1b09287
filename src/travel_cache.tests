import ./model { Sketch, SketchedPath }

const ford = SketchedPath { from: 0, to: 1, extra_metres: 0, seasonal: true }

fn hamlets() -> Sketch {
  Sketch { populations: [1; 8], paths: [ford], posts: [], barred: [] }
}

fn region_of(sketch: Sketch) -> Frozen<Region> { Frozen.of(Region(sketch.survey())) }

test "travel that's filed under the wrong key isn't used" with Travels = new() {
  key = TravelKey { version: 1, season: :year_round }
  region = region_of(hamlets())
  Travels.put(key, Frozen.of(Travel(region, :year_round)), 1)
  expect look_up(key, region.value) is not none

  other = match each(0..4) {
    0 => Travel(region, :dry)
    1 => Travel(region_of(Sketch { ..hamlets(), populations: [2; 8] }), :year_round)
    2 => Travel(region_of(Sketch { ..hamlets(), posts: [3] }), :year_round)
    else => {
      bridge = SketchedPath { ..ford, seasonal: false }
      Travel(region_of(Sketch { ..hamlets(), paths: [bridge] }), :year_round)
    }
  }

  Travels.put(key, Frozen.of(other), 1)
  expect look_up(key, region.value) is none
}
