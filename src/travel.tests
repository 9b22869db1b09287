import ./model { Limit, Sketch, SketchedPath }

test "however it's extended, travel has just the shortest walks within its limit, nearest first" (
  sketch: Sketch,
  season: Season,
  limits: List<Limit>,
) {
  distances = model.distances(sketch.survey(), season)
  var travel = Travel(Frozen.of(Region(sketch.survey())), season)
  for limit in [0] + limits.sorted() {
    travel = travel.extended(limit)
    for from, walks in travel.walks {
      expected = List.filled_by(distances.size, to => (distances[from][to], to))
      expect walks.map(walk => (Int(walk.metres), Int(walk.village))).sorted()
        == expected.filter(((metres, _)) => metres <= limit).sorted()
      expect walks.map(walk => walk.metres).is_sorted()
    }
  }
}

// Villages 0 and 1 are 1 metre apart by a ford, and 6 metres apart by a bridge at village 2.
fn ford_and_bridge(season: Season) -> Travel {
  paths = [
    SketchedPath { from: 0, to: 1, extra_metres: 0, seasonal: true },
    SketchedPath { from: 0, to: 2, extra_metres: 2, seasonal: false },
    SketchedPath { from: 1, to: 2, extra_metres: 2, seasonal: false },
  ]
  sketch = Sketch { populations: [1; 8], paths, posts: [], barred: [] }
  Travel(Frozen.of(Region(sketch.survey())), season)
}

test "a year-round walk goes around by the bridge" {
  expect ford_and_bridge(:dry).extended(6).walks[0].has(Walk { village: 1, metres: 1 })
  expect ford_and_bridge(:year_round).extended(6).walks[0].has(Walk { village: 1, metres: 6 })
  expect ford_and_bridge(:year_round).extended(5).walks[0].all(walk => walk.village != 1)
}

test "travel that has more walks than the quota is refused" {
  expect ford_and_bridge(:dry).extended(6, quota: 14).walks.sum(walks => walks.size) == 14
  expect ford_and_bridge(:dry).extended(6, quota: 13) fails Refusal { code: :too_large, .. }
}
