import ./model { Sketch, SketchedPath, catchments_of }

// Villages 0 and 2 are next to village 1, and have posts. The one at 2 has a capacity of its own.
fn two_posts() -> Roster {
  paths = [0, 2].map(from => SketchedPath { from, to: 1, extra_metres: 1, seasonal: false })
  var sketch = Sketch { populations: [1, 5, 0, 0, 0, 0, 0, 0], paths, posts: [], barred: [] }
  sketch.capacities[2] = 9
  var roster = Roster(catchments_of(sketch.survey(), :dry, 2, 3))
  roster.open(0)
  roster.open(2)
  roster
}

test "a village can be split between posts, and only partly served" {
  var roster = two_posts()
  roster.admit(0, 1, 1)
  roster.admit(2, 1, 1)
  roster.admit(0, 1, 2)
  expect roster.groups[1]
    == [Group { post: 0, people: 3, metres: 2 }, Group { post: 2, people: 1, metres: 2 }]
  expect roster.served == 4 and roster.waiting[..3] == [1, 1, 0] and roster.rooms[..3] == [0, 0, 8]
}

test "people who are released, or whose post closes, are waiting again" {
  var roster = two_posts()
  roster.admit(0, 0, 1)
  roster.admit(0, 1, 2)
  roster.admit(2, 1, 3)
  roster.release(1, 2, 1)
  roster.close(0)
  expect roster.groups.flatten() == [Group { post: 2, people: 2, metres: 2 }]
  expect roster.served == 2 and roster.waiting[..3] == [1, 3, 0] and roster.rooms[..3] == [0, 0, 7]
  expect not roster.has_post(0)
}
