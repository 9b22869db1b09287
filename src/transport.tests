import random
import ./assignment { Assignment }
import ./model { Limit, Model, Outcome, Sketch, SmallCapacity, catchments_of, draw_district }
import ./region { Capacity, Region, Survey }
import ./travel { Season, Travel }

fn solve(assignment: Assignment, effort: Int) -> Trips {
  var transport = Transport(assignment.roster)
  while transport.improved(assignment.roster.catchments, effort) is some(better) {
    transport = better
  }

  transport.trips()
}

fn check_walking(survey: Survey, season: Season, limit: Int, capacity: Capacity) {
  assignment = Assignment(catchments_of(survey, season, limit, capacity))
  roster = assignment.rearranged(solve(assignment, effort: 100))
  expect solve(assignment, effort: 1 << 30) == solve(assignment, effort: 0)
  walking = roster.groups.flatten().sum(group => Int(group.people) * group.metres)
  expect Outcome { people: roster.served, walking }
    == Model(survey, season, limit, capacity).assign([])
}

test "the most people are served, with the least walking" (
  sketch: Sketch,
  season: Season,
  limit: Limit,
  capacity: SmallCapacity,
) {
  check_walking(sketch.survey(), season, limit, capacity)
}

test "the walking is least where many posts compete for people, or people for posts" {
  var rng = random.new(1)
  for _ in 0..2000 {
    var survey = draw_district(edit rng, 40)
    for _ in 0..rng.below(15) { survey.posts.push("{rng.below(40)}") }
    check_walking(survey, :year_round, 1 + rng.below(12), 4 + rng.below(20))
  }
}

test "a tie in walking goes the same way, whatever limits the travel was extended through" {
  var rng = random.new(1)
  for _ in 0..1000 {
    survey = draw_district(edit rng, 40)
    start = Travel(Frozen.of(Region(survey)), :dry)
    direct = Catchments(Frozen.of(start.extended(6)), 6, 25)
    shared = Catchments(Frozen.of(start.extended(1 + rng.below(5)).extended(9)), 6, 25)
    expect solve(Assignment(shared), effort: 100) == solve(Assignment(direct), effort: 100)
  }
}
