import random
import ./model { catchments_of, draw_district }
import ./region { Capacity }

test "no site would gain more than the basins allow, however people move and posts open" {
  var rng = random.new(1), uses = 0
  for _ in 0..100 {
    survey = draw_district(edit rng, 60)
    capacity = Capacity(15 + rng.below(30))
    var assignment = Assignment(catchments_of(survey, :dry, 2 + rng.below(6), capacity))
    var basins = Basins(60)
    for _ in 0..20 {
      site = rng.below(60)
      basins.explore(assignment, rng.below(60), 1 + rng.below(100))
      if assignment.roster.has_post(site) {
        assignment.close(site)
        basins.forget()
      } else if rng.below(4) == 0 {
        assignment.open(site)
      }

      for other in 0..60 {
        if assignment.roster.has_post(other) { continue }
        (bound, gain) = (1 + rng.below(100), assignment.gain_of(other))
        least = assignment.gain_of(other, village => basins.most_from(village, bound) is not none)
        expect least <= gain and min(gain, bound) <= basins.most_gain(assignment, other, bound)
        if least < gain { uses += 1 }
      }
    }
  }

  expect uses > 1000
}
