import random
import ./bounds { check_bounds }
import ./model { catchments_of, draw_district }
import ./region { Capacity }

// While pruning, each site's bound is 0.
fn bounds_of(trials: Trials) -> List<Int> {
  match trials.phase {
    :improving(bounds) => bounds.most_gains
    :pruning(_) => List.filled(trials.assignment.roster.groups.size, 0)
  }
}

test "no site would gain more than its bound, however posts are added and moved" {
  var rng = random.new(1), moves = 0
  for _ in 0..200 {
    survey = draw_district(edit rng, 60)
    capacity = Capacity(6 + rng.below(20))
    var trials = Trials(Assignment(catchments_of(survey, :dry, 1 + rng.below(5), capacity)))
    for _ in 0..20 {
      // Posts in random places are often worth moving, unlike those that a search would choose.
      posts = trials.assignment.posts.filter(post => survey.villages[post].can_host)
      if rng.below(3) > 0 and rng.choice(posts) is some(post) {
        if trials.reconsider(post) is :move_to(_) { moves += 1 }
      } else {
        _ = trials.open_best()
      }

      check_bounds(bounds_of(trials), trials.assignment)
    }
  }

  expect moves > 200
}

test "once no site gains anybody, a post is removed just if as many are served without it" {
  var rng = random.new(1), removals = 0, spared = 0
  for _ in 0..200 {
    survey = draw_district(edit rng, 150)
    capacity = Capacity(6 + rng.below(20))
    var trials = Trials(Assignment(catchments_of(survey, :dry, 1 + rng.below(5), capacity)))
    while trials.open_best() is not none {}
    var posts = copy trials.assignment.posts
    rng.shuffle(edit posts)
    for post in posts {
      var closed = copy trials.assignment
      closed.close(post)
      is_needed = closed.roster.served < trials.assignment.roster.served
      if trials.phase is :pruning(is_known_needed) and is_known_needed[post] { spared += 1 }
      if not is_needed { removals += 1 }
      expect trials.reconsider(post) == if is_needed { Verdict.keep } else { Verdict.remove }
    }
  }

  expect removals > 200 and spared > 200
}
