// What it means to be sent the plan that was asked for, and the rules that follow from that.
part of planning

// Whether the plan is for this region, on the terms that the caller gave.
spec fn is_as_asked(plan: Plan, region: Region, question: Question) -> Bool {
  catchments = plan.coverage.catchments
  catchments.region().villages == region.villages
    and (not question.closed.is_empty() or catchments.region().paths == region.paths)
    and match_in_season(
      catchments.region().paths,
      unclosed(region, question.closed),
      question.season,
    )
    and catchments.region().posts == region.posts
    and catchments.travel.season == question.season
    and catchments.limit == question.walk_metres
    and catchments.capacity == question.capacity
    and plan.budget == question.budget
    and plan.required.size == question.required.size
    and every i, site in plan.required {
      protocol.is_named(region.villages, site, question.required[i])
    }
}

// Whether the replies are the plan's start, and then its first `count` steps.
spec fn tell_steps(replies: [Reply], plan: Plan, count: Int) -> Bool {
  villages = plan.coverage.catchments.region().villages
  0 <= count <= plan.steps.size
    and replies.size == 1 + count
    and replies[0] is :started(started)
    and started.people == villages.sum(village => village.population)
    and started.covered == plan.baseline
    and every at in 0..count { replies[1 + at].tells(plan.steps[at], villages) }
}

// Whether the replies are the plan's start, all of its steps and its end, which admits to any stop.
spec fn tell_all(replies: [Reply], plan: Plan) -> Bool {
  replies.last() is some(:done(done))
    and tell_steps(replies[..replies.size - 1], plan, plan.steps.size)
    and done.tells(plan)
    and (done.stopped or plan.has_capacity() or is_finished(plan))
}

spec fn gain_told(reply: Reply) -> Int {
  match reply {
    :required(told) | :added(told) | :removed(told) => told.gain
    :swapped(told) => told.gain
    else => 0
  }
}

// The rules as a caller can check them, from nothing but their question and the replies.
pub proof fn replies_keep_the_rules(
  question: Question,
  replies: [Reply],
  region: Region,
  plan: Plan,
) {
  require is_as_asked(plan, region, question), tell_all(replies, plan)
  claim replies[0] is :started(started)
    and replies[replies.size - 1] is :done(done)
    and done.sites.size <= question.budget
    and (every i, name in question.required { done.sites.get(i) == name })
    and started.covered + replies.sum(reply => gain_told(reply)) == done.covered
    and done.covered + done.left_out.sum(village => village.population) == started.people
    and (done.posts is none) == (question.capacity is none)
    and if done.posts is some(posts) { posts.sum(post => post.people) == done.covered }

  each_villager_counts_once(plan.coverage)
  steps = replies[1..replies.size - 1]
  prove steps.map(reply => gain_told(reply)) == plan.steps.map(step => step.gain)
  prove replies == [replies[0]] + steps + [replies[replies.size - 1]]
}

// Nobody is in reach by way of a closed path, everyone who can go around within the limit is, and
// the metres that they're told go by the paths that are left.
pub proof fn reach_goes_by_unclosed_paths(
  question: Question,
  region: Region,
  plan: Plan,
  post: Size,
  village: Size,
) {
  spec catchments = plan.coverage.catchments
  spec paths = unclosed(region, question.closed)

  require is_as_asked(plan, region, question)
  require post < region.villages.size, village < region.villages.size

  claim catchments.serves(post, village) == any metres in 0..question.walk_metres + 1 {
    can_walk(paths, question.season, post, village, metres)
  }

  claim every metres: Int {
    if catchments.is_shortest_walk(post, village, metres) {
      can_walk(paths, question.season, post, village, metres)
        and every fewer in 0..metres { not can_walk(paths, question.season, post, village, fewer) }
    }
  }

  kept = catchments.region().paths
  prove every metres: Int {
    can_walk(kept, question.season, post, village, metres)
      == can_walk(paths, question.season, post, village, metres)
  } by {
    matching_paths_give_the_same_walks(kept, paths, question.season, post, village, metres)
    matching_paths_give_the_same_walks(paths, kept, question.season, post, village, metres)
  }
}
