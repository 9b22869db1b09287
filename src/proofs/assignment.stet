// Why no assignment beats the roster. Count the settled villages' people by village, and the rest
// by post: the roster has as many as is possible in each of those terms.
part of assignment

spec fn settled_part(groups: [List<Group>], is_settled: [Bool], village: Int) -> Int {
  if is_settled.get(village) == true and groups.get(village) is some(own) {
    leaving(own)
  } else {
    0
  }
}

spec fn unsettled_cell(groups: [List<Group>], is_settled: [Bool], village: Int, post: Int) -> Int {
  if is_settled.get(village) == false and groups.get(village) is some(own) {
    sent_to(own, post)
  } else {
    0
  }
}

spec fn unsettled_part(groups: [List<Group>], is_settled: [Bool], post: Int) -> Int {
  range_list(0, groups.size).sum(village => unsettled_cell(groups, is_settled, village, post))
}

proof fn leaving_by_post(own: [Group], count: Int) {
  require every group in own { group.post < count }
  decreases own.size
  claim leaving(own) == range_list(0, count).sum(post => sent_to(own, post))

  if own.last() is some(last) {
    others = own[..own.size - 1]
    leaving_by_post(others, count)
    sum_differs_at(
      range_list(0, count),
      last.post,
      post => sent_to(others, post),
      post => sent_to(own, post),
    )
  }
}

proof fn total_in_parts(groups: [List<Group>], is_settled: [Bool]) {
  require is_settled.size == groups.size
  require every own in groups {
    every group in own { group.post < groups.size }
  }

  claim total(groups)
    == range_list(0, groups.size).sum(village => settled_part(groups, is_settled, village))
      + range_list(0, groups.size).sum(post => unsettled_part(groups, is_settled, post))

  all = range_list(0, groups.size)
  prove every village in 0..groups.size {
    leaving(groups[village]) - settled_part(groups, is_settled, village)
      == all.sum(post => unsettled_cell(groups, is_settled, village, post))
  } by {
    leaving_by_post(groups[village], groups.size)
  }

  sum_by_rows_or_columns(
    all,
    all,
    (village, post) => unsettled_cell(groups, is_settled, village, post),
    village => (if groups.get(village) is some(own) { leaving(own) } else { 0 })
      - settled_part(groups, is_settled, village),
    post => unsettled_part(groups, is_settled, post),
  )
}

proof fn no_post_takes_more(assignment: Assignment, other: [List<Group>], post: Size) {
  spec roster = assignment.roster
  spec is_settled = assignment.marks.is_settled

  require is_feasible(roster.catchments, assignment.posts, other), post < other.size

  claim unsettled_part(other, is_settled, post) <= unsettled_part(roster.groups, is_settled, post)

  all = range_list(0, other.size)
  prove every own in other { sent_to(own, post) >= 0 }
  prove every own in roster.groups { sent_to(own, post) >= 0 }
  if assignment.marks.is_done[post] or not assignment.posts.has(post) {
    prove every village in 0..other.size {
      is_settled[village] or not goes_to(other[village], post)
    }

    prove every village in 0..other.size { unsettled_cell(other, is_settled, village, post) == 0 }
    prove unsettled_part(other, is_settled, post) == 0
  } else {
    prove every village in 0..other.size {
      not is_settled[village] or sent_to(roster.groups[village], post) == 0
    }

    prove unsettled_part(roster.groups, is_settled, post) == arriving(roster.groups, post)
    prove unsettled_part(other, is_settled, post) <= arriving(other, post)
  }
}

proof fn is_not_beaten(assignment: Assignment, other: [List<Group>]) {
  require is_feasible(assignment.roster.catchments, assignment.posts, other)
  claim total(other) <= assignment.roster.served

  groups = assignment.roster.groups
  is_settled = assignment.marks.is_settled
  all = range_list(0, groups.size)
  total_in_parts(groups, is_settled)
  total_in_parts(other, is_settled)
  prove every post in 0..groups.size {
    unsettled_part(other, is_settled, post) <= unsettled_part(groups, is_settled, post)
  } by {
    no_post_takes_more(assignment, other, post)
  }

  sum_le(all, at => settled_part(other, is_settled, at), at => settled_part(groups, is_settled, at))
  sum_le(
    all,
    at => unsettled_part(other, is_settled, at),
    at => unsettled_part(groups, is_settled, at),
  )
}
