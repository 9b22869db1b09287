// Why no sharing out beats the roster. Count the settled villages' people by village, and the rest
// by post: the roster has as many as is possible in each of those terms.
part of sharing

spec fn settled_part(shares: [List<Share>], is_settled: [Bool], village: Int) -> Int {
  if is_settled.get(village) == true and shares.get(village) is some(own) {
    leaving(own)
  } else {
    0
  }
}

spec fn unsettled_cell(shares: [List<Share>], is_settled: [Bool], village: Int, post: Int) -> Int {
  if is_settled.get(village) == false and shares.get(village) is some(own) {
    sent_to(own, post)
  } else {
    0
  }
}

spec fn unsettled_part(shares: [List<Share>], is_settled: [Bool], post: Int) -> Int {
  range_list(0, shares.size).sum(village => unsettled_cell(shares, is_settled, village, post))
}

proof fn leaving_by_post(own: [Share], count: Int) {
  require every share in own { share.post < count }
  decreases own.size
  claim leaving(own) == range_list(0, count).sum(post => sent_to(own, post))

  if own.last() is some(last) {
    others = own[..own.size - 1]
    leaving_by_post(others, count)
    sum_differs_at(
      range_list(0, count),
      last.post,
      post => sent_to(others, post),
      post => sent_to(own, post),
    )
  }
}

proof fn total_in_parts(shares: [List<Share>], is_settled: [Bool]) {
  require is_settled.size == shares.size
  require every own in shares {
    every share in own { share.post < shares.size }
  }

  claim total(shares)
    == range_list(0, shares.size).sum(village => settled_part(shares, is_settled, village))
      + range_list(0, shares.size).sum(post => unsettled_part(shares, is_settled, post))

  all = range_list(0, shares.size)
  prove every village in 0..shares.size {
    leaving(shares[village]) - settled_part(shares, is_settled, village)
      == all.sum(post => unsettled_cell(shares, is_settled, village, post))
  } by {
    leaving_by_post(shares[village], shares.size)
  }

  sum_by_rows_or_columns(
    all,
    all,
    (village, post) => unsettled_cell(shares, is_settled, village, post),
    village => (if shares.get(village) is some(own) { leaving(own) } else { 0 })
      - settled_part(shares, is_settled, village),
    post => unsettled_part(shares, is_settled, post),
  )
}

proof fn no_post_takes_more(sharing: Sharing, other: [List<Share>], post: Size) {
  spec roster = sharing.roster
  spec is_settled = sharing.is_settled

  require is_sharing(roster.catchments, sharing.posts, other), post < other.size

  claim unsettled_part(other, is_settled, post) <= unsettled_part(roster.shares, is_settled, post)

  all = range_list(0, other.size)
  prove every own in other { sent_to(own, post) >= 0 }
  prove every own in roster.shares { sent_to(own, post) >= 0 }
  if sharing.is_done[post] or not sharing.posts.has(post) {
    prove every village in 0..other.size {
      is_settled[village] or not goes_to(other[village], post)
    }

    prove every village in 0..other.size { unsettled_cell(other, is_settled, village, post) == 0 }
    prove unsettled_part(other, is_settled, post) == 0
  } else {
    prove every village in 0..other.size {
      not is_settled[village] or sent_to(roster.shares[village], post) == 0
    }

    prove unsettled_part(roster.shares, is_settled, post) == arriving(roster.shares, post)
    prove unsettled_part(other, is_settled, post) <= arriving(other, post)
  }
}

proof fn is_not_beaten(sharing: Sharing, other: [List<Share>]) {
  require is_sharing(sharing.roster.catchments, sharing.posts, other)
  claim total(other) <= sharing.roster.served

  shares = sharing.roster.shares
  is_settled = sharing.is_settled
  all = range_list(0, shares.size)
  total_in_parts(shares, is_settled)
  total_in_parts(other, is_settled)
  prove every post in 0..shares.size {
    unsettled_part(other, is_settled, post) <= unsettled_part(shares, is_settled, post)
  } by {
    no_post_takes_more(sharing, other, post)
  }

  sum_le(all, at => settled_part(other, is_settled, at), at => settled_part(shares, is_settled, at))
  sum_le(
    all,
    at => unsettled_part(other, is_settled, at),
    at => unsettled_part(shares, is_settled, at),
  )
}
