// Why the posts' lists have everyone who is served, once each.
part of protocol

proof fn one_more_village(roster: Roster, at: Size, site: Int, before: [Served], after: [Served]) {
  require at < roster.groups.size
  require tell_served(before, roster.catchments, roster.groups, site, at)
  require before.sum(each => each.people) == arriving(roster.groups[..at], site)
  require adds_group(
    before,
    after,
    roster.catchments.region().villages[at].name,
    roster.groups[at],
    site,
  )
  claim tell_served(after, roster.catchments, roster.groups, site, at + 1)
  claim after.sum(each => each.people) == arriving(roster.groups[..at + 1], site)

  own = roster.groups[at]
  prove every i, group in own { sent_to(own, group.post) == group.people } by {
    a_group_is_all_that_is_sent(own, i)
  }

  prove goes_to(own, site) or sent_to(own, site) == 0
}

proof fn a_group_is_all_that_is_sent(own: [Group], at: Size) {
  require name_each_post_once(own), at < own.size
  claim sent_to(own, own[at].post) == own[at].people
}

proof fn posts_take_everyone(roster: Roster, posts: [Size]) {
  require roster.is_for(roster.catchments, posts)
  claim posts.sum(post => arriving(roster.groups, post)) == roster.served

  prove every own in roster.groups { leaving(own) == posts.sum(post => sent_to(own, post)) } by {
    leaving_for_posts(own, posts)
  }

  sum_by_rows_or_columns(
    roster.groups,
    posts,
    (own, post) => sent_to(own, post),
    own => leaving(own),
    post => arriving(roster.groups, post),
  )
}

proof fn leaving_for_posts(own: [Group], posts: [Size]) {
  require every group in own { posts.has(Size(group.post)) }
  require every i, post in posts {
    every j in 0..i { posts[j] != post }
  }

  decreases own.size
  claim leaving(own) == posts.sum(post => sent_to(own, post))

  if own.last() is some(last) and posts.find(Size(last.post)) is some(at) {
    others = own[..own.size - 1]
    leaving_for_posts(others, posts)

    // The last group counts toward just one post.
    sum_differs_at(posts, at, post => sent_to(others, post), post => sent_to(own, post))
  }
}
