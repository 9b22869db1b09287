// What it means to share people out among posts. These terms are for claims, and go only by the
// region and the call. In each, `shares` has a list for each village.
import ./coverage { Catchments }

// Some of a village's people, who go to the post at a site.
pub data Share { post: u32, people: u32, metres: u32 }

// How many of one village's people have a post.
pub spec fn leaving(own: [Share]) -> Int { own.sum(share => share.people) }

// How many of one village's people go to this post.
pub spec fn sent_to(own: [Share], post: Int) -> Int {
  own.sum(share => if share.post == post { share.people } else { 0 })
}

pub spec fn arriving(shares: [List<Share>], post: Int) -> Int {
  shares.sum(own => sent_to(own, post))
}

pub spec fn total(shares: [List<Share>]) -> Int { shares.sum(own => leaving(own)) }

// A village's own capacity, or else the call's.
pub spec fn capacity_of(catchments: Catchments, site: Int) -> Int {
  if catchments.region().villages.get(site) is some(village) and village.capacity is some(own) {
    own
  } else if catchments.capacity is some(usual) {
    usual
  } else {
    0
  }
}

// Whether nobody has two posts, or one that's out of reach, and no post is over its capacity.
pub spec fn is_sharing(catchments: Catchments, posts: [Size], shares: [List<Share>]) -> Bool {
  villages = catchments.region().villages
  shares.size == villages.size
    and (every village, own in shares { leaving(own) <= villages[village].population })
    and (every village, own in shares {
      every share in own {
        posts.has(Size(share.post)) and catchments.serves(share.post, village)
      }
    })
    and every post in posts { arriving(shares, post) <= capacity_of(catchments, post) }
}

// The largest number of people who can be shared out among the posts.
pub spec fn most_served(catchments: Catchments, posts: [Size]) -> Int {
  opaque
  most_up_to(catchments, posts, catchments.region().villages.sum(village => village.population))
}

spec fn most_up_to(catchments: Catchments, posts: [Size], people: Int) -> Int {
  decreases max(people, 0)

  if people <= 0 { return 0 }
  if can_serve(catchments, posts, people) {
    people
  } else {
    most_up_to(catchments, posts, people - 1)
  }
}

spec fn can_serve(catchments: Catchments, posts: [Size], people: Int) -> Bool {
  any shares: List<List<Share>> {
    is_sharing(catchments, posts, shares) and total(shares) == people
  }
}

// Whether no sharing out among the posts serves more than this many people.
pub spec fn none_serves_more(catchments: Catchments, posts: [Size], people: Int) -> Bool {
  every other: List<List<Share>> {
    if is_sharing(catchments, posts, other) { total(other) <= people }
  }
}

pub proof fn the_unbeaten_serves_most(
  catchments: Catchments,
  posts: [Size],
  shares: List<List<Share>>,
) {
  require is_sharing(catchments, posts, shares), none_serves_more(catchments, posts, total(shares))
  claim most_served(catchments, posts) == total(shares)

  villages = catchments.region().villages
  everyone = villages.sum(village => village.population)
  counts_down_to(catchments, posts, total(shares), everyone)
}

proof fn counts_down_to(catchments: Catchments, posts: [Size], most: Int, from: Int) {
  require can_serve(catchments, posts, most),
    none_serves_more(catchments, posts, most),
    0 <= most <= from
  decreases from
  claim most_up_to(catchments, posts, from) == most

  if from > most { counts_down_to(catchments, posts, most, from - 1) }
}
