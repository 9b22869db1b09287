// What it means to assign people to posts. These terms are for claims, and go only by the
// region and the call. In each, `groups` has a list for each village.
import ./coverage { Catchments }

// Some of a village's people, who go to the post at a site.
pub data Group { post: u32, people: u32, metres: u32 }

// How many of one village's people have a post.
pub spec fn leaving(own: [Group]) -> Int { own.sum(group => group.people) }

// How many of one village's people go to this post.
pub spec fn sent_to(own: [Group], post: Int) -> Int {
  own.sum(group => if group.post == post { group.people } else { 0 })
}

pub spec fn arriving(groups: [List<Group>], post: Int) -> Int {
  groups.sum(own => sent_to(own, post))
}

pub spec fn total(groups: [List<Group>]) -> Int { groups.sum(own => leaving(own)) }

// A village's own capacity, or else the call's.
pub spec fn capacity_of(catchments: Catchments, site: Int) -> Int {
  if catchments.region().villages.get(site) is some(village) and village.capacity is some(own) {
    own
  } else if catchments.capacity is some(usual) {
    usual
  } else {
    0
  }
}

// Whether nobody has two posts, or one that's out of reach, and no post is over its capacity.
pub spec fn is_feasible(catchments: Catchments, posts: [Size], groups: [List<Group>]) -> Bool {
  villages = catchments.region().villages
  groups.size == villages.size
    and (every village, own in groups { leaving(own) <= villages[village].population })
    and (every village, own in groups {
      every group in own {
        posts.has(Size(group.post)) and catchments.serves(group.post, village)
      }
    })
    and every post in posts { arriving(groups, post) <= capacity_of(catchments, post) }
}

// The largest number of people who can be assigned to the posts.
pub spec fn most_served(catchments: Catchments, posts: [Size]) -> Int {
  opaque
  most_up_to(catchments, posts, catchments.region().villages.sum(village => village.population))
}

spec fn most_up_to(catchments: Catchments, posts: [Size], people: Int) -> Int {
  decreases max(people, 0)

  if people <= 0 { return 0 }
  if can_serve(catchments, posts, people) {
    people
  } else {
    most_up_to(catchments, posts, people - 1)
  }
}

spec fn can_serve(catchments: Catchments, posts: [Size], people: Int) -> Bool {
  any groups: List<List<Group>> {
    is_feasible(catchments, posts, groups) and total(groups) == people
  }
}

// Whether no assignment to the posts serves more than this many people.
pub spec fn none_serves_more(catchments: Catchments, posts: [Size], people: Int) -> Bool {
  every other: List<List<Group>> {
    if is_feasible(catchments, posts, other) { total(other) <= people }
  }
}

pub proof fn the_unbeaten_serves_most(
  catchments: Catchments,
  posts: [Size],
  groups: List<List<Group>>,
) {
  require is_feasible(catchments, posts, groups), none_serves_more(catchments, posts, total(groups))
  claim most_served(catchments, posts) == total(groups)

  villages = catchments.region().villages
  everyone = villages.sum(village => village.population)
  counts_down_to(catchments, posts, total(groups), everyone)
}

proof fn counts_down_to(catchments: Catchments, posts: [Size], most: Int, from: Int) {
  require can_serve(catchments, posts, most),
    none_serves_more(catchments, posts, most),
    0 <= most <= from
  decreases from
  claim most_up_to(catchments, posts, from) == most

  if from > most { counts_down_to(catchments, posts, most, from - 1) }
}
