// Assigns as many people as possible to the posts, as they open and close.
//
// A village is *settled* if a post with room could take its people, directly or along a chain.
// Everyone there has a post, and every post that an unsettled village can reach is full of people
// from unsettled villages. That's why no other roster could serve more.
part proofs/assignment

import ./coverage { Catchments, serving_is_mutual }
import ./roster { Roster, a_roster_is_feasible, goes_to }
import ./router { Router, skips_none }
import ./groups {
  Group, arriving, is_feasible, leaving, most_served, none_serves_more, sent_to,
  the_unbeaten_serves_most, total,
}
import ./transport { Trips }

pub type Assignment {
  pub readonly roster: Roster,
  pub readonly is_settled: List<Bool>,  // for each village
  is_done: List<Bool>,                  // for each post, whether its whole catchment was settled
  pub readonly posts: List<Size>,
  router: Router,
}
  claim @roster.is_for(@roster.catchments, @posts)
  claim are_marks_for(@roster, @is_settled, @is_done, [])
  claim every site, room in @roster.rooms { room == 0 or @is_done[site] }

// Whether the marks are true, apart from some posts that are yet to be marked as done.
spec fn are_marks_for(
  roster: Roster,
  is_settled: [Bool],
  is_done: [Bool],
  pending: [Size],
) -> Bool {
  is_settled.size == roster.groups.size
    and is_done.size == roster.groups.size
    and (every post in 0..is_done.size {
      every village in 0..is_settled.size {
        if is_done[post] and roster.catchments.serves(post, village) { is_settled[village] }
      }
    })
    and (every village, waiting in roster.waiting { not is_settled[village] or waiting == 0 })
    and every village, own in roster.groups {
      every group in own {
        not is_settled[village] or is_done[group.post] or pending.has(Size(group.post))
      }
    }
}

pub proof fn serves_the_most(assignment: Assignment) {
  spec catchments = assignment.roster.catchments

  claim assignment.roster.served == most_served(catchments, assignment.posts)
  claim none_serves_more(catchments, assignment.posts, assignment.roster.served)

  prove every other: List<List<Group>> {
    if is_feasible(catchments, assignment.posts, other) { total(other) <= assignment.roster.served }
  } by {
    is_not_beaten(assignment, other)
  }

  the_unbeaten_serves_most(catchments, assignment.posts, assignment.roster.groups)
}

// Starts with the existing posts.
pub fn Assignment.new(catchments: Catchments) -> Assignment {
  claim identical(result.roster.catchments, catchments), result.posts == catchments.region().posts

  posts = catchments.region().posts
  count = catchments.region().villages.size
  var roster = Roster(catchments), router = Router(count)
  var is_settled = List.filled(count, false), is_done = List.filled(count, false)
  for at, post in posts {
    invariant roster.is_for(catchments, posts[..at])

    roster.open(post)
  }

  router.fill(edit roster, is_settled, posts)
  settle(roster, edit is_settled, edit is_done, posts)
  Assignment { roster, is_settled, is_done, posts, router }
}

// Roughly how many walks it has looked at.
pub fn Assignment.effort(self) -> Int { @router.effort }

pub fn Assignment.open(edit self, site: Size) {
  claim identical(@roster.catchments, old @roster.catchments), @posts == old @posts + [site]

  @posts.push(site)
  @roster.open(site)
  @router.fill(edit @roster, @is_settled, [site])
  settle(@roster, edit @is_settled, edit @is_done, [site])
}

pub fn Assignment.close(edit self, site: Size) {
  claim identical(@roster.catchments, old @roster.catchments)
  claim every at, post in old @posts { post != site or @posts == (old @posts).without(at) }

  _ = @posts.remove(@posts.find(site) else panic("there's no post there"))

  // Its people can go elsewhere only if they were settled.
  if not @is_done[site] { return @roster.close(site) }

  // They usually find room nearby, or are cut off from any. So the marks are cleared only as far as
  // the search for room goes, until that has cost about as much as starting afresh would.
  was_done = copy @is_done
  catchment = @roster.catchments.of(site).map(walk => Size(walk.village))
  most_effort = @router.effort + 2 * @posts.size * catchment.size
  senders = catchment.filter(village => @roster.sends(village, site))
  var pending = List<Size>()
  unsettle(@roster, edit @is_settled, edit @is_done, edit pending, senders)
  @roster.close(site)
  loop {
    invariant identical(@roster.catchments, old @roster.catchments)
    invariant @roster.is_for(@roster.catchments, @posts)
    invariant are_marks_for(@roster, @is_settled, @is_done, pending)
    invariant every post, room in @roster.rooms { room == 0 or @is_done[post] or pending.has(post) }

    (villages, room) = @router.find_room(@roster, was_done, site, most_effort)
    if @router.effort >= most_effort {
      @is_settled = List.filled(@is_settled.size, false)
      @is_done = List.filled(@is_done.size, false)
      @router.fill(edit @roster, @is_settled, @posts)
      return settle(@roster, edit @is_settled, edit @is_done, @posts)
    }

    unsettle(@roster, edit @is_settled, edit @is_done, edit pending, villages)
    if room == 0 {
      return settle(@roster, edit @is_settled, edit @is_done, pending)
    }

    @router.fill(edit @roster, @is_settled, pending)
  }
}

// The posts that are full, and whose people couldn't go to one that has room, even along a chain.
pub fn Assignment.cut_off_posts(self) -> List<Size> { @posts.filter(post => not @is_done[post]) }

// How many more people would be served with a post at this site, by chains that go through no
// village that's skipped. The same number are served afterward as before, though they may be
// different people.
pub fn Assignment.gain_of(edit self, site: Size, is_skipped: fn(Size) -> Bool = skips_none) -> Int {
  served = @roster.served
  @roster.open(site)
  @router.fill(edit @roster, @is_settled, [site], is_skipped)
  gain = @roster.served - served
  @roster.close(site)
  gain
}

// Returns another roster for the same posts, in which people make these trips. It panics unless
// they serve as many.
pub fn Assignment.rearranged(self, trips: Trips) -> Roster {
  claim result.is_for(@roster.catchments, @posts), result.served == @roster.served

  var roster = Roster(@roster.catchments)
  for post in @posts {
    roster.open(post)
    for at, walk in @roster.catchments.of(post) {
      if trips.get((walk.village, post)) is some(people) { roster.admit(post, at, people) }
    }
  }

  if roster.served != @roster.served { panic("the trips leave out people who could be served") }
  roster
}

// Clears the marks of these villages. The posts that they can reach are then pending, and not done.
fn unsettle(
  roster: Roster,
  edit is_settled: [Bool],
  edit is_done: [Bool],
  edit pending: List<Size>,
  villages: [Size],
) {
  proved require are_marks_for(roster, is_settled, is_done, pending)
  claim are_marks_for(roster, is_settled, is_done, pending)
  claim every village in villages { is_settled.get(village) == false }
  claim keeps_pending(roster, is_done, pending, old is_done, old pending)

  for village in villages {
    invariant are_marks_for(roster, is_settled, is_done, pending)

    if not is_settled[village] { continue }
    sites = roster.catchments.of(village)
    for count, walk in sites {
      invariant are_marks_for(roster, is_settled, is_done, pending)
      invariant every done in sites[..count] { not is_done[done.village] }

      if is_done[walk.village] and roster.has_post(walk.village) { pending.push(walk.village) }
      is_done[walk.village] = false
    }

    prove every site in 0..is_done.size {
      roster.catchments.serves(site, village) == roster.catchments.serves(village, site)
    } by {
      serving_is_mutual(roster.catchments, site, village)
    }

    is_settled[village] = false
  }
}

// Whether each post that was done or pending is still one or the other.
spec fn keeps_pending(
  roster: Roster,
  is_done: [Bool],
  pending: [Size],
  was_done: [Bool],
  was_pending: [Size],
) -> Bool {
  is_done.size == was_done.size and every post, capacity in roster.capacities {
    if capacity > 0 and (was_done.get(post) == true or was_pending.has(post)) {
      is_done.get(post) == true or pending.has(post)
    }
  }
}

// Whether the post has room, or people from a settled village.
fn must_be_done(roster: Roster, is_settled: [Bool], post: Size) -> Bool {
  roster.rooms[post] > 0 or roster.catchments.of(post).any(walk => {
    is_settled[walk.village] and roster.sends(walk.village, post)
  })
}

// Marks the villages that those of `posts` which must be done could take people from. It panics if
// anyone is waiting there, since the router should have moved them.
fn settle(roster: Roster, edit is_settled: [Bool], edit is_done: [Bool], posts: [Size]) {
  proved require are_marks_for(roster, is_settled, is_done, posts)
  proved require every site, room in roster.rooms { room == 0 or is_done[site] or posts.has(site) }
  claim are_marks_for(roster, is_settled, is_done, [])
  claim every site, room in roster.rooms { room == 0 or is_done[site] }

  var pending = posts.filter(post => must_be_done(roster, is_settled, post))
  while pending.pop() is some(post) {
    invariant are_marks_for(roster, is_settled, is_done, pending)
    invariant every site, room in roster.rooms { room == 0 or is_done[site] or pending.has(site) }

    if is_done[post] { continue }
    walks = roster.catchments.of(post)
    for at, walk in walks {
      invariant are_marks_for(roster, is_settled, is_done, pending + [post])
      invariant every site, room in roster.rooms {
        room == 0 or is_done[site] or pending.has(site) or site == post
      }

      invariant every done in walks[..at] { is_settled[done.village] }

      if is_settled[walk.village] { continue }
      if roster.waiting[walk.village] > 0 { panic("more people could be served") }
      is_settled[walk.village] = true
      spec before = pending
      for count, group in roster.groups[walk.village] {
        invariant every site in before { pending.has(site) }
        invariant every done in roster.groups[walk.village][..count] {
          pending.has(Size(done.post))
        }

        pending.push(group.post)
      }
    }

    is_done[post] = true
  }
}
