// Assigns as many people as possible to the posts, as they open and close. The router moves people,
// and the marks show that no other roster could serve more.
part proofs/assignment

import ./coverage { Catchments }
import ./groups {
  Group, arriving, is_feasible, leaving, most_served, none_serves_more, sent_to,
  the_unbeaten_serves_most, total,
}
import ./marks { Marks }
import ./roster { Roster, a_roster_is_feasible, goes_to }
import ./router { Router, skips_none }
import ./transport { Trips }

pub type Assignment {
  pub readonly roster: Roster,
  pub readonly marks: Marks,
  pub readonly posts: List<Size>,
  router: Router,
}
  claim @roster.is_for(@roster.catchments, @posts)
  claim @marks.are_true_of(@roster), @marks.pending.is_empty()

pub proof fn serves_the_most(assignment: Assignment) {
  spec catchments = assignment.roster.catchments

  claim assignment.roster.served == most_served(catchments, assignment.posts)
  claim none_serves_more(catchments, assignment.posts, assignment.roster.served)

  prove every other: List<List<Group>> {
    if is_feasible(catchments, assignment.posts, other) { total(other) <= assignment.roster.served }
  } by {
    is_not_beaten(assignment, other)
  }

  the_unbeaten_serves_most(catchments, assignment.posts, assignment.roster.groups)
}

// Starts with the existing posts.
pub fn Assignment.new(catchments: Catchments) -> Assignment {
  claim identical(result.roster.catchments, catchments), result.posts == catchments.region().posts

  posts = catchments.region().posts
  var roster = Roster(catchments), router = Router(catchments.region().villages.size)
  for post in posts { roster.open(post) }

  marks = fill_and_mark_afresh(edit roster, edit router, posts)
  Assignment { roster, marks, posts, router }
}

// Fills all of the posts, and works out their marks from nothing.
fn fill_and_mark_afresh(edit roster: Roster, edit router: Router, posts: [Size]) -> Marks {
  proved require roster.is_for(roster.catchments, posts)
  claim roster.is_for(old roster.catchments, posts)
  claim result.are_true_of(roster), result.pending.is_empty()

  var marks = Marks(roster.groups.size, posts)
  router.fill(edit roster, marks.is_settled, posts)
  marks.settle(roster)
  marks
}

// Roughly how many walks it has looked at.
pub fn Assignment.effort(self) -> Int { @router.effort }

pub fn Assignment.open(edit self, site: Size) {
  claim identical(@roster.catchments, old @roster.catchments), @posts == old @posts + [site]

  @posts.push(site)
  @roster.open(site)
  @marks.add_pending(site)
  @router.fill(edit @roster, @marks.is_settled, [site])
  @marks.settle(@roster)
}

pub fn Assignment.close(edit self, site: Size) {
  claim identical(@roster.catchments, old @roster.catchments)
  claim every at, post in old @posts { post != site or @posts == (old @posts).without(at) }

  _ = @posts.remove(@posts.find(site) else panic("there's no post there"))

  // Its people can go elsewhere only if they were settled.
  if not @marks.is_done[site] { return @roster.close(site) }

  // They usually find room nearby, or are cut off from any. So that's tried first, until it has
  // cost about as much as starting afresh, which goes through each post's catchment to fill and to
  // mark.
  effort = 2 * @posts.size * @roster.catchments.of(site).size
  if not close_and_look_nearby(edit @roster, edit @marks, edit @router, site, effort) {
    @marks = fill_and_mark_afresh(edit @roster, edit @router, @posts)
  }
}

// Closes a post that's done, and finds room for its people, clearing marks only as far as that
// search goes. Returns false if it gave up after this much effort, with the post closed.
fn close_and_look_nearby(
  edit roster: Roster,
  edit marks: Marks,
  edit router: Router,
  site: Size,
  effort: Int,
) -> Bool {
  proved require marks.are_true_of(roster)
  claim identical(roster.catchments, old roster.catchments), site < roster.capacities.size
  claim roster.capacities == (old roster.capacities).with_item_at(site, 0)
  claim if result { marks.are_true_of(roster) and marks.pending.is_empty() }

  was_done = copy marks.is_done
  most_effort = router.effort + effort
  catchment = roster.catchments.of(site).map(walk => Size(walk.village))
  senders = catchment.filter(village => roster.sends(village, site))
  marks.unsettle(roster, senders)
  prove every village, own in roster.groups {
    not goes_to(own, site) or not marks.is_settled[village]
  }

  roster.close(site)
  loop {
    invariant identical(roster.catchments, old roster.catchments)
    invariant roster.capacities == (old roster.capacities).with_item_at(site, 0)
    invariant marks.are_true_of(roster)

    (villages, room) = router.find_room(roster, was_done, site, most_effort)
    if router.effort >= most_effort { return false }
    marks.unsettle(roster, villages)
    if room == 0 { break }
    router.fill(edit roster, marks.is_settled, marks.pending)
  }

  marks.settle(roster)
  true
}

// The posts that are full, and whose people couldn't go to one that has room, even along a chain.
pub fn Assignment.cut_off_posts(self) -> List<Size> {
  @posts.filter(post => not @marks.is_done[post])
}

// How many more people would be served with a post at this site, by chains that go through no
// village that's skipped. The same number are served afterward as before, though they may be
// different people.
pub fn Assignment.gain_of(edit self, site: Size, is_skipped: fn(Size) -> Bool = skips_none) -> Int {
  served = @roster.served
  @roster.open(site)
  @router.fill(edit @roster, @marks.is_settled, [site], is_skipped)
  gain = @roster.served - served
  @roster.close(site)
  gain
}

// Returns another roster for the same posts, in which people make these trips. It panics unless
// they serve as many.
pub fn Assignment.rearranged(self, trips: Trips) -> Roster {
  claim result.is_for(@roster.catchments, @posts), result.served == @roster.served

  var roster = Roster(@roster.catchments)
  for post in @posts {
    roster.open(post)
    for at, walk in @roster.catchments.of(post) {
      if trips.get((walk.village, post)) is some(people) { roster.admit(post, at, people) }
    }
  }

  if roster.served != @roster.served { panic("the trips leave out people who could be served") }
  roster
}
