// Shares out as many people as possible among the posts, as they open and close.
//
// A village is *settled* if a post with room could take its people, directly or along a chain.
// Everyone there has a post, and every post that an unsettled village can reach is full of people
// from unsettled villages. That's why no other roster could serve more.
import ./coverage { Catchments }
import ./roster { Roster }
import ./router { Router }
import ./transport { Trips }

pub type Sharing {
  pub readonly roster: Roster,
  pub readonly is_settled: List<Bool>,  // for each village
  pub readonly is_done: List<Bool>,     // for each post, whether its whole catchment was settled
  posts: List<Size>,
  router: Router,
}

// Starts with the existing posts.
pub fn Sharing.new(catchments: Catchments) -> Sharing {
  posts = catchments.region().posts
  count = catchments.region().villages.size
  var roster = Roster(catchments), router = Router(count)
  var is_settled = List.filled(count, false), is_done = List.filled(count, false)
  for post in posts { roster.open(post) }
  router.fill(edit roster, is_settled, posts)
  settle(roster, edit is_settled, edit is_done, posts)
  Sharing { roster, is_settled, is_done, posts, router }
}

// Roughly how many walks it has looked at.
pub fn Sharing.effort(self) -> Int { @router.effort }

pub fn Sharing.open(edit self, site: Size) {
  @posts.push(site)
  @roster.open(site)
  @router.fill(edit @roster, @is_settled, [site])
  settle(@roster, edit @is_settled, edit @is_done, [site])
}

pub fn Sharing.close(edit self, site: Size) {
  @posts.retain(post => post != site)
  @roster.close(site)

  // Its people can go elsewhere only if they were settled, and then any other village may not be.
  if @is_done[site] {
    @is_settled = List.filled(@is_settled.size, false)
    @is_done = List.filled(@is_done.size, false)
    @router.fill(edit @roster, @is_settled, @posts)
    settle(@roster, edit @is_settled, edit @is_done, @posts)
  }
}

// How many more people would be served with a post at this site. The same number are served
// afterward as before, though they may be different people.
pub fn Sharing.gain_of(edit self, site: Size) -> Int {
  served = @roster.served
  @roster.open(site)
  @router.fill(edit @roster, @is_settled, [site])
  gain = @roster.served - served
  @roster.close(site)
  gain
}

// Returns another roster for the same posts, in which people make these trips. It panics unless
// they serve as many.
pub fn Sharing.rearranged(self, trips: Trips) -> Roster {
  var roster = Roster(@roster.catchments)
  for post in @posts {
    roster.open(post)
    for at, walk in @roster.catchments.of(post) {
      if trips.get((walk.village, post)) is some(people) { roster.admit(post, at, people) }
    }
  }

  if roster.served != @roster.served { panic("the trips leave out people who could be served") }
  roster
}

// Marks the villages that those of `posts` with room could take people from. It panics if anyone is
// waiting there, since the router should have moved them.
fn settle(roster: Roster, edit is_settled: [Bool], edit is_done: [Bool], posts: [Size]) {
  var pending = posts.filter(post => roster.rooms[post] > 0)
  while pending.pop() is some(post) {
    if is_done[post] { continue }
    for walk in roster.catchments.of(post) {
      if is_settled[walk.village] { continue }
      if roster.waiting[walk.village] > 0 { panic("more people could be served") }
      is_settled[walk.village] = true
      for share in roster.shares[walk.village] { pending.push(share.post) }
    }

    is_done[post] = true
  }
}
