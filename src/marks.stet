// Marks that show why no roster could serve more people.
//
// A village is *settled* if a post with room could take its people, directly or along a chain.
// Everyone there has a post. A post is *done* once every village in its reach is settled. Each of
// the other posts is full of people from unsettled villages, unless it's *pending*, which means
// that `settle` has yet to look at it.
import ./coverage { serving_is_mutual }
import ./roster { Roster }

pub type Marks {
  pub readonly is_settled: List<Bool>,  // for each village
  pub readonly is_done: List<Bool>,     // for each village, about the post there
  pub readonly pending: List<Size>,
}

pub spec fn Marks.are_true_of(self, roster: Roster) -> Bool { @hold_apart_from(@pending, roster) }

// Whether the marks would be true of the roster, if these were the pending posts.
spec fn Marks.hold_apart_from(self, posts: [Size], roster: Roster) -> Bool {
  @is_settled.size == roster.groups.size
    and @is_done.size == roster.groups.size
    and (every post in 0..@is_done.size {
      every village in 0..@is_settled.size {
        if @is_done[post] and roster.catchments.serves(post, village) { @is_settled[village] }
      }
    })
    and (every village, waiting in roster.waiting { not @is_settled[village] or waiting == 0 })
    and (every post, room in roster.rooms { room == 0 or @is_done[post] or posts.has(post) })
    and every village, own in roster.groups {
      every group in own {
        not @is_settled[village] or @is_done[group.post] or posts.has(Size(group.post))
      }
    }
}

// Starts with no village settled, and all of the posts pending.
pub fn Marks.new(villages: Size, posts: [Size]) -> Marks {
  unmarked = List.filled(villages, false)
  Marks { is_settled: unmarked, is_done: unmarked, pending: copy posts }
}

pub fn Marks.add_pending(edit self, post: Size) { @pending.push(post) }

// Clears the marks of these villages. The posts that they can reach are then pending, and not done.
pub fn Marks.unsettle(edit self, roster: Roster, villages: [Size]) {
  proved require @are_true_of(roster)
  claim @are_true_of(roster)
  claim every village in villages { @is_settled.get(village) == false }
  claim @keep_pending(old self, roster)

  for village in villages {
    invariant @are_true_of(roster)

    if not @is_settled[village] { continue }
    sites = roster.catchments.of(village)
    for count, walk in sites {
      invariant @are_true_of(roster)
      invariant every done in sites[..count] { not @is_done[done.village] }

      if @is_done[walk.village] and roster.has_post(walk.village) { @pending.push(walk.village) }
      @is_done[walk.village] = false
    }

    prove every site in 0..@is_done.size {
      roster.catchments.serves(site, village) == roster.catchments.serves(village, site)
    } by {
      serving_is_mutual(roster.catchments, site, village)
    }

    @is_settled[village] = false
  }
}

// Whether each post that was done or pending is still one or the other.
pub spec fn Marks.keep_pending(self, before: Marks, roster: Roster) -> Bool {
  @is_done.size == before.is_done.size and every post, capacity in roster.capacities {
    if capacity > 0 and (before.is_done.get(post) == true or before.pending.has(post)) {
      @is_done.get(post) == true or @pending.has(post)
    }
  }
}

// Marks the villages that the pending posts could take people from. It panics if anyone is waiting
// there, since the router should have moved them.
pub fn Marks.settle(edit self, roster: Roster) {
  proved require @are_true_of(roster)
  claim @are_true_of(roster), @pending.is_empty()

  @pending = @pending.filter(post => @must_be_done(roster, post))
  while @pending.pop() is some(post) {
    invariant @are_true_of(roster)

    if @is_done[post] { continue }
    walks = roster.catchments.of(post)
    for at, walk in walks {
      invariant @hold_apart_from(@pending + [post], roster)
      invariant every done in walks[..at] { @is_settled[done.village] }

      if @is_settled[walk.village] { continue }
      if roster.waiting[walk.village] > 0 { panic("more people could be served") }
      @is_settled[walk.village] = true
      spec before = @pending
      for count, group in roster.groups[walk.village] {
        invariant every site in before { @pending.has(site) }
        invariant every done in roster.groups[walk.village][..count] {
          @pending.has(Size(done.post))
        }

        @pending.push(group.post)
      }
    }

    @is_done[post] = true
  }
}

// Whether the post has room, or people from a settled village.
fn Marks.must_be_done(self, roster: Roster, post: Size) -> Bool {
  roster.rooms[post] > 0 or roster.catchments.of(post).any(walk => {
    @is_settled[walk.village] and roster.sends(walk.village, post)
  })
}
