// Finds the most useful sites for a call with a capacity. What a post gains then depends on whom
// the others could pass to it, so it's found by trying one there. Few sites need a trial, since
// opening a post never makes another site gain more.
import ./basins { Basins }
import ./assignment { Assignment }
import ./travel { Walk }

// Following chains for this many times the size of a site's catchment makes it worth keeping a
// basin.
const long_search = 100

pub type Trials {
  assignment: Assignment,  // among the plan's posts
  // at least as much as a post in each village would gain, or 0 if none may go there
  bounds: List<Int>,
  is_fresh: List<Bool>,     // whether the bound has been made exact for a swap, since it last rose
  has_gains: Bool = false,  // whether some site is known to gain somebody
  is_needed: List<Bool>,    // once none does, whether the post is known to be needed
  basins: Basins,
  own_effort: Int = 0,
}

// What to do with one of the plan's posts.
pub type Verdict = keep | remove | move_to(Size)

data Candidate { site: Size, gain: Int }

fn is_better(a: Candidate, b: Candidate) -> Bool {
  a.gain > b.gain or (a.gain == b.gain and a.site < b.site)
}

pub fn Trials.new(take assignment: Assignment) -> Trials {
  bounds = List.filled_by(assignment.marks.is_settled.size, site => {
    if is_open_to(assignment, site) { gain_range(assignment, site).1 } else { 0 }
  })

  unmarked = List.filled(bounds.size, false)
  Trials {
    assignment,
    bounds,
    is_fresh: unmarked,
    is_needed: unmarked,
    basins: Basins(bounds.size),
  }
}

// Roughly how many walks and sites it has looked at.
pub fn Trials.effort(self) -> Int { @own_effort + @assignment.effort() + @basins.effort }

// Whether a new post may go at this site.
fn is_open_to(assignment: Assignment, site: Size) -> Bool {
  assignment.roster.catchments.region().villages[site].can_host
    and not assignment.roster.has_post(site)
}

// The least and the most that a post here could gain. It can take those who are waiting, and taking
// anyone from a settled village wouldn't help.
fn gain_range(assignment: Assignment, site: Size) -> (Int, Int) {
  catchments = assignment.roster.catchments
  var waiting = 0, unsettled = 0
  for walk in catchments.of(site) {
    if assignment.marks.is_settled[walk.village] { continue }
    waiting += assignment.roster.waiting[walk.village]
    unsettled += catchments.region().villages[walk.village].population
  }

  capacity = catchments.capacity_at(site)
  (min(waiting, capacity), min(unsettled, capacity))
}

// Opens a post at the first of the sites that gain the most, if that's more than `to_beat`.
pub fn Trials.open_best(edit self, to_beat: Int) -> Size? {
  @own_effort += @bounds.size
  var candidates = List<Candidate>()
  for site, gain in @bounds {
    if gain > to_beat { candidates.push(Candidate { site, gain }) }
  }

  // A site that comes first by its real gain beats the others, whose numbers may be too high.
  var queue = Heap.of(candidates, is_better), is_exact = Set<Size>()
  while queue.pop(is_better) is some(Candidate { site, .. }) {
    if is_exact.has(site) {
      @assignment.open(site)
      @bounds[site] = 0
      @has_gains = false
      return site
    }

    if @tighten(site) { is_exact.add(site) }
    if @bounds[site] > to_beat {
      queue.push(Candidate { site, gain: @bounds[site] }, is_better)
    }
  }

  none
}

// Lowers the site's bound if there's a quick way to, and otherwise makes it exact. Returns whether
// it's known to be exact.
fn Trials.tighten(edit self, site: Size) -> Bool {
  walks = @assignment.roster.catchments.of(site).size
  @own_effort += walks
  bound = @bounds[site]
  (least, most) = gain_range(@assignment, site)
  @bounds[site] = min(bound, most)
  if @bounds[site] == least { return true }
  if @bounds[site] < bound { return false }

  effort = @effort()
  is_exact = @tighten_along_chains(site)
  if @bounds[site] < bound and @effort() - effort > long_search * walks {
    @basins.explore(@assignment, site, bound)
  }

  is_exact
}

fn Trials.tighten_along_chains(edit self, site: Size) -> Bool {
  bound = @bounds[site]
  @bounds[site] = @basins.most_gain(@assignment, site, bound)
  if @bounds[site] < bound { return false }

  // The chains may be too narrow for the people whom they lead to. After a trial that stays out of
  // the basins, they lead only to those whom it gained, and to the basins.
  least = @assignment.gain_of(site, village => @basins.most_from(village, bound) is not none)
  if least < bound { @bounds[site] = @basins.most_gain(@assignment, site, bound) }
  if @bounds[site] == least { return true }
  if @bounds[site] < bound { return false }
  @bounds[site] = @assignment.gain_of(site)
  true
}

// Moves the post at `site` to the best other site, if more people are served that way. Failing
// that, removes it if the other posts can serve as many without it.
pub fn Trials.reconsider(edit self, site: Size) -> Verdict {
  @own_effort += @bounds.size
  @has_gains = @has_gains or @finds_a_gain()
  if not @has_gains { return @remove_unless_needed(site) }

  var bounds_with_post = copy @bounds
  loss = @close(site)

  // A rival whose bound is out of date would need a trial against every post, so it's first tried
  // once beside them all. If it still gains more than the loss, there'll be a swap in any case.
  stale = @stale_rivals(loss)
  if not stale.is_empty() {
    @reopen(site, bounds_with_post)
    for rival in stale {
      while @bounds[rival] > loss and not @is_fresh[rival] { @is_fresh[rival] = @tighten(rival) }
      if @bounds[rival] > loss { break }
    }

    bounds_with_post = copy @bounds
    _ = @close(site)
  }

  if @open_best(to_beat: loss) is some(better) {
    @bounds[site] = loss
    for other, bound in @bounds {
      if bound > bounds_with_post[other] { @is_fresh[other] = false }
    }

    return :move_to(better)
  }

  if loss == 0 { return :remove }
  @reopen(site, bounds_with_post)
  :keep
}

// Whether a post at some site would gain somebody.
fn Trials.finds_a_gain(edit self) -> Bool {
  for site in 0..@bounds.size {
    while @bounds[site] > 0 {
      if @tighten(site) and @bounds[site] > 0 { return true }
    }
  }

  false
}

// Once no site gains anybody, no swap can, and removing a post never changes that. Nor does it make
// another post any less needed.
fn Trials.remove_unless_needed(edit self, site: Size) -> Verdict {
  if @is_needed[site] or is_only_post_for_some(@assignment, site) { return :keep }
  loss = @close(site)
  if loss == 0 { return :remove }

  // With this post, those that are now cut off have at most this much room to spare between them.
  // Finding that out can take a search of the whole region, so it has to serve for them all.
  spare = @assignment.roster.catchments.capacity_at(site) - loss
  for post in @assignment.cut_off_posts() {
    if @assignment.roster.capacities[post] > spare { @is_needed[post] = true }
  }

  @assignment.open(site)
  :keep
}

// Whether the post serves a village that can reach no other.
fn is_only_post_for_some(assignment: Assignment, site: Size) -> Bool {
  roster = assignment.roster
  roster.catchments.of(site).any(walk => {
    roster.sends(walk.village, site)
      and not roster.catchments.of(walk.village)
        .any(way => way.village != site and roster.has_post(way.village))
  })
}

// Closes the post, and returns how many fewer people are served. If no site could beat that, the
// bounds are left as they are, since the post will be reopened or wasn't needed.
fn Trials.close(edit self, site: Size) -> Int {
  served = @assignment.roster.served
  @assignment.close(site)
  @basins.forget()
  loss = served - @assignment.roster.served
  if @might_beat(loss) { @raise_bounds(site, loss) }
  loss
}

fn Trials.reopen(edit self, site: Size, bounds_with_post: [Int]) {
  @assignment.open(site)
  for other, edit bound in @bounds { bound = min(bound, bounds_with_post[other]) }
}

// A site can only replace a post if it would help beside that post too, and is large enough.
fn Trials.might_beat(self, loss: Int) -> Bool {
  for site, bound in @bounds {
    if bound > 0 and @assignment.roster.catchments.capacity_at(site) > loss { return true }
  }

  false
}

// The sites that might gain more than `loss`, and whose bounds aren't fresh.
fn Trials.stale_rivals(self, loss: Int) -> List<Size> {
  var rivals = List<Size>()
  for site, bound in @bounds {
    if bound > loss and not @is_fresh[site] and gain_range(@assignment, site).1 > loss {
      rivals.push(site)
    }
  }

  rivals
}

// Allows for the closing of a post. A site may now gain up to `loss` more, but only if a chain of
// unsettled villages and posts leads to it from the one that closed. Paths go both ways, so the
// sites that can serve a village are its own catchment.
fn Trials.raise_bounds(edit self, closed: Size, loss: Int) {
  roster = @assignment.roster
  var is_visited = copy @assignment.marks.is_settled, is_raised = List.filled(@bounds.size, false)
  var posts: List<Size> = [closed]
  while posts.pop() is some(post) {
    for walk in roster.catchments.of(post) {
      if replace(edit is_visited[walk.village], true) { continue }
      @own_effort += roster.catchments.of(walk.village).size
      for Walk { village: site, .. } in roster.catchments.of(walk.village) {
        if replace(edit is_raised[site], true) { continue }
        if roster.has_post(site) {
          posts.push(site)
        } else if is_open_to(@assignment, site) {
          @bounds[site] = min(@bounds[site] + loss, roster.catchments.capacity_at(site))
        }
      }
    }
  }
}
