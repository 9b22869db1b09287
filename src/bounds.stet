// Keeps a *bound* for each site, which is at least as much as a post there would gain. Opening a
// post never makes another site gain more, so a bound lasts until one closes, and few sites need a
// trial.
//
// That's so as long as posts open and close only by these methods.
import ./assignment { Assignment }
import ./basins { Basins }
import ./travel { Walk }

// Following chains for this many times the size of a site's catchment makes it worth keeping a
// basin.
const long_search = 100

pub type Bounds {
  pub readonly most_gains: List<Int>,  // each site's bound, which is 0 if no post may go there
  // Whether a bound has been refreshed since it last rose. It may be too high all the same, if a
  // post has opened since, so this only says which bounds are worth refreshing.
  is_fresh: List<Bool>,
  has_seen_gain: Bool = false,  // whether some site was seen to gain somebody, since a post opened
  basins: Basins,
  own_effort: Int = 0,
}

// A post that has been closed, so that `loss` fewer people are served. Until it's reopened or left
// closed, the bounds can only be trusted to say which sites might gain more than that.
pub unique type Vacancy {
  site: Size,
  pub readonly loss: Int,
  bounds_before: List<Int>,
  has_raised_bounds: Bool,
} must finish

// What tightening has left a bound as: just what the site would gain, or else lower than it was.
type Tightened = exact | lower

data Candidate { site: Size, gain: Int }

fn is_better(a: Candidate, b: Candidate) -> Bool {
  a.gain > b.gain or (a.gain == b.gain and a.site < b.site)
}

pub fn Bounds.new(assignment: Assignment) -> Bounds {
  count = assignment.roster.groups.size
  most_gains = List.filled_by(count, site => {
    if is_open_to(assignment, site) { gain_range(assignment, site).1 } else { 0 }
  })

  Bounds { most_gains, is_fresh: List.filled(count, false), basins: Basins(count) }
}

// Roughly how many walks and sites it has looked at, besides those that the assignment counts.
pub fn Bounds.effort(self) -> Int { @own_effort + @basins.effort }

// Whether a new post may go at this site.
fn is_open_to(assignment: Assignment, site: Size) -> Bool {
  assignment.roster.catchments.region().villages[site].can_host
    and not assignment.roster.has_post(site)
}

// The least and the most that a post here could gain. It can take those who are waiting, and taking
// anyone from a settled village wouldn't help.
fn gain_range(assignment: Assignment, site: Size) -> (Int, Int) {
  catchments = assignment.roster.catchments
  var waiting = 0, unsettled = 0
  for walk in catchments.of(site) {
    if assignment.marks.is_settled[walk.village] { continue }
    waiting += assignment.roster.waiting[walk.village]
    unsettled += catchments.region().villages[walk.village].population
  }

  capacity = catchments.capacity_at(site)
  (min(waiting, capacity), min(unsettled, capacity))
}

// Opens a post at the first of the sites that gain the most, if that's more than `to_beat`.
pub fn Bounds.open_best(edit self, edit assignment: Assignment, to_beat: Int) -> Size? {
  @own_effort += @most_gains.size
  var candidates = List<Candidate>()
  for site, gain in @most_gains {
    if gain > to_beat { candidates.push(Candidate { site, gain }) }
  }

  // A site that comes first by its real gain beats the others, whose numbers may be too high.
  var queue = Heap.of(candidates, is_better), is_exact = Set<Size>()
  while queue.pop(is_better) is some(Candidate { site, .. }) {
    if is_exact.has(site) {
      assignment.open(site)
      @most_gains[site] = 0
      @has_seen_gain = false
      return site
    }

    if @tighten(edit assignment, site) is :exact { is_exact.add(site) }
    if @most_gains[site] > to_beat {
      queue.push(Candidate { site, gain: @most_gains[site] }, is_better)
    }
  }

  none
}

// Whether a post at some site would gain somebody.
pub fn Bounds.finds_a_gain(edit self, edit assignment: Assignment) -> Bool {
  if @has_seen_gain { return true }
  for site in 0..@most_gains.size {
    while @most_gains[site] > 0 {
      if @tighten(edit assignment, site) is :exact and @most_gains[site] > 0 {
        @has_seen_gain = true
        return true
      }
    }
  }

  false
}

// Lowers the site's bound if there's a quick way to, and otherwise makes it exact. It may move
// people between posts, but leaves the same posts serving as many.
fn Bounds.tighten(edit self, edit assignment: Assignment, site: Size) -> Tightened {
  claim result is :exact or @most_gains[site] < (old @most_gains)[site]

  walks = assignment.roster.catchments.of(site).size
  @own_effort += walks
  bound = @most_gains[site]
  (least, most) = gain_range(assignment, site)
  @most_gains[site] = min(bound, most)
  if @most_gains[site] == least { return :exact }
  if @most_gains[site] < bound { return :lower }

  before = @effort() + assignment.effort()
  tightened = @tighten_along_chains(edit assignment, site)
  spent = @effort() + assignment.effort() - before
  if @most_gains[site] < bound and spent > long_search * walks {
    @basins.explore(assignment, site, bound)
  }

  tightened
}

fn Bounds.tighten_along_chains(edit self, edit assignment: Assignment, site: Size) -> Tightened {
  bound = @most_gains[site]
  @most_gains[site] = @basins.most_gain(assignment, site, bound)
  if @most_gains[site] < bound { return :lower }

  // The chains may be too narrow for the people whom they lead to. After a trial that stays out of
  // the basins, they lead only to those whom it gained, and to the basins.
  least = assignment.gain_of(site, village => @basins.most_from(village, bound) is not none)
  if least < bound {
    @most_gains[site] = @basins.most_gain(assignment, site, bound)
  }

  if @most_gains[site] == least { return :exact }
  if @most_gains[site] < bound { return :lower }
  @most_gains[site] = assignment.gain_of(site)
  :exact
}

// The sites that might gain more than the vacancy's loss, and whose bounds aren't fresh.
pub fn Bounds.stale_rivals(self, assignment: Assignment, vacancy: Vacancy) -> List<Size> {
  loss = vacancy.loss
  var rivals = List<Size>()
  for site, bound in @most_gains {
    if bound > loss and not @is_fresh[site] and gain_range(assignment, site).1 > loss {
      rivals.push(site)
    }
  }

  rivals
}

// Tightens the bounds of these sites in turn, until one is seen to gain more than `to_beat`.
pub fn Bounds.refresh(edit self, edit assignment: Assignment, sites: [Size], to_beat: Int) {
  for site in sites {
    while @most_gains[site] > to_beat and not @is_fresh[site] {
      @is_fresh[site] = @tighten(edit assignment, site) is :exact
    }

    if @most_gains[site] > to_beat { return }
  }
}

pub fn Bounds.close(edit self, edit assignment: Assignment, site: Size) -> Vacancy {
  bounds_before = copy @most_gains
  served = assignment.roster.served
  assignment.close(site)
  @basins.forget()
  loss = served - assignment.roster.served

  // If no site could beat the loss, the post will be reopened or wasn't needed.
  has_raised_bounds = @might_beat(assignment, loss)
  if has_raised_bounds { @raise(assignment, site, loss) }
  Vacancy { site, loss, bounds_before, has_raised_bounds }
}

pub fn Bounds.reopen(edit self, edit assignment: Assignment, take vacancy: Vacancy) {
  Vacancy { site, bounds_before, .. } = take vacancy
  assignment.open(site)
  for other, edit bound in @most_gains { bound = min(bound, bounds_before[other]) }
}

// This is for a post that wasn't needed, or that a better one has replaced.
pub fn Bounds.leave_closed(edit self, take vacancy: Vacancy) {
  require vacancy.loss == 0 or vacancy.has_raised_bounds

  Vacancy { site, loss, bounds_before, .. } = take vacancy
  @most_gains[site] = loss
  for other, bound in @most_gains {
    if bound > bounds_before[other] { @is_fresh[other] = false }
  }
}

// A site can only replace a post if it would help beside that post too, and is large enough.
fn Bounds.might_beat(self, assignment: Assignment, loss: Int) -> Bool {
  for site, bound in @most_gains {
    if bound > 0 and assignment.roster.catchments.capacity_at(site) > loss { return true }
  }

  false
}

// Allows for the closing of a post. A site may now gain up to `loss` more, but only if a chain of
// unsettled villages and posts leads to it from the one that closed. Paths go both ways, so the
// sites that can serve a village are its own catchment.
fn Bounds.raise(edit self, assignment: Assignment, closed: Size, loss: Int) {
  roster = assignment.roster
  var is_visited = copy assignment.marks.is_settled
  var is_raised = List.filled(@most_gains.size, false)
  var posts: List<Size> = [closed]
  while posts.pop() is some(post) {
    for walk in roster.catchments.of(post) {
      if replace(edit is_visited[walk.village], true) { continue }
      @own_effort += roster.catchments.of(walk.village).size
      for Walk { village: site, .. } in roster.catchments.of(walk.village) {
        if replace(edit is_raised[site], true) { continue }
        if roster.has_post(site) {
          posts.push(site)
        } else if is_open_to(assignment, site) {
          @most_gains[site] = min(@most_gains[site] + loss, roster.catchments.capacity_at(site))
        }
      }
    }
  }
}
