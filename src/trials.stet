// Finds the most useful sites for a call with a capacity. What a post gains then depends on whom
// the others could pass to it, so it's found by trying one there.
import ./assignment { Assignment }
import ./bounds { Bounds, Vacancy }

pub type Trials {
  assignment: Assignment,  // to the plan's posts
  phase: Phase,
  own_effort: Int = 0,
}

// Once no site gains anybody, no swap can either, and all that's left is to prune the needless
// posts. That never lets a site gain again, or makes another post any less needed. So the search
// never goes back to improving, and a post that's known to be needed stays so.
type Phase = improving(Bounds) | pruning(is_known_needed: List<Bool>)

// What to do with one of the plan's posts.
pub type Verdict = keep | remove | move_to(Size)

pub fn Trials.new(take assignment: Assignment) -> Trials {
  phase = Phase.improving(Bounds(assignment))
  Trials { assignment, phase }
}

// Roughly how many walks and sites it has looked at.
pub fn Trials.effort(self) -> Int {
  @own_effort
    + @assignment.effort()
    + if @phase is :improving(bounds) { bounds.effort() } else { 0 }
}

// Opens a post at the first of the sites that gain the most, if any gains somebody.
pub fn Trials.open_best(edit self) -> Size? {
  match edit @phase {
    :improving(bounds) => bounds.open_best(edit @assignment, to_beat: 0)
    :pruning(_) => none
  }
}

// Moves the post at `site` to the best other site, if more people are served that way. Failing
// that, removes it if the other posts can serve as many without it.
pub fn Trials.reconsider(edit self, site: Size) -> Verdict {
  @own_effort += @assignment.roster.groups.size
  @update_phase()
  match edit @phase {
    :improving(bounds) => try_to_move(edit @assignment, edit bounds, site)
    :pruning(is_known_needed) => try_to_remove(edit @assignment, edit is_known_needed, site)
  }
}

fn Trials.update_phase(edit self) {
  if edit @phase is :improving(bounds) and not bounds.finds_a_gain(edit @assignment) {
    @own_effort += bounds.effort()
    @phase = :pruning(List.filled(@assignment.roster.groups.size, false))
  }
}

fn try_to_move(edit assignment: Assignment, edit bounds: Bounds, site: Size) -> Verdict {
  vacancy = vacate(edit assignment, edit bounds, site)
  if bounds.open_best(edit assignment, to_beat: vacancy.loss) is some(better) {
    bounds.leave_closed(vacancy)
    :move_to(better)
  } else if vacancy.loss == 0 {
    bounds.leave_closed(vacancy)
    :remove
  } else {
    bounds.reopen(edit assignment, vacancy)
    :keep
  }
}

// Closes the post. The rest of this is only for speed, and changes no verdict.
//
// A trial with this post closed says little about the next post, so a rival whose bound is stale
// would need one against each of them. One trial beside all of the posts serves for them all. But
// only closing the post shows who its rivals are, so it has to be put back for those trials.
fn vacate(edit assignment: Assignment, edit bounds: Bounds, site: Size) -> Vacancy {
  vacancy = bounds.close(edit assignment, site)
  rivals = bounds.stale_rivals(assignment, vacancy)
  if rivals.is_empty() { return vacancy }

  loss = vacancy.loss
  bounds.reopen(edit assignment, vacancy)
  bounds.refresh(edit assignment, rivals, to_beat: loss)
  bounds.close(edit assignment, site)
}

fn try_to_remove(edit assignment: Assignment, edit is_known_needed: [Bool], site: Size) -> Verdict {
  if is_known_needed[site] or is_only_post_for_some(assignment, site) { return :keep }
  served = assignment.roster.served
  assignment.close(site)
  loss = served - assignment.roster.served
  if loss == 0 { return :remove }

  // With this post, those that are now cut off have at most this much room to spare between them.
  // Finding that out can take a search of the whole region, so it has to serve for them all.
  spare = assignment.roster.catchments.capacity_at(site) - loss
  for post in assignment.cut_off_posts() {
    if assignment.roster.capacities[post] > spare { is_known_needed[post] = true }
  }

  assignment.open(site)
  :keep
}

// Whether the post serves a village that can reach no other.
fn is_only_post_for_some(assignment: Assignment, site: Size) -> Bool {
  roster = assignment.roster
  roster.catchments.of(site).any(walk => {
    roster.sends(walk.village, site)
      and not roster.catchments.of(walk.village)
        .any(way => way.village != site and roster.has_post(way.village))
  })
}
