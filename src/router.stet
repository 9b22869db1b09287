// Fills posts that have room, by moving people along chains: a post takes people from a second one,
// which takes others from a third, and so on to a post that takes people who were waiting. This is
// Dinic's algorithm. It isn't graph.Network.max_flow, which can't carry on from a roster.
import ./roster { Roster }
import ./travel { Walk }

// Scratch space for the search. Each round has higher levels than the last, so nothing needs to
// be cleared between rounds, and each costs only as much as it visits.
pub type Router {
  post_levels: List<Int>,  // rises by 1 along each of the shortest chains
  village_levels: List<Int>,  // the level of the first post that reached each village
  cursors: List<Size>,  // for each post, the first village in its catchment that may still help
  next_level: Int = 1,
  pub readonly effort: Int = 0,  // how many walks its rounds have looked at
}

// Whether no post has lost people, and nothing has changed for the settled villages.
pub spec fn is_refilled(roster: Roster, before: Roster, is_settled: [Bool]) -> Bool {
  identical(roster.catchments, before.catchments)
    and roster.capacities == before.capacities
    and (every site, room in roster.rooms { room <= before.rooms[site] })
    and every village, own in roster.groups {
      is_settled.get(village) != true
        or (own == before.groups[village] and roster.waiting[village] == before.waiting[village])
    }
}

pub fn Router.new(villages: Size) -> Router {
  Router {
    post_levels: List.filled(villages, 0),
    village_levels: List.filled(villages, 0),
    cursors: List.filled(villages, Size(0)),
  }
}

// Gives these posts as many more people as possible, and leaves the other posts as full as they
// were. It doesn't look in the villages that are settled, or go through those that are skipped.
pub fn Router.fill(
  edit self,
  edit roster: Roster,
  is_settled: [Bool],
  posts: [Size],
  is_skipped: fn(Size) -> Bool = skips_none,
) {
  claim is_refilled(roster, old roster, is_settled)

  loop {
    starts = posts.filter(post => roster.rooms[post] > 0)
    wanted = starts.sum(post => roster.rooms[post])
    if @find_levels(roster, is_settled, starts, wanted, is_skipped) == 0 { return }
    for start in starts { @follow_chains(edit roster, is_settled, start) }
  }
}

pub fn skips_none(_village: Size) -> Bool { false }

// Searches along the chains from `starts` until it has seen `wanted` people who are waiting, or all
// that they lead to. Returns how many it saw.
fn Router.find_levels(
  edit self,
  roster: Roster,
  is_settled: [Bool],
  starts: [Size],
  wanted: Int,
  is_skipped: fn(Size) -> Bool,
) -> Int {
  first_level = @next_level
  var posts = copy starts, seen = 0
  for post in posts { (@post_levels[post], @cursors[post]) = (first_level, 0) }
  while not posts.is_empty() and seen < wanted {
    level = @next_level
    @next_level += 1
    var onward = List<Size>()
    for post in posts {
      @effort += roster.catchments.of(post).size
      for walk in roster.catchments.of(post) {
        if @village_levels[walk.village] >= first_level or is_settled[walk.village] { continue }
        if is_skipped(walk.village) { continue }
        @village_levels[walk.village] = level
        seen += roster.waiting[walk.village]
        for group in roster.groups[walk.village] {
          if @post_levels[group.post] >= first_level { continue }
          (@post_levels[group.post], @cursors[group.post]) = (level + 1, 0)
          onward.push(group.post)
        }
      }
    }

    posts = onward
  }

  @next_level += 1
  seen
}

// Searches the other way, from those who are waiting in the site's catchment, and only by way of
// the posts that are marked as passable. It ends once it has seen room for them all, or all that
// they lead to, or `effort` is up to `most_effort`. Returns the villages that it looked from, and
// the room that it saw.
pub fn Router.find_room(
  edit self,
  roster: Roster,
  is_passable: [Bool],
  site: Size,
  most_effort: Int,
) -> (List<Size>, Int) {
  level = @next_level
  @next_level += 1
  var villages = roster.catchments.of(site)
    .map(walk => Size(walk.village))
    .filter(village => roster.waiting[village] > 0)
  for village in villages { @village_levels[village] = level }
  (starts, wanted) = (villages.size, villages.sum(village => roster.waiting[village]))
  var count = 0, room = 0
  while count < villages.size and (count < starts or room < wanted) and @effort < most_effort {
    // Paths go both ways, so the sites that can serve a village are its own catchment.
    sites = roster.catchments.of(villages[count])
    count += 1
    @effort += sites.size
    for Walk { village: post, .. } in sites {
      if not is_passable[post] or replace(edit @post_levels[post], level) == level { continue }
      room += roster.rooms[post]
      if roster.rooms[post] > 0 or not roster.has_post(post) { continue }
      @effort += roster.catchments.of(post).size
      for Walk { village, .. } in roster.catchments.of(post) {
        if @village_levels[village] == level or not roster.sends(village, post) { continue }
        @village_levels[village] = level
        villages.push(village)
      }
    }
  }

  villages.truncate(count)
  (villages, room)
}

// Moves people along chains from `start` that rise through the levels, until none is left.
fn Router.follow_chains(edit self, edit roster: Roster, is_settled: [Bool], start: Size) {
  claim is_refilled(roster, old roster, is_settled)

  var chain: List<Size> = [start]
  while roster.rooms[start] > 0 and chain.last() is some(post) {
    if roster.catchments.of(post).get(@cursors[post]) is not some(walk) {
      chain.pop()
    } else if roster.waiting[walk.village] > 0 {
      move_along(edit roster, is_settled, chain, @cursors)
      chain.truncate(1)
    } else if @next_in_chain(roster, post, walk.village) is some(next) {
      chain.push(next)
    } else {
      @cursors[post] += 1
    }
  }
}

// Returns a post one level up, from which `post` could take some of this village's people.
fn Router.next_in_chain(self, roster: Roster, post: Size, village: Size) -> Size? {
  level = @post_levels[post]
  if @village_levels[village] != level { return none }
  group = try roster.groups[village].first_where(group => {
    @post_levels[group.post] == level + 1
      and @cursors[group.post] < roster.catchments.of(group.post).size
  })

  group.post
}

// Each post in the chain takes as many people as it can from the village at its cursor. The last
// takes people who were waiting, and each of the others takes them from the next post.
fn move_along(edit roster: Roster, is_settled: [Bool], chain: [Size], cursors: [Size]) {
  claim is_refilled(roster, old roster, is_settled)

  villages = chain.map(post => Size(roster.catchments.of(post)[cursors[post]].village))
  if villages.any(village => is_settled[village]) { panic("a chain has a settled village") }

  var people = min(roster.rooms[chain[0]], roster.waiting[villages[chain.size - 1]])
  for i in 1..chain.size {
    people = min(people, roster.people_sent(villages[i - 1], chain[i]))
  }

  for i in reverse 1..chain.size {
    invariant is_refilled(roster, old roster, is_settled)

    roster.release(villages[i - 1], chain[i], people)
    roster.admit(chain[i], cursors[chain[i]], people)
  }

  roster.admit(chain[0], cursors[chain[0]], people)
}
