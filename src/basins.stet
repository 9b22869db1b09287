// Where the posts are nearly all full, the chains from a site can cross the whole region, and are
// much the same for every site. A *basin* saves following them each time. It's a set of villages,
// with the most that a post could gain by taking people from them. Moving people or opening a post
// can't raise that number, but closing one can.
import ./assignment { Assignment }
import ./travel { Walk }

data Basin { villages: List<Size>, most_gain: Int }

// Basins are numbered as they're found. Number 0 stands for no basin.
pub type Basins {
  basin_of: List<Size>,             // for each village, the number of the latest basin that had it
  most_gains: List<Int?> = [none],  // for each basin, the most that it could give, until forgotten
  village_searches: List<Int>,      // the latest search that came to each village
  post_searches: List<Int>,         // and to each post
  searches: Int = 0,
  pub readonly effort: Int = 0,  // how many walks it has looked at
}

pub fn Basins.new(villages: Size) -> Basins {
  Basins {
    basin_of: List.filled(villages, Size(0)),
    village_searches: List.filled(villages, 0),
    post_searches: List.filled(villages, 0),
  }
}

// Call this whenever a post closes.
pub fn Basins.forget(edit self) {
  for edit most in @most_gains { most = none }
}

// The most that the village's basin could give, if it's in one and that's less than `bound`.
pub fn Basins.most_from(self, village: Size, bound: Int) -> Int? {
  most = try @most_gains[@basin_of[village]]
  if most < bound { most } else { none }
}

// Returns at least as much as a post at this site would gain, or `bound` if that's less.
pub fn Basins.most_gain(edit self, assignment: Assignment, site: Size, bound: Int) -> Int {
  @search(assignment, site, bound, stops_at_basins: true)?.most_gain else bound
}

// Keeps the basin that the site leads to, if that gives less than `bound`.
pub fn Basins.explore(edit self, assignment: Assignment, site: Size, bound: Int) {
  var basin = @search(assignment, site, bound, stops_at_basins: false) else return

  // Some of that may be for this site alone. A search from further out leaves those people aside,
  // and is the better one if it still covers nearly all of the villages.
  middle = basin.villages.get(basin.villages.size / 2) else return
  if @search(assignment, middle, basin.most_gain, stops_at_basins: false) is some(rest)
      and rest.covers_nearly_all_of(basin) {
    basin = rest
  }

  // What's left of an older basin is forgotten, since a site beside both would count them twice.
  for village in basin.villages {
    @most_gains[replace(edit @basin_of[village], @most_gains.size)] = none
  }

  @most_gains.push(basin.most_gain)
}

// Each later search has to go through the villages that a basin leaves out. If that's at most 1 in
// 32, the basin still saves nearly all of the work. Any fraction would give the same plans.
fn Basin.covers_nearly_all_of(self, whole: Basin) -> Bool {
  32 * (whole.villages.size - @villages.size) <= whole.villages.size
}

// Follows the chains from the site, nearest first, and adds up the people who are waiting along
// them. Returns none if they come to `bound`.
fn Basins.search(
  edit self,
  assignment: Assignment,
  site: Size,
  bound: Int,
  stops_at_basins: Bool,
) -> Basin? {
  roster = assignment.roster
  @searches += 1
  var posts: List<Size> = [site], villages = List<Size>(), entered = List<Size>(), most = 0, at = 0
  while at < posts.size {
    walks = roster.catchments.of(posts[at])
    at += 1
    @effort += walks.size
    for Walk { village, .. } in walks {
      if @village_searches[village] == @searches or assignment.marks.is_settled[village] {
        continue
      }

      @village_searches[village] = @searches
      if stops_at_basins and @most_from(village, bound) is some(given) {
        if not entered.has(@basin_of[village]) {
          entered.push(@basin_of[village])
          most += given
        }

        continue
      }

      villages.push(village)
      most += roster.waiting[village]
      for group in roster.groups[village] {
        if replace(edit @post_searches[group.post], @searches) != @searches {
          posts.push(group.post)
        }
      }
    }

    if most >= bound { return none }
  }

  Basin { villages, most_gain: most }
}
