// A region's villages, footpaths and existing posts. A `Survey` is what a client sends, and a
// `Region` is one that has been checked, with each village known by its position in the list.
import json { Json }
import ./refusal { Refusal }

pub const max_villages = 50_000
pub const max_paths = 200_000
pub const max_metres = 1_000_000

pub type Name = Text where 1 <= it.size <= 100
pub type Population = Int where 0 <= it <= 100_000_000
pub type Length = Int where 1 <= it <= max_metres
pub type Capacity = Int where 1 <= it <= 1_000_000_000

// A place where paths meet and nobody lives is a village with a population of 0.
pub data Village {
  name: Name,
  population: Population,
  can_host: Bool = true,
  capacity: Capacity? = none,  // what a post here has in place of the plan's capacity
}

pub Village is Json { null_is_none = false }

// A path can be walked both ways. One that's `seasonal` has a crossing that closes in the rains.
pub data SurveyedPath is Json { from: Name, to: Name, metres: Length, seasonal: Bool = false }

// These limits are on the types, so that a list that's too long is refused before it's all in
// memory.
pub type Villages = List<Village> where it.size <= max_villages
pub type SurveyedPaths = List<SurveyedPath> where it.size <= max_paths
pub type Names = List<Name> where it.size <= max_villages

pub data Survey is Json {
  region: Name,
  villages: Villages,
  paths: SurveyedPaths,
  posts: Names = [],
}

pub data Footpath { from: Size, to: Size, metres: Length, is_seasonal: Bool }

// Two villages, the earlier one first.
pub data Ends { first: Size, second: Size }

pub fn Ends.new(a: Size, b: Size) -> Ends { Ends { first: min(a, b), second: max(a, b) } }

pub fn Footpath.ends(self) -> Ends { Ends(@from, @to) }

// The pairs of villages whose direct paths a plan leaves out.
pub type Cuts = Set<Ends>

pub type Region {
  pub readonly villages: List<Village>,
  pub readonly paths: List<Footpath>,
  pub readonly posts: List<Size>,  // the villages that already have a post
  positions: Map<Text, Size>,
}
  claim @villages.size <= max_villages
  claim every path in @paths { path.from < @villages.size and path.to < @villages.size }
  claim every post in @posts { post < @villages.size }
  claim are_positions_in(@positions, @villages)

// Each village is found by its name, so no two have the same one.
spec fn are_positions_in(positions: Map<Text, Size>, villages: [Village]) -> Bool {
  (every name, at in positions { at < villages.size and villages[at].name == name })
    and every at, village in villages { positions.get(village.name) == at }
}

pub fn Region.new(survey: Survey) -> Region fails Refusal {
  // The region is the one that was surveyed. Above all, no crossing loses its mark.
  claim if succeeds { result.villages == survey.villages }
  claim if succeeds { result.paths.size == survey.paths.size }
  claim if succeeds {
    every i, path in result.paths { is_as_surveyed(path, survey.paths[i], survey.villages) }
  }

  // A village has a post just if the survey says so.
  claim if succeeds {
    every at, village in survey.villages { result.posts.has(at) == survey.posts.has(village.name) }
  }

  // A survey is refused only if its names don't fit together.
  claim succeeds == is_consistent(survey)

  positions = positions_by_name(survey.villages)
  var paths = List<Footpath>(), posts = List<Size>()
  for path in survey.paths {
    paths.push(Footpath {
      from: look_up(positions, path.from),
      to: look_up(positions, path.to),
      metres: path.metres,
      is_seasonal: path.seasonal,
    })
  }

  for name in Set.of(survey.posts) { posts.push(look_up(positions, name)) }

  Region { villages: survey.villages, paths, posts, positions }
}

spec fn is_consistent(survey: Survey) -> Bool {
  have_distinct_names(survey.villages)
    and (every post in survey.posts { is_listed(survey.villages, post) })
    and every path in survey.paths {
      is_listed(survey.villages, path.from) and is_listed(survey.villages, path.to)
    }
}

pub spec fn have_distinct_names(villages: [Village]) -> Bool {
  every i in 0..villages.size {
    every j in 0..i { villages[i].name != villages[j].name }
  }
}

spec fn is_listed(villages: [Village], name: Str) -> Bool {
  any village in villages { village.name == name }
}

spec fn is_as_surveyed(path: Footpath, surveyed: SurveyedPath, villages: [Village]) -> Bool {
  path.from < villages.size
    and villages[path.from].name == surveyed.from
    and path.to < villages.size
    and villages[path.to].name == surveyed.to
    and path.metres == surveyed.metres
    and path.is_seasonal == surveyed.seasonal
}

fn positions_by_name(villages: [Village]) -> Map<Text, Size> {
  claim if succeeds { are_positions_in(result, villages) }
  claim succeeds == have_distinct_names(villages)

  var positions = Map<Text, Size>()
  for at, village in villages {
    if positions.has(village.name) {
      fail Refusal { code: :duplicate_village, message: "{village.name} is listed twice" }
    }

    positions[village.name] = at
  }

  positions
}

fn look_up(positions: Map<Text, Size>, name: Str) -> Size {
  positions.get(name)
    else fail Refusal { code: :unknown_village, message: "{name} isn't a village" }
}

pub fn Region.position_of(self, name: Str) -> Size fails Refusal {
  claim if succeeds { result < @villages.size and @villages[result].name == name }
  claim succeeds == is_listed(@villages, name)

  look_up(@positions, name)
}

// Whether this has the villages, paths and posts of `whole`, but for the paths that are cut.
pub spec fn Region.is_rest_of(self, whole: Region, cuts: Cuts) -> Bool {
  @villages == whole.villages
    and @posts == whole.posts
    and @paths == whole.paths.filter(path => not cuts.has(path.ends()))
}

pub fn without(whole: Frozen<Region>, cuts: Cuts) -> Frozen<Region> {
  claim result.value.is_rest_of(whole.value, cuts)

  if cuts.is_empty() { return whole }
  Frozen.of(Region { ..whole.value, paths: whole.paths.filter(path => not cuts.has(path.ends())) })
}

// Whether this is the same as `without(whole, cuts)`. Every call asks, so it makes no copy.
pub fn Region.equals_without(self, whole: Region, cuts: Cuts) -> Bool {
  claim if result { @is_rest_of(whole, cuts) }

  var matched = 0
  for at, path in whole.paths {
    invariant @paths[..matched] == whole.paths[..at].filter(each => not cuts.has(each.ends()))

    if cuts.has(path.ends()) { continue }
    if @paths.get(matched) != path { return false }
    matched += 1
  }

  matched == @paths.size and @villages == whole.villages and @posts == whole.posts
}

pub fn Region.name_of(self, village: Size) -> Text { @villages[village].name }

pub fn Region.people(self) -> Int { @villages.sum(village => village.population) }

// Whether a new post may go in this village.
pub fn Region.is_site(self, village: Size) -> Bool {
  @villages[village].can_host and not @posts.has(village)
}
