// Small regions for generated tests, and a slow, plain account of who can walk where. It's written
// from the spec, and reads only the survey.
import ./coverage { Catchments }
import ./region { Capacity, Region, Survey, SurveyedPath, Village }
import ./travel { Season, Travel }

pub const village_count = 8

pub type Place = Int where 0 <= it < village_count
pub type Few = Int where 0 <= it <= 5
pub type Limit = Int where 0 <= it <= 12
pub type Room = Int where 1 <= it <= 12

pub data SketchedPath { from: Place, to: Place, extra_metres: Few, seasonal: Bool }

// A village may be named twice.
pub type Places = List<Place> where it.size <= 3

// The numbers are small, so that ties, loops, parallel paths and empty villages are common.
pub data Sketch {
  populations: [Few; 8],
  paths: List<SketchedPath>,
  posts: Places,
  barred: Places,
  capacities: [Room?; 8] = [none; 8],
}

pub fn Sketch.survey(self) -> Survey {
  Survey {
    region: "sketch",
    villages: List.filled_by(village_count, at => Village {
      name: "{at}",
      population: @populations[at],
      can_host: not @barred.has(at),
      capacity: if @capacities[at] is some(room) { Capacity(room) } else { none },
    }),
    paths: @paths.map(path => SurveyedPath {
      from: "{path.from}",
      to: "{path.to}",
      metres: 1 + path.extra_metres,
      seasonal: path.seasonal,
    }),
    posts: @posts.map(at => "{at}"),
  }
}

pub fn catchments_of(
  survey: Survey,
  season: Season,
  limit: Int,
  capacity: Capacity?,
) -> Catchments {
  Catchments(Frozen.of(Travel(Frozen.of(Region(survey)), season).extended(limit)), limit, capacity)
}

const no_way = 1 << 40

// Returns the distance between each two villages, by Floyd and Warshall's method.
pub fn distances(survey: Survey, season: Season) -> List<List<Int>> {
  names = survey.villages.map(village => village.name)
  count = names.size
  var metres =
    List.filled_by(count, a => List.filled_by(count, b => if a == b { 0 } else { no_way }))
  for path in survey.paths.filter(path => season is :dry or not path.seasonal) {
    a = names.find(path.from) else panic("no such village")
    b = names.find(path.to) else panic("no such village")
    metres[a][b] = min(metres[a][b], path.metres)
    metres[b][a] = metres[a][b]
  }

  for via in 0..count {
    for a in 0..count {
      for b in 0..count {
        metres[a][b] = min(metres[a][b], metres[a][via] + metres[via][b])
      }
    }
  }

  metres
}

// Who a set of new posts would cover, together with the existing ones.
pub data Model { survey: Survey, distances: List<List<Int>>, limit: Int }

pub fn Model.new(survey: Survey, season: Season, limit: Int) -> Model {
  Model { survey, distances: distances(survey, season), limit }
}

pub fn Model.covers(self, sites: [Text], village: Int) -> Bool {
  for at, site in @survey.villages {
    has_post = sites.has(site.name) or @survey.posts.has(site.name)
    if has_post and @distances[village][at] <= @limit { return true }
  }

  false
}

pub fn Model.people(self, sites: [Text]) -> Int {
  var people = 0
  for at, village in @survey.villages {
    if @covers(sites, at) { people += village.population }
  }

  people
}

// The first of the sites that would cover the most people along with `sites`, and that number.
pub fn Model.best_addition(self, sites: [Text]) -> (Text, Int) {
  hosts = @survey.villages.filter(village => village.can_host).map(village => village.name)
  most = hosts.map(host => @people(sites + [host])).max() else panic("nowhere can host")
  (hosts.filter(host => @people(sites + [host]) == most)[0], most)
}
