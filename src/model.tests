// Small regions for generated tests, and a slow, plain account of who can walk where. It's written
// from the spec, and reads only the survey.
import graph
import random
import ./closed { ClosedPath }
import ./coverage { Catchments }
import ./region { Capacity, Name, Region, Survey, SurveyedPath, Village }
import ./travel { Season, Travel }

pub const village_count = 8

pub type Place = Int where 0 <= it < village_count
pub type Few = Int where 0 <= it <= 5
pub type Limit = Int where 0 <= it <= 12
pub type SmallCapacity = Int where 1 <= it <= 12

pub data SketchedPath { from: Place, to: Place, extra_metres: Few, seasonal: Bool }

// A village may be named twice.
pub type Places = List<Place> where it.size <= 3

// The numbers are small, so that ties, loops, parallel paths and empty villages are common.
pub data Sketch {
  populations: [Few; 8],
  paths: List<SketchedPath>,
  posts: Places,
  barred: Places,
  capacities: [SmallCapacity?; 8] = [none; 8],
}

// Villages 0 to 7 in a row, 1 metre apart, with no posts.
pub fn row(populations: [Few; 8]) -> Sketch {
  paths = List.filled_by(village_count - 1, i => {
    SketchedPath { from: i, to: i + 1, extra_metres: 0, seasonal: false }
  })

  Sketch { populations, paths, posts: [], barred: [] }
}

pub fn Sketch.survey(self) -> Survey {
  Survey {
    region: "sketch",
    villages: List.filled_by(village_count, at => Village {
      name: "{at}",
      population: @populations[at],
      can_host: not @barred.has(at),
      capacity: if @capacities[at] is some(small) { Capacity(small) } else { none },
    }),
    paths: @paths.map(path => SurveyedPath {
      from: "{path.from}",
      to: "{path.to}",
      metres: 1 + path.extra_metres,
      seasonal: path.seasonal,
    }),
    posts: @posts.map(at => "{at}"),
  }
}

pub fn catchments_of(
  survey: Survey,
  season: Season,
  limit: Int,
  capacity: Capacity?,
) -> Catchments {
  Catchments(Frozen.of(Travel(Frozen.of(Region(survey)), season).extended(limit)), limit, capacity)
}

pub fn joins(path: SurveyedPath, entry: ClosedPath) -> Bool {
  [path.from, path.to].sorted() == [entry.from, entry.to].sorted()
}

// The survey that a planner would have had to load, to leave out these paths.
pub fn edited(survey: Survey, closed: [ClosedPath]) -> Survey {
  Survey {
    ..survey,
    paths: survey.paths.filter(path => not closed.any(entry => joins(path, entry))),
  }
}

const no_way = 1 << 40

// Returns the distance between each two villages, by Floyd and Warshall's method.
pub fn distances(survey: Survey, season: Season) -> List<List<Int>> {
  names = survey.villages.map(village => village.name)
  count = names.size
  var metres =
    List.filled_by(count, a => List.filled_by(count, b => if a == b { 0 } else { no_way }))
  for path in survey.paths.filter(path => season is :dry or not path.seasonal) {
    a = names.find(path.from) else panic("no such village")
    b = names.find(path.to) else panic("no such village")
    metres[a][b] = min(metres[a][b], path.metres)
    metres[b][a] = metres[a][b]
  }

  for via in 0..count {
    for a in 0..count {
      for b in 0..count {
        metres[a][b] = min(metres[a][b], metres[a][via] + metres[via][b])
      }
    }
  }

  metres
}

// Who a set of new posts would cover, together with the existing ones.
pub data Model { survey: Survey, distances: List<List<Int>>, limit: Int, capacity: Capacity? }

pub fn Model.new(survey: Survey, season: Season, limit: Int, capacity: Capacity? = none) -> Model {
  Model { survey, distances: distances(survey, season), limit, capacity }
}

pub fn Model.covers(self, sites: [Text], village: Int) -> Bool {
  for at, site in @survey.villages {
    has_post = sites.has(site.name) or @survey.posts.has(site.name)
    if has_post and @distances[village][at] <= @limit { return true }
  }

  false
}

pub fn Model.people(self, sites: [Text]) -> Int {
  if @capacity is not none { return @assign(sites).people }
  var people = 0
  for at, village in @survey.villages {
    if @covers(sites, at) { people += village.population }
  }

  people
}

// `walking` is people times metres, summed.
pub data Outcome { people: Int, walking: Int }

// The most people who can be assigned to the posts, and the least walking that serves them.
// They flow from a source to their villages, on to the posts in reach, and from those to a sink.
pub fn Model.assign(self, sites: [Text]) -> Outcome {
  count = @survey.villages.size
  (source, sink) = (2 * count, 2 * count + 1)
  var edges = List<(Int, Int, u32, u32)>()  // from, to, the most people, and the metres
  for at, site in @survey.villages {
    edges.push((source, at, u32(site.population), 0))
    if not sites.has(site.name) and not @survey.posts.has(site.name) { continue }
    edges.push((count + at, sink, u32(@capacity_of(site)), 0))
    for village, metres in @distances[at] {
      if metres <= @limit {
        edges.push((village, count + at, u32.max_value(), u32(metres)))
      }
    }
  }

  network = graph.Network.from_edges(sink + 1, edges.map(edge => (edge.0, edge.1)))
    else panic("an edge leads nowhere")
  metres = edges.map(edge => edge.3)
  flow = network.min_cost_flow(source, sink, edges.map(edge => edge.2), metres, Int.max_value())
  Outcome { people: flow.total, walking: Int(flow.cost(metres)) }
}

pub fn Model.capacity_of(self, site: Village) -> Int {
  site.capacity else @capacity else panic("there's no capacity")
}

// The first of the sites that would cover the most people along with `sites`, and that number.
pub fn Model.best_addition(self, sites: [Text]) -> (Text, Int) {
  hosts = @survey.villages.filter(village => village.can_host).map(village => village.name)
  most = hosts.map(host => @people(sites + [host])).max() else panic("nowhere can host")
  (hosts.filter(host => @people(sites + [host]) == most)[0], most)
}

// A winding road with some shortcuts and fords. Posts of about 10 people often fill here, and have
// to pass people along several others.
pub fn draw_district(edit rng: random.Rng, size: Size) -> Survey {
  var villages = List<Village>(), paths = List<SurveyedPath>(), posts = List<Name>()
  for at in 0..size {
    capacity: Capacity? = if rng.below(5) == 0 { Capacity(1 + rng.below(20)) } else { none }
    villages.push(Village {
      name: "{at}",
      population: rng.below(9),
      can_host: rng.below(8) > 0,
      capacity,
    })

    if rng.below(8) == 0 { posts.insert(rng.below(posts.size + 1), "{at}") }
    for _ in 0..1 + rng.below(2) {
      to = max(at - 1 - rng.below(3), 0)
      paths.push(SurveyedPath {
        from: "{at}",
        to: "{to}",
        metres: 1 + rng.below(3),
        seasonal: rng.below(8) == 0,
      })
    }
  }

  Survey { region: "district", villages, paths, posts }
}
