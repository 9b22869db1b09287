// Generated loads, drops and calls, whose replies are held against the model.
import json
import random
import tasks
import server/scenarios
import ../audit
import ../closed { ClosedPath }
import ../model { Few, Limit, Places, Sketch, SketchedPath, SmallCapacity }
import ../protocol { Question, RegionName, Request }
import ../region { Capacity, Survey }
import ../travel { Season }
import ./client { drop, send, stop, with_server }

type Area = north | south

data Terms {
  area: Area,
  season: Season,
  limit: Limit,
  budget: Few,
  required: Places,
  capacity: SmallCapacity?,
  closed: Places,  // These pick from the survey's paths, since few pairs of villages have one.
}

type Action =
  | load(Area, Sketch)
  | drop(Area)
  | ask(Terms)
  | ask_and_stop(Terms)
  | ask_at_once([Terms; 3])

type Actions = List<Action> where it.size <= 12

fn Terms.question(self, surveys: Map<Area, Survey>) -> Question {
  paths = surveys.get(@area)?.paths else []
  closed =
    @closed.filter_map(at => paths.get(at).map(path => ClosedPath { from: path.to, to: path.from }))
  Question {
    region: @area.name,
    budget: @budget,
    walk_metres: @limit,
    season: @season,
    required: @required.map(site => "{site}"),
    capacity: if @capacity is some(small) { Capacity(small) } else { none },
    closed,
  }
}

fn Terms.line(self, surveys: Map<Area, Survey>) -> Text {
  json.encode(Request.plan(@question(surveys)))
}

fn load_sketch(edit surveys: Map<Area, Survey>, area: Area, sketch: Sketch) {
  survey = Survey { ..sketch.survey(), region: area.name }
  expect send("a", json.encode(Request.load(survey)))[0].contains(`"type":"loaded"`)
  surveys[area] = survey
}

// Takes the action, and holds its replies against the surveys that have been loaded.
fn act(edit surveys: Map<Area, Survey>, action: Action) {
  match action {
    :load(area, sketch) => load_sketch(edit surveys, area, sketch)
    :drop(area) => {
      replies = send("a", json.encode(Request.drop(RegionName { region: area.name })))
      expect replies[0].contains(`"type":"dropped"`) == (surveys.swap_remove(area) is not none)
    }
    :ask(terms) => audit.check_replies(
      surveys.get(terms.area),
      terms.question(surveys),
      send("b", terms.line(surveys)),
    )
    :ask_and_stop(terms) => {
      replies = send("b", "{terms.line(surveys)}\n{stop}")
      audit.check_replies(
        surveys.get(terms.area),
        terms.question(surveys),
        replies,
        is_stopped: true,
      )
    }
    :ask_at_once(calls) => {
      together = tasks.map_index(calls.size, i => send("c{i}", calls[i].line(surveys)))
      for i, terms in calls {
        audit.check_replies(surveys.get(terms.area), terms.question(surveys), together[i])
      }
    }
  }
}

test "whatever came before, a call gets the model's answer to its own question" (
  north: Sketch,
  south: Sketch,
  actions: Actions,
) with scenarios {
  with_server(() => {
    var surveys = Map<Area, Survey>()
    load_sketch(edit surveys, :north, north)
    load_sketch(edit surveys, :south, south)
    for action in actions { act(edit surveys, action) }
  })
}

// Generated regions are mostly sparse, and generated terms are often refused. These are a row of
// villages with some fords and shortcuts, where seasons and limits matter.
fn draw_sketch(edit rng: random.Rng) -> Sketch {
  var populations = [Few(0); 8], paths = List<SketchedPath>()
  for edit population in populations { population = Few(rng.below(6)) }
  for i in 0..9 {
    (from, to) = if i < 7 { (i, i + 1) } else { (rng.below(8), rng.below(8)) }
    paths.push(SketchedPath { from, to, extra_metres: rng.below(3), seasonal: rng.below(4) == 0 })
  }

  Sketch { populations, paths, posts: draw_places(edit rng), barred: draw_places(edit rng) }
}

fn draw_places(edit rng: random.Rng) -> Places {
  List.filled_by(max(rng.below(5) - 2, 0), _ => rng.below(8))
}

fn draw_terms(edit rng: random.Rng) -> Terms {
  Terms {
    area: Area.all[rng.below(2)],
    season: Season.all[rng.below(2)],
    limit: rng.below(6),
    budget: 1 + rng.below(4),
    required: draw_places(edit rng),
    capacity: if rng.below(2) == 0 { SmallCapacity(1 + rng.below(12)) } else { none },
    closed: draw_places(edit rng),
  }
}

test "calls that race on two regions get the model's answers, and those they'd get alone" (
  seed: u16,
) with scenarios {
  var rng = random.new(seed)
  sketches = List.filled_by(2, _ => draw_sketch(edit rng))
  calls = List.filled_by(8, _ => draw_terms(edit rng))
  with_server(() => {
    var surveys = Map<Area, Survey>(), alone = List<List<Text>>()
    for terms in calls {
      load_sketch(edit surveys, terms.area, sketches[Int(terms.area)])
      alone.push(send("a", terms.line(surveys)))
    }

    for area in Area.all { load_sketch(edit surveys, area, sketches[Int(area)]) }
    together = simulate(only: [], () => {
      tasks.map_index(calls.size, i => send("c{i}", calls[i].line(surveys)))
    })

    for i, terms in calls {
      audit.check_replies(surveys.get(terms.area), terms.question(surveys), together[i])
      expect together[i][1..] == alone[i][1..]
    }
  })
}

// Most of these are neighbours in the row, and so have a path.
fn draw_closed(edit rng: random.Rng) -> ClosedPath {
  from = rng.below(8)
  to = if rng.below(8) == 0 { rng.below(8) } else { (from + 1).floor_mod(8) }
  if rng.below(2) == 0 {
    ClosedPath { from: "{from}", to: "{to}" }
  } else {
    ClosedPath { from: "{to}", to: "{from}" }
  }
}

test "closing paths gives the very replies that loading the region without them does" (seed: u16)
    with scenarios {
  var rng = random.new(seed)
  survey = Survey { ..draw_sketch(edit rng).survey(), region: "north" }
  usual = Terms { ..draw_terms(edit rng), area: :north, required: [] }.question(Map())
  question = Question {
    ..usual,
    closed: List.filled_by(1 + rng.below(3), _ => draw_closed(edit rng)),
  }

  with_server(() => {
    _ = send("a", json.encode(Request.load(survey)))
    replies = send("a", json.encode(Request.plan(question)))
    audit.check_replies(survey, question, replies)

    _ = send("a", json.encode(Request.load(model.edited(survey, question.closed))))
    expect replies[0].contains(`"code":"unknown_path"`)
      or replies == send("a", json.encode(Request.plan(usual)))
  })
}
