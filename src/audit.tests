// Holds the lines that a caller is sent against the model. It reads only the survey, the question
// and those lines.
import json
import ./model { Model, Outcome }
import ./protocol { Done, LeftOut, Post, Question, Reason, Reply }
import ./refusal { Code }
import ./region { Survey }

fn expected_refusal(survey: Survey, question: Question) -> Code? {
  if not question.closed.all(entry => survey.paths.any(path => model.joins(path, entry))) {
    return :unknown_path
  }

  required = question.required
  if required.size > question.budget { return :over_budget }
  free = survey.villages.filter(village => village.can_host and not survey.posts.has(village.name))
  are_free = required.all(name => free.any(village => village.name == name))
  if are_free and Set.of(required).size == required.size { none } else { :bad_required_site }
}

// `survey` is none if the region isn't loaded. If `is_stopped`, a stop came with the question.
pub fn check_replies(survey: Survey?, question: Question, lines: [Text], is_stopped: Bool = false) {
  replies = lines.map(line => json.decode_strict<Reply>(line))
  code = if survey is some(loaded) {
    expected_refusal(loaded, question)
  } else {
    Code.unknown_region
  }

  if survey is some(loaded) and code is none {
    rest = model.edited(loaded, question.closed)
    check_plan(
      Model(rest, question.season, question.walk_metres, question.capacity),
      question,
      replies,
      is_stopped,
    )
  } else {
    expect replies is [:error(refusal)] and refusal.code == code
  }
}

fn check_plan(model: Model, question: Question, replies: [Reply], is_stopped: Bool) {
  expect replies[0] is :started(started)
    and started.people == model.survey.villages.sum(village => village.population)
    and started.covered == model.people([])

  sites = check_steps(model, question.budget, question.required, replies[1..replies.size - 1])
  :done(done) = replies[replies.size - 1] else panic("the last reply isn't `done`")
  expect (done.posts is none) == (question.capacity is none)
  left_out = if done.posts is some(posts) {
    check_posts(model, sites, posts)
  } else {
    out_of_reach(model, sites)
  }

  covered = model.people(sites)
  expect done == Done { stopped: is_stopped, sites, covered, left_out, posts: done.posts }
  if is_stopped {
    expect sites == question.required
  } else {
    check_finished(model, question.budget, question.required, sites)
  }
}

// Holds each step against the model, and returns the sites that they lead to.
pub fn check_steps(model: Model, budget: Size, required: [Text], steps: [Reply]) -> List<Text> {
  var sites = List<Text>(), is_adding = true
  for step in steps {
    expect (step is :required(_)) == (sites.size < required.size)

    // Sites are added for as long as one helps, and only then swapped or removed.
    if step is :added(_) { expect is_adding }
    if is_adding and step is :swapped(_) | :removed(_) {
      expect has_nothing_to_add(model, budget, sites)
      is_adding = false
    }

    before = model.people(sites)
    (gain, covered) = follow_step(model, edit sites, step)
    expect covered == model.people(sites) and gain == covered - before
    expect sites.size <= budget
    expect sites.first_items(required.size) == required.first_items(sites.size)
  }

  sites
}

// Checks that no one addition or swap would cover more people, and no optional site is needless.
pub fn check_finished(model: Model, budget: Size, required: [Text], sites: [Text]) {
  expect has_nothing_to_add(model, budget, sites)
  covered = model.people(sites)
  for optional in sites[required.size..] {
    others = sites.filter(site => site != optional)
    expect model.people(others) < covered and model.best_addition(others).1 == covered
  }
}

fn has_nothing_to_add(model: Model, budget: Size, sites: [Text]) -> Bool {
  sites.size == budget or model.best_addition(sites).1 == model.people(sites)
}

pub fn out_of_reach(model: Model, sites: [Text]) -> List<LeftOut> {
  var left_out = List<LeftOut>()
  for at, village in model.survey.villages {
    if village.population > 0 and not model.covers(sites, at) {
      left_out.push(LeftOut { name: village.name, population: village.population })
    }
  }

  left_out
}

// Checks who is sent to each post, and returns who that leaves out.
fn check_posts(model: Model, sites: [Text], posts: [Post]) -> List<LeftOut> {
  villages = model.survey.villages
  names = villages.map(village => "{village.name}")
  expect posts.map(post => post.site) == names.filter(name => model.survey.posts.has(name)) + sites

  var waiting = villages.map(village => Int(village.population)), walking = 0
  for post in posts {
    site = names.find(post.site) else panic("no such village")
    expect post.people == post.villages.sum(served => served.people)
    expect post.people <= model.capacity_of(villages[site])
    listed = post.villages.map(served => served.name)
    expect listed == names.filter(name => listed.has(name))
    for served in post.villages {
      at = names.find(served.name) else panic("no such village")
      expect served.metres == model.distances[at][site] and served.metres <= model.limit
      expect 1 <= served.people <= waiting[at]
      waiting[at] -= served.people
      walking += served.people * served.metres
    }
  }

  expect Outcome { people: posts.sum(post => post.people), walking } == model.assign(sites)
  var left_out = List<LeftOut>()
  for at, population in waiting {
    reason: Reason = if model.covers(sites, at) { :posts_full } else { :too_far }
    if population > 0 {
      left_out.push(LeftOut { name: names[at], population, reason })
    }
  }

  left_out
}

// Changes the sites as a caller would, and returns the step's gain and its number covered.
fn follow_step(model: Model, edit sites: List<Text>, reply: Reply) -> (Int, Int) {
  match reply {
    :required(step) => {
      sites.push(step.site)
      (step.gain, step.covered)
    }
    :added(step) => {
      expect step.site == model.best_addition(sites).0 and step.gain > 0
      sites.push(step.site)
      (step.gain, step.covered)
    }
    :swapped(step) => {
      sites.retain(site => site != step.from)
      expect step.to == model.best_addition(sites).0 and step.gain > 0
      sites.push(step.to)
      (step.gain, step.covered)
    }
    :removed(step) => {
      expect sites.has(step.site) and step.gain == 0
      sites.retain(site => site != step.site)
      (step.gain, step.covered)
    }
    else => panic("a reply in the middle of a plan isn't a step")
  }
}
