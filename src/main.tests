// These tests run the real main on a simulated network and clock.
import json
import random
import runtime
import tasks
import server/scenarios { checkpoint, close, send_sigterm, wait, write_bytes }
import ./audit
import ./closed { ClosedPath }
import ./model { Few, Limit, Places, Sketch, SketchedPath, SmallCapacity }
import ./protocol { Done, Question, RegionName, Reply, Request, Served }
import ./region { Capacity, Survey, SurveyedPath, Village }
import ./travel { Season }

fn with_server(scenario: fn()) {
  scenarios.run(main, settings: ["--listen", "127.0.0.1:8090"], scenario)
}

// Sends lines on the named connection, and returns the lines that come back.
fn send(connection: Str, lines: Str) -> List<Text> {
  write_bytes(connection, "{lines}\n", 1s).bytes().utf8_lossy().lines().map(line => copy line)
}

// Sends a request that should be refused, and returns the error's code.
fn refusal_of(request: Str) -> Text {
  [reply] = send("a", request) else panic("there wasn't just one reply")
  json.parse(reply).at("code").text()
}

//   Amba --3 km-- Bele --3 km-- Cheka ~~1 km, a ford~~ Dodo --4 km-- Embu      Fika
//   100           200           300                    400           50        70, with a post
const valley: Text = [
  `{"type":"load","region":"valley","posts":["Fika"],"villages":[`,
  `{"name":"Amba","population":100},{"name":"Bele","population":200},`,
  `{"name":"Cheka","population":300},{"name":"Dodo","population":400},`,
  `{"name":"Embu","population":50,"can_host":false},{"name":"Fika","population":70}],"paths":[`,
  `{"from":"Amba","to":"Bele","metres":3000},{"from":"Bele","to":"Cheka","metres":3000},`,
  `{"from":"Cheka","to":"Dodo","metres":1000,"seasonal":true},`,
  `{"from":"Dodo","to":"Embu","metres":4000}]}`,
].join("")

fn drop(region: Str) -> Text { `{"type":"drop","region":"NAME"}`.replace("NAME", region) }

fn empty_region(name: Str) -> Text {
  `{"type":"load","region":"NAME","villages":[],"paths":[]}`.replace("NAME", name)
}

test "a region that one client loads is there for another" with scenarios {
  with_server(() => {
    expect send("a", valley) == [`{"type":"loaded","region":"valley","villages":6,"people":1120}`]
    expect send("b", "\n{drop("valley")}") == [`{"type":"dropped","region":"valley"}`]
    expect refusal_of(drop("valley")) == "unknown_region"
  })
}

test "a survey whose names don't fit together is refused, and isn't kept" with scenarios {
  with_server(() => {
    expect refusal_of(valley.replace(`"name":"Fika"`, `"name":"Amba"`)) == "duplicate_village"
    expect refusal_of(valley.replace(`"to":"Embu"`, `"to":"embu"`)) == "unknown_village"
    expect refusal_of(valley.replace(`["Fika"]`, `["Gulu"]`)) == "unknown_village"
    expect refusal_of(drop("valley")) == "unknown_region"
  })
}

test "a line that isn't a request closes the connection" with scenarios {
  line = each(
    valley.replace(`"population":70`, `"population":70,"capacity":0`),
    valley.replace(`"population":70`, `"population":70,"capacity":1000000001`),
    valley.replace(`"population":70`, `"population":70,"capacity":null`),
    "hello",
    valley.replace("seasonal", "seasonnal"),
    valley.replace(`"population":70`, `"population":-70`),
    valley.replace(`"metres":1000`, `"metres":0`),
  )
  with_server(() => {
    reply = write_bytes("a", "{line}\n{valley}\n", 1s)
    expect json.parse(reply.bytes()).at("code").text() == "bad_request"
    expect reply.is_closed()
  })
}

test "a 65th region is refused until another is dropped" with scenarios {
  with_server(() => {
    replies = send("a", List.filled_by(64, i => empty_region("r{i}")).join("\n"))
    expect replies.count(reply => reply.contains(`"type":"loaded"`)) == 64
    expect refusal_of(valley) == "full"
    expect send("a", drop("r0")) == [`{"type":"dropped","region":"r0"}`]
    expect send("a", valley)[0].contains(`"type":"loaded"`)
    expect refusal_of(empty_region("r0")) == "full"
  })
}

test "clients that load at once can't both take the last place" with scenarios {
  with_server(() => {
    expect send("a", List.filled_by(63, i => empty_region("old-{i}")).join("\n")).size == 63
    replies = simulate(only: [], () => tasks.map_index(2, i => send("c{i}", empty_region("{i}"))))
    expect replies.count(lines => lines[0].contains(`"type":"loaded"`)) == 1
    expect replies.count(lines => lines[0].contains(`"code":"full"`)) == 1
    expect send("a", empty_region("old-0"))[0].contains(`"type":"loaded"`)
  })
}

fn plan(region: Str, terms: Str) -> Text {
  `{"type":"plan","region":"` + region + `",` + terms + "}"
}

const one_post = `"budget":1,"walk_metres":3000`

// What follows the start of the valley's plan for `one_post`.
const adds_bele: List<Text> = [
  `{"type":"added","site":"Bele","gain":600,"covered":670}`,
  `{"type":"done","stopped":false,"sites":["Bele"],"covered":670,"left_out":[`
    + `{"name":"Dodo","population":400},{"name":"Embu","population":50}]}`,
]

test "a plan streams its sites, and ends with the villages that are left out" with scenarios {
  with_server(() => {
    _ = send("a", valley)
    expect send("a", plan("valley", `"budget":2,"walk_metres":3000`)) == [
      `{"type":"started","people":1120,"covered":70,"travel":"calculated"}`,
      `{"type":"added","site":"Bele","gain":600,"covered":670}`,
      `{"type":"added","site":"Dodo","gain":400,"covered":1070}`,
      `{"type":"done","stopped":false,"sites":["Bele","Dodo"],"covered":1070,"left_out":[{"name":"Embu","population":50}]}`,
    ]
  })
}

test "only a plan for the dry season counts on the ford" with scenarios {
  with_server(() => {
    _ = send("a", valley)
    expect send("a", plan("valley", `"budget":1,"walk_metres":3000,"season":"dry"`))[1]
      == `{"type":"added","site":"Cheka","gain":900,"covered":970}`
    expect send("a", plan("valley", `"budget":1,"walk_metres":3000,"season":"year_round"`))[1]
      == `{"type":"added","site":"Bele","gain":600,"covered":670}`
  })
}

// Five villages in a row, 1 km apart. C is the best for one post, but isn't one of the best two.
const row: Text = [
  `{"type":"load","region":"row","villages":[{"name":"A","population":10},`,
  `{"name":"B","population":50},{"name":"C","population":50},{"name":"D","population":50},`,
  `{"name":"E","population":10}],"paths":[{"from":"A","to":"B","metres":1000},`,
  `{"from":"B","to":"C","metres":1000},{"from":"C","to":"D","metres":1000},`,
  `{"from":"D","to":"E","metres":1000}]}`,
].join("")

test "a plan is improved by a swap, or loses a site that the others make needless" with scenarios {
  with_server(() => {
    _ = send("a", row)
    expect send("a", plan("row", `"budget":2,"walk_metres":1000`))[1..] == [
      `{"type":"added","site":"C","gain":150,"covered":150}`,
      `{"type":"added","site":"A","gain":10,"covered":160}`,
      `{"type":"swapped","from":"C","to":"D","gain":10,"covered":170}`,
      `{"type":"done","stopped":false,"sites":["A","D"],"covered":170,"left_out":[]}`,
    ]
    expect send("a", plan("row", `"budget":3,"walk_metres":1000`))[3..] == [
      `{"type":"added","site":"D","gain":10,"covered":170}`,
      `{"type":"removed","site":"C","gain":0,"covered":170}`,
      `{"type":"done","stopped":false,"sites":["A","D"],"covered":170,"left_out":[]}`,
    ]
  })
}

test "every existing post counts, and counts once if it's named twice" with scenarios {
  with_server(() => {
    _ = send("a", valley.replace(`["Fika"]`, `["Fika","Amba","Embu","Amba"]`))
    expect send("a", plan("valley", `"budget":0,"walk_metres":3000`)) == [
      `{"type":"started","people":1120,"covered":420,"travel":"calculated"}`,
      `{"type":"done","stopped":false,"sites":[],"covered":420,"left_out":`
        + `[{"name":"Cheka","population":300},{"name":"Dodo","population":400}]}`,
    ]
  })
}

test "required sites come first, and stay even if they gain nobody" with scenarios {
  with_server(() => {
    _ = send("a", valley)
    expect send(
      "a",
      plan("valley", `"budget":3,"walk_metres":4000,"required":["Bele","Amba"]`),
    )[1..]
      == [
        `{"type":"required","site":"Bele","gain":600,"covered":670}`,
        `{"type":"required","site":"Amba","gain":0,"covered":670}`,
        `{"type":"added","site":"Dodo","gain":450,"covered":1120}`,
        `{"type":"done","stopped":false,"sites":["Bele","Amba","Dodo"],"covered":1120,"left_out":[]}`,
      ]
  })
}

test "a plan that can't be made is refused, and the connection stays open" with scenarios {
  with_server(() => {
    expect refusal_of(plan("valley", `"budget":1,"walk_metres":9`)) == "unknown_region"
    _ = send("a", valley)
    expect refusal_of(plan("valley", `"budget":1,"walk_metres":9,"required":["Gulu"]`))
      == "unknown_village"
    expect refusal_of(plan("valley", `"budget":0,"walk_metres":9,"required":["Amba"]`))
      == "over_budget"
    expect refusal_of(plan("valley", `"budget":1,"walk_metres":9,"required":["Fika"]`))
      == "bad_required_site"
    expect refusal_of(plan("valley", `"budget":-1,"walk_metres":9`)) == "bad_request"
  })
}

test "names are compared exactly, are sent back as they came, and have up to 100 bytes"
    with scenarios {
  longest = "é".repeat(50)
  load = [
    `{"type":"load","region":"names","paths":[],"villages":[{"name":"Bele","population":1},`,
    `{"name":"bele","population":2},{"name":"Bélé","population":3},{"name":"LONG","population":4}]}`,
  ].join("")

  with_server(() => {
    _ = send("a", load.replace("LONG", longest))
    expect send("a", plan("names", `"budget":1,"walk_metres":0`))[1..] == [
      `{"type":"added","site":"LONG","gain":4,"covered":4}`.replace("LONG", longest),
      `{"type":"done","stopped":false,"sites":["LONG"],"covered":4,`.replace("LONG", longest)
        + `"left_out":[{"name":"Bele","population":1},{"name":"bele","population":2},`
        + `{"name":"Bélé","population":3}]}`,
    ]

    reply = write_bytes("a", load.replace("LONG", longest + "a") + "\n", 1s)
    expect json.parse(reply.bytes()).at("code").text() == "bad_request" and reply.is_closed()
  })
}

test "a region with no villages has an empty plan" with scenarios {
  with_server(() => {
    _ = send("a", empty_region("empty"))
    expect send("a", plan("empty", `"budget":5,"walk_metres":0`)) == [
      `{"type":"started","people":0,"covered":0,"travel":"calculated"}`,
      `{"type":"done","stopped":false,"sites":[],"covered":0,"left_out":[]}`,
    ]
  })
}

fn travel_of(replies: [Text]) -> Text { json.parse(replies[0]).at("travel").text() }

test "calls share travel across budgets and limits, but not across seasons" with scenarios {
  with_server(() => {
    _ = send("a", valley)
    first = send("a", plan("valley", `"budget":2,"walk_metres":3000`))
    expect travel_of(first) == "calculated"
    expect travel_of(send("b", plan("valley", `"budget":1,"walk_metres":2000`))) == "shared"
    expect travel_of(send("b", plan("valley", `"budget":1,"walk_metres":6000`))) == "extended"
    expect travel_of(send("b", plan("valley", `"budget":1,"walk_metres":3000,"season":"dry"`)))
      == "calculated"

    again = send("c", plan("valley", `"budget":2,"walk_metres":3000`))
    expect travel_of(again) == "shared" and again[1..] == first[1..]
  })
}

test "a region that's loaded again doesn't use its old travel" with scenarios {
  with_server(() => {
    request = plan("valley", `"budget":1,"walk_metres":3000`)
    _ = send("a", valley.replace(`,"seasonal":true`, ""))
    expect send("a", request)[1].contains(`"gain":900`)
    if each(false, true) { _ = send("a", drop("valley")) }
    _ = send("a", valley)
    expect send("a", request)[1].contains(`"gain":600`)
  })
}

test "a load that's refused leaves the old region and its travel" with scenarios {
  with_server(() => {
    _ = send("a", valley)
    expect send("a", plan("valley", one_post))[1..] == adds_bele
    expect refusal_of(valley.replace(`["Fika"]`, `["Gulu"]`)) == "unknown_village"
    again = send("a", plan("valley", one_post))
    expect travel_of(again) == "shared" and again[1..] == adds_bele
  })
}

test "nothing is refused for lack of memory while travel is kept" with scenarios {
  cached = plan("valley", `"budget":1,"walk_metres":3000`)
  request = each(
    empty_region("other"),
    valley,
    plan("valley", `"budget":1,"walk_metres":6000`),
    plan("valley", `"budget":1,"walk_metres":3000,"season":"dry"`),
    plan_closing("valley", ["Bele-Cheka"], `"budget":1,"walk_metres":3000`),
  )
  with_server(() => {
    _ = send("a", valley)
    first = send("a", cached)

    // This shortage lasts whatever is freed, so the cache has to give up everything.
    runtime.simulate_memory_shortage(true)
    expect refusal_of(request) == "full"
    runtime.simulate_memory_shortage(false)
    expect travel_of(first) == "calculated" and send("a", cached) == first
  })
}

test "calls at once calculate each season once, and get the answers they'd get alone"
    with scenarios {
  requests = [
    plan("valley", `"budget":1,"walk_metres":3000`),
    plan("valley", `"budget":2,"walk_metres":3000`),
    plan("valley", `"budget":2,"walk_metres":6000`),
    plan("valley", `"budget":1,"walk_metres":3000,"season":"dry"`),
    plan("valley", `"budget":2,"walk_metres":1000,"season":"dry"`),
  ]
  with_server(() => {
    alone = requests.map(request => send("a", "{valley}\n{request}"))
    _ = send("a", valley)
    together = simulate(only: [], () => tasks.map_index(5, i => send("c{i}", requests[i])))
    for i, replies in together { expect replies[1..] == alone[i][2..] }
    expect together.count(replies => travel_of(replies) == "calculated") == 2
    expect together[..2].any(replies => travel_of(replies) == "shared")
  })
}

test "a plan that races a load is wholly for the old region or the new" with scenarios {
  replacement = row.replace(`"row"`, `"valley"`)
  with_server(() => {
    request = plan("valley", `"budget":2,"walk_metres":3000`)
    for_row = send("a", "{replacement}\n{request}")
    for_valley = send("a", "{valley}\n{request}")
    _ = send("a", valley)
    (raced, _) =
      simulate(only: [], () => tasks.all(() => send("b", request), () => send("c", replacement)))
    expect raced == for_valley[1..] or raced == for_row[1..]
    expect send("a", request)[1..] == for_row[2..]
  })
}

test "a shutdown doesn't wait for an idle client" with scenarios {
  with_server(() => {
    _ = send("a", valley)
    since = checkpoint()
    send_sigterm()
    expect since.exit_codes() == [0]
    expect checkpoint().at - since.at < 1000
  })
}

const stop = `{"type":"stop"}`

test "a plan that's stopped at once has its required sites" with scenarios {
  with_server(() => {
    _ = send("a", row)
    request = plan("row", `"budget":3,"walk_metres":1000,"required":["D"]`)
    expect send("a", "{request}\n\n{stop}")[1..] == [
      `{"type":"required","site":"D","gain":110,"covered":110}`,
      `{"type":"done","stopped":true,"sites":["D"],"covered":110,"left_out":`
        + `[{"name":"A","population":10},{"name":"B","population":50}]}`,
    ]
  })
}

test "a stop is heard if it's padded, or follows many blank lines" with scenarios {
  lines = each(stop.replace(":", ":" + " ".repeat(300)), "\n".repeat(70_000) + stop)
  with_server(() => {
    _ = send("a", valley)
    request = plan("valley", `"budget":1,"walk_metres":3000`)
    expect send("a", "{request}\n{lines}")[1]
      .starts_with(`{"type":"done","stopped":true,"sites":[],"covered":70,`)
    expect send("a", request)[2].starts_with(`{"type":"done","stopped":false,"sites":["Bele"],`)
  })
}

test "a stop is for just the plan before it" with scenarios {
  with_server(() => {
    _ = send("a", row)
    request = plan("row", `"budget":2,"walk_metres":1000`)
    ends = send("a", [stop, request, request, stop, request].join("\n"))
      .filter(line => line.contains(`"type":"done"`))
    expect ends.map(line => json.parse(line).at("stopped").bool()) == [false, true, false]
    expect send("a", stop) == []
  })
}

test "a stop does nothing if a load or a drop comes between it and the plan" with scenarios {
  (between, reply) = if each(false, true) {
    (valley, `{"type":"loaded","region":"valley","villages":6,"people":1120}`)
  } else {
    (drop("valley"), `{"type":"dropped","region":"valley"}`)
  }

  with_server(() => {
    _ = send("a", valley)
    replies = send("a", "{plan("valley", one_post)}\n{between}\n{stop}")
    expect replies[0] == `{"type":"started","people":1120,"covered":70,"travel":"calculated"}`
    expect replies[1..] == adds_bele + [reply]
    expect send("a", "") == []
  })
}

test "a bad line that's waiting behind a plan doesn't stop it" with scenarios {
  with_server(() => {
    _ = send("a", row)
    request = plan("row", `"budget":2,"walk_metres":1000`)
    whole = send("a", request)
    replies = send("a", "{request}\nstop")
    expect replies[1..whole.size] == whole[1..] and replies.size == whole.size + 1
    expect json.parse(replies[whole.size]).at("code").text() == "bad_request"
  })
}

test "a connection is closed after 10 idle minutes, with no reply" with scenarios {
  with_server(() => {
    _ = send("a", valley)
    expect not write_bytes("a", "", 590s).is_closed()
    reply = write_bytes("a", "", 20s)
    expect reply.is_closed() and reply.bytes().is_empty()
  })
}

const long_plan_sites = 1500

// Starts a plan whose steps overflow the connection's buffer, so that it's still in progress when
// this returns. Each village has one person, and no paths.
fn start_long_plan(connection: Str, followed_by: Str = "") {
  villages = List.filled_by(long_plan_sites, i => {
    `{"name":"NAME","population":1}`.replace("NAME", i.zero_pad(100))
  })

  _ = send(
    connection,
    empty_region("hamlets").replace(`"villages":[`, `"villages":[` + villages.join(",")),
  )
  request = plan("hamlets", `"budget":9999,"walk_metres":0,"required":["NAME"]`)
    .replace("NAME", 7.zero_pad(100))
  _ = write_bytes(connection, "{request}\n{followed_by}", 0s)
  wait(1s)
}

// Expects the replies to be a plan that was stopped partway, and that adds up.
fn expect_partial_plan(replies: [Text]) {
  done = json.parse(replies[replies.size - 1])
  sites = done.at("sites").decode<List<Text>>()
  expect done.at("stopped").bool() and 1 < sites.size < long_plan_sites
  expect sites[0] == 7.zero_pad(100)
  expect replies[1..replies.size - 1].map(line => copy json.parse(line).at("site").text()) == sites
  expect done.at("covered").int() == sites.size
  expect done.at("left_out").decode<List<json.RawJson>>().size == long_plan_sites - sites.size
}

test "a plan can be stopped partway, and a slow reader holds up nobody else" with scenarios {
  replacement = row.replace(`"row"`, `"hamlets"`)
  with_server(() => {
    start_long_plan("a")
    expect send("b", "{replacement}\n" + plan("hamlets", `"budget":1,"walk_metres":1000`)).size == 4
    expect_partial_plan(send("a", stop))
  })
}

test "a plan in progress keeps its region when that's dropped" with scenarios {
  with_server(() => {
    start_long_plan("a")
    expect send("b", drop("hamlets"))[0].contains(`"type":"dropped"`)
    done = json.parse(send("a", "").last() else panic("there was no reply"))
    expect not done.at("stopped").bool() and done.at("covered").int() == long_plan_sites
  })
}

test "a shutdown ends a plan in progress with what it has so far" with scenarios {
  with_server(() => {
    start_long_plan("a")
    since = checkpoint()
    tasks.all(send_sigterm, () => {
      wait(500ms)
      expect_partial_plan(send("a", ""))
    })

    expect since.exit_codes() == [0]
  })
}

fn draw_padding(edit rng: random.Rng, spaces: [Str]) -> Text {
  size = if rng.below(12) == 0 { 70_000 } else { [0, 0, 0, 1, 3, 300][rng.below(6)] }
  (spaces[rng.below(spaces.size)] + spaces[rng.below(spaces.size)]).repeat(size)
}

// Blank lines, and then one of the ways to write a stop, or a line that's nearly one.
fn draw_stop(edit rng: random.Rng) -> Text {
  var text = draw_padding(edit rng, ["\n", "\r\n", " ", "\u{c}"]) + "\n"
  text.add(["", "", "", "\u{feff}", "\u{feff}", " \u{feff}", "\u{c}"][rng.below(7)])
  name = [`"type"`, `"\u0074\u0079\u0070\u0065"`][rng.below(2)]
  value = [`"stop"`, `"stop"`, `"\u0073\u0074\u006f\u0070"`, `"stop "`, `"drop","region":"x"`]
  for token in ["", "\{", name, ":", value[rng.below(value.size)], "}"] {
    text.add(token + draw_padding(edit rng, [" ", "\t", "\r"]))
  }

  text
}

test "lines stop a plan just if they'd be taken for a stop with no plan running" (seed: u16)
    with scenarios {
  var rng = random.new(seed)
  lines = draw_stop(edit rng)
  request = plan("row", `"budget":2,"walk_metres":1000` + ["", `,"capacity":100`][rng.below(2)])
  with_server(() => {
    _ = send("a", row)
    alone = send("b", lines)
    replies = send("a", "{request}\n{lines}")
    end = replies.size - alone.size
    expect json.parse(replies[end - 1]).at("stopped").bool() == alone.is_empty()
    expect replies[end..] == alone
  })
}

test "a long stop is heard when its end arrives, and its start stops nothing" with scenarios {
  start = `{"type":` + " ".repeat(each(300, 70_000))
  is_stop = each(false, true)
  with_server(() => {
    start_long_plan("a", followed_by: start)
    wait(40s)
    replies = send("a", if is_stop { `"stop"}` } else { `"drop","region":"hamlets"}` })
    done = replies.first_where(line => line.contains(`"type":"done"`)) else panic("it didn't end")
    expect json.parse(done).at("stopped").bool() == is_stop
  })
}

test "a client that leaves partway doesn't take its travel with it" with scenarios {
  with_server(() => {
    start_long_plan("a")
    close("a")
    expect travel_of(send("b", plan("hamlets", `"budget":1,"walk_metres":0`))) == "shared"
  })
}

// Sends a plan that has a capacity, and returns the replies in few words: a line for the start and
// for each step, then one for each post, and one for who is left out.
fn outline(request: Str) -> List<Text> {
  send("a", request)
    .map(line => match json.decode_strict<Reply>(line) {
      :started(started) => "starts at {started.covered}"
      :required(step) => "required {step.site} +{step.gain} = {step.covered}"
      :added(step) => "added {step.site} +{step.gain} = {step.covered}"
      :removed(step) => "removed {step.site} +{step.gain} = {step.covered}"
      :swapped(step) => "swapped {step.from} to {step.to} +{step.gain} = {step.covered}"
      :done(done) => outline_end(done).join("\n")
      else => panic("the reply isn't one that these plans have")
    })
    .join("\n")
    .lines()
    .map(line => copy line)
}

fn outline_end(done: Done) -> List<Text> {
  posts = done.posts else panic("there are no posts")
  expect not done.stopped and done.covered == posts.sum(post => post.people)
  expect posts.last_items(done.sites.size).map(post => post.site) == done.sites
  var lines = posts.map(post => {
    served = post.villages.map(village => "{village.name} {village.people} at {village.metres}")
    "{post.site} serves {post.people}: {served.join(", ")}"
  })

  left_out = done.left_out.map(village => {
    "{village.name} {village.population} {village.reason else panic("there's no reason")}"
  })

  lines.push("left out: {left_out.join(", ")}")
  lines
}

test "a plan with a capacity ends by saying who goes to which post" with scenarios {
  with_server(() => {
    _ = send("a", valley)
    expect send("a", plan("valley", `"budget":2,"walk_metres":3000,"season":"dry","capacity":500`))
      == [
        `{"type":"started","people":1120,"covered":70,"travel":"calculated"}`,
        `{"type":"added","site":"Bele","gain":500,"covered":570}`,
        `{"type":"added","site":"Cheka","gain":500,"covered":1070}`,
        [
          `{"type":"done","stopped":false,"sites":["Bele","Cheka"],"covered":1070,`,
          `"left_out":[{"name":"Embu","population":50,"reason":"too_far"}],"posts":[`,
          `{"site":"Fika","people":70,"villages":[{"name":"Fika","people":70,"metres":0}]},`,
          `{"site":"Bele","people":500,"villages":[{"name":"Amba","people":100,"metres":3000},`,
          `{"name":"Bele","people":200,"metres":0},{"name":"Cheka","people":200,"metres":3000}]},`,
          `{"site":"Cheka","people":500,"villages":[{"name":"Cheka","people":100,"metres":0},`,
          `{"name":"Dodo","people":400,"metres":1000}]}]}`,
        ].join(""),
      ]
  })
}

test "a post that fills takes the nearest people, and the rest are told why they have none"
    with scenarios {
  with_server(() => {
    _ = send("a", valley)
    expect outline(
      plan("valley", `"budget":1,"walk_metres":3000,"capacity":400,"required":["Cheka"]`)
    )
      == [
        "starts at 70",
        "required Cheka +400 = 470",
        "Fika serves 70: Fika 70 at 0",
        "Cheka serves 400: Bele 100 at 3000, Cheka 300 at 0",
        "left out: Amba 100 too_far, Bele 100 posts_full, Dodo 400 too_far, Embu 50 too_far",
      ]
  })
}

test "an existing post has a capacity too, and calls share travel whatever theirs is"
    with scenarios {
  with_server(() => {
    _ = send("a", valley)
    _ = send(
      "a",
      plan("valley", `"budget":2,"walk_metres":3000,"season":"dry"` + each("", `,"capacity":500`)),
    )
    request = plan("valley", `"budget":0,"walk_metres":3000,"season":"dry","capacity":50`)
    expect travel_of(send("a", request)) == "shared"
    expect outline(request) == [
      "starts at 50",
      "Fika serves 50: Fika 50 at 0",
      "left out: Amba 100 too_far, Bele 200 too_far, Cheka 300 too_far, Dodo 400 too_far, "
        + "Embu 50 too_far, Fika 20 posts_full",
    ]
  })
}

const ridge: Text = [
  `{"type":"load","region":"ridge","posts":["Pala"],"villages":[{"name":"Pala","population":100},`,
  `{"name":"Quri","population":100,"can_host":false},{"name":"Rusa","population":0}],"paths":[`,
  `{"from":"Pala","to":"Quri","metres":1000},{"from":"Pala","to":"Rusa","metres":1000}]}`,
].join("")

test "a new post can take people from another, to make room there" with scenarios {
  with_server(() => {
    _ = send("a", ridge)
    expect outline(plan("ridge", `"budget":1,"walk_metres":1000,"capacity":100`)) == [
      "starts at 100",
      "added Rusa +100 = 200",
      "Pala serves 100: Quri 100 at 1000",
      "Rusa serves 100: Pala 100 at 1000",
      "left out: ",
    ]
    expect send("a", plan("ridge", `"budget":1,"walk_metres":1000`)) == [
      `{"type":"started","people":200,"covered":200,"travel":"shared"}`,
      `{"type":"done","stopped":false,"sites":[],"covered":200,"left_out":[]}`,
    ]
  })
}

const road: Text = [
  `{"type":"load","region":"road","villages":[{"name":"Mid","population":0},`,
  `{"name":"West","population":0},{"name":"East","population":0},`,
  `{"name":"A","population":40,"can_host":false},{"name":"B","population":50,"can_host":false},`,
  `{"name":"C","population":50,"can_host":false},{"name":"D","population":40,"can_host":false}],`,
  `"paths":[{"from":"A","to":"West","metres":500},{"from":"West","to":"B","metres":1000},`,
  `{"from":"B","to":"Mid","metres":1000},{"from":"Mid","to":"C","metres":1000},`,
  `{"from":"C","to":"East","metres":1000},{"from":"East","to":"D","metres":500}]}`,
].join("")

test "a swap goes by the people who can be served" with scenarios {
  with_server(() => {
    _ = send("a", road)
    expect outline(plan("road", `"budget":2,"walk_metres":1000,"capacity":80`)) == [
      "starts at 0",
      "added Mid +80 = 80",
      "added West +60 = 140",
      "swapped Mid to East +20 = 160",
      "West serves 80: A 40 at 500, B 40 at 1000",
      "East serves 80: C 40 at 1000, D 40 at 500",
      "left out: B 10 posts_full, C 10 posts_full",
    ]
  })
}

test "a post is removed if the others can serve as many" with scenarios {
  with_server(() => {
    _ = send("a", row)
    expect outline(plan("row", `"budget":3,"walk_metres":1000,"capacity":150`)) == [
      "starts at 0",
      "added C +150 = 150",
      "added A +10 = 160",
      "added D +10 = 170",
      "removed C +0 = 170",
      "A serves 60: A 10 at 0, B 50 at 1000",
      "D serves 110: C 50 at 1000, D 50 at 0, E 10 at 1000",
      "left out: ",
    ]
  })
}

test "five billion people are counted exactly, with a capacity or without" with scenarios {
  villages = List.filled_by(50, i => Village { name: "v{i}", population: 100_000_000 })
  paths = villages[1..].map(to => SurveyedPath { from: "v0", to: to.name, metres: 1_000_000 })
  terms = `"budget":1,"walk_metres":1000000`
  with_server(() => {
    _ = send("a", json.encode(Request.load(Survey { region: "star", villages, paths })))
    expect send("a", plan("star", terms))[1]
      == `{"type":"added","site":"v0","gain":5000000000,"covered":5000000000}`

    replies = send("a", plan("star", terms + `,"capacity":1000000000`))
    expect replies[1] == `{"type":"added","site":"v0","gain":1000000000,"covered":1000000000}`
    :done(done) = json.decode_strict<Reply>(replies[2]) else panic("it didn't end")
    some([post]) = done.posts else panic("there isn't just one post")
    expect post.villages[0] == Served { name: "v0", people: 100_000_000, metres: 0 }
    expect done.left_out.sum(village => village.population) == 4_000_000_000
    expect done.left_out.all(village => village.reason is some(:posts_full))
  })
}

test "the largest capacity changes no step, and a tie in walking always goes the same way"
    with scenarios {
  with_server(() => {
    terms = `"budget":2,"walk_metres":3000,"season":"dry"`
    request = plan("valley", terms + `,"capacity":1000000000`)
    _ = send("a", valley)
    first = send("a", request)
    expect first[1..first.size - 1] == [
      `{"type":"added","site":"Cheka","gain":900,"covered":970}`,
      `{"type":"added","site":"Amba","gain":100,"covered":1070}`,
    ]
    expect send("a", plan("valley", terms))[1..3] == first[1..3]

    :load(survey) = json.decode<Request>(valley) else panic("it isn't a load")
    :plan(question) = json.decode<Request>(request) else panic("it isn't a plan")
    audit.check_replies(survey, question, first)

    _ = send("a", plan("valley", `"budget":1,"walk_metres":9000,"season":"dry"`))
    expect send("b", request)[1..] == first[1..]
  })
}

test "a village's own capacity counts only in a plan that has one" with scenarios {
  with_dodo = valley.replace(`"population":400`, `"population":400,"capacity":800`)
  terms = `"budget":1,"walk_metres":3000,"season":"dry"`
  with_server(() => {
    _ = send("a", valley)
    unlimited = send("a", plan("valley", terms))
    _ = send("a", with_dodo)
    expect send("a", plan("valley", terms)) == unlimited
    expect send("b", with_dodo.replace("800", "0"))[0].contains(`"code":"bad_request"`)
    expect outline(plan("valley", terms + `,"capacity":500`)) == [
      "starts at 70",
      "added Dodo +700 = 770",
      "Fika serves 70: Fika 70 at 0",
      "Dodo serves 700: Cheka 300 at 1000, Dodo 400 at 0",
      "left out: Amba 100 too_far, Bele 200 too_far, Embu 50 too_far",
    ]
  })
}

test "a capacity that isn't a whole number in range is refused" with scenarios {
  capacity = each("0", "-1", "2.5", "1000000001", "null", `"500"`)
  with_server(() => {
    _ = send("a", valley)
    expect refusal_of(plan("valley", `"budget":1,"walk_metres":9,"capacity":` + capacity))
      == "bad_request"
  })
}

// Each closed path is written as in "Amba-Bele".
fn plan_closing(region: Str, paths: [Str], terms: Str) -> Text {
  entries = paths.map(path => `{"from":"` + path.replace("-", `","to":"`) + `"}`)
  plan(region, terms + `,"closed":[` + entries.join(",") + "]")
}

const one_dry_post = `"budget":1,"walk_metres":3000,"season":"dry"`

test "a plan leaves out a closed path, and shares its travel across budgets" with scenarios {
  with_server(() => {
    _ = send("a", valley)
    expect send("a", plan_closing("valley", ["Bele-Cheka"], one_dry_post)) == [
      `{"type":"started","people":1120,"covered":70,"travel":"calculated"}`,
      `{"type":"added","site":"Cheka","gain":700,"covered":770}`,
      `{"type":"done","stopped":false,"sites":["Cheka"],"covered":770,"left_out":[`
        + `{"name":"Amba","population":100},{"name":"Bele","population":200},`
        + `{"name":"Embu","population":50}]}`,
    ]
    expect send(
      "a",
      plan_closing("valley", ["Bele-Cheka"], `"budget":2,"walk_metres":3000,"season":"dry"`),
    )
      == [
        `{"type":"started","people":1120,"covered":70,"travel":"shared"}`,
        `{"type":"added","site":"Cheka","gain":700,"covered":770}`,
        `{"type":"added","site":"Amba","gain":300,"covered":1070}`,
        `{"type":"done","stopped":false,"sites":["Cheka","Amba"],"covered":1070,"left_out":[`
          + `{"name":"Embu","population":50}]}`,
      ]
  })
}

test "closing a seasonal path changes nothing in a year-round plan" with scenarios {
  terms = `"budget":1,"walk_metres":3000,"season":"year_round"`
  with_server(() => {
    _ = send("a", valley)
    replies = send("a", plan_closing("valley", ["Dodo-Cheka", "Dodo-Cheka"], terms))
    expect replies == [
      `{"type":"started","people":1120,"covered":70,"travel":"calculated"}`,
      `{"type":"added","site":"Bele","gain":600,"covered":670}`,
      `{"type":"done","stopped":false,"sites":["Bele"],"covered":670,"left_out":[`
        + `{"name":"Dodo","population":400},{"name":"Embu","population":50}]}`,
    ]

    usual = send("a", plan("valley", terms))
    expect travel_of(usual) == "shared" and usual[1..] == replies[1..]
  })
}

test "a required site gains only those who can still walk to it" with scenarios {
  with_server(() => {
    _ = send("a", valley)
    terms = one_dry_post + `,"required":["Bele"]`
    expect send("a", plan_closing("valley", ["Cheka-Bele", "Amba-Bele"], terms)) == [
      `{"type":"started","people":1120,"covered":70,"travel":"calculated"}`,
      `{"type":"required","site":"Bele","gain":200,"covered":270}`,
      `{"type":"done","stopped":false,"sites":["Bele"],"covered":270,"left_out":[`
        + `{"name":"Amba","population":100},{"name":"Cheka","population":300},`
        + `{"name":"Dodo","population":400},{"name":"Embu","population":50}]}`,
    ]
  })
}

const river: Text = [
  `{"type":"load","region":"river","posts":["Ona"],"villages":[{"name":"Ona","population":100},`,
  `{"name":"Pita","population":200},{"name":"Rumi","population":50}],"paths":[`,
  `{"from":"Ona","to":"Pita","metres":1000},`,
  `{"from":"Pita","to":"Ona","metres":1200,"seasonal":true},`,
  `{"from":"Ona","to":"Rumi","metres":900},{"from":"Rumi","to":"Pita","metres":1100}]}`,
].join("")

test "an entry closes every direct path, and people go around if that's within the limit"
    with scenarios {
  terms = `"budget":0,"season":"dry","capacity":1000,"walk_metres":`
  with_server(() => {
    _ = send("a", river)
    expect outline(plan_closing("river", ["Ona-Pita"], terms + "2000")) == [
      "starts at 350",
      "Ona serves 350: Ona 100 at 0, Pita 200 at 2000, Rumi 50 at 900",
      "left out: ",
    ]
    expect outline(plan_closing("river", ["Ona-Pita"], terms + "1999")) == [
      "starts at 150",
      "Ona serves 150: Ona 100 at 0, Rumi 50 at 900",
      "left out: Pita 200 too_far",
    ]
  })
}

test "an entry that names no path is refused, and the connection stays open" with scenarios {
  with_server(() => {
    _ = send("a", valley)
    expect refusal_of(plan_closing("valley", ["Amba-Zola"], one_dry_post)) == "unknown_village"
    expect send("a", plan_closing("valley", ["Amba-Bele", "Amba-Cheka"], one_dry_post)) == [
      `{"type":"error","code":"unknown_path","message":"no path joins Amba and Cheka directly"}`,
    ]
    expect refusal_of(plan_closing("valley", ["Amba-Cheka"], one_dry_post)) == "unknown_path"
    expect refusal_of(plan_closing("valley", ["Amba-Amba"], one_dry_post)) == "unknown_path"
    expect send("a", plan_closing("valley", [], one_dry_post))[1]
      == `{"type":"added","site":"Cheka","gain":900,"covered":970}`
    expect travel_of(send("a", plan("valley", one_dry_post))) == "shared"
  })
}

test "a path from a village to itself can be closed, which changes nothing" with scenarios {
  with_server(() => {
    _ = send("a", valley.replace(`"paths":[`, `"paths":[{"from":"Amba","to":"Amba","metres":500},`))
    expect send("a", plan("valley", one_post))[1..] == adds_bele
    expect send("a", plan_closing("valley", ["Amba-Amba"], one_post))[1..] == adds_bele
    expect refusal_of(plan_closing("valley", ["Bele-Bele"], one_post)) == "unknown_path"
  })
}

test "an entry with a missing or unknown field closes the connection" with scenarios {
  entries = each(`[{"from":"Bele"}]`, `[{"from":"Bele","to":"Cheka","metres":3000}]`, "null")
  with_server(() => {
    _ = send("a", valley)
    reply = write_bytes("b", plan("valley", one_dry_post + `,"closed":` + entries) + "\n", 1s)
    expect json.parse(reply.bytes()).at("code").text() == "bad_request" and reply.is_closed()
  })
}

test "calls share travel just if they close the same paths, however they list them" with scenarios {
  further = `"budget":1,"walk_metres":6000,"season":"dry"`
  with_server(() => {
    _ = send("a", valley)
    usual = send("a", plan("valley", one_dry_post))
    first = send("a", plan_closing("valley", ["Amba-Bele", "Cheka-Dodo"], one_dry_post))
    expect travel_of(first) == "calculated"
    expect travel_of(send("b", plan_closing("valley", ["Amba-Bele"], one_dry_post))) == "calculated"
    expect travel_of(send("b", plan_closing("valley", ["Cheka-Dodo", "Bele-Amba"], further)))
      == "extended"

    again =
      send("b", plan_closing("valley", ["Dodo-Cheka", "Amba-Bele", "Cheka-Dodo"], one_dry_post))
    expect travel_of(again) == "shared" and again[1..] == first[1..]
    after = send("b", plan("valley", one_dry_post))
    expect travel_of(after) == "shared" and after[1..] == usual[1..]
  })
}

type Area = north | south

data Terms {
  area: Area,
  season: Season,
  limit: Limit,
  budget: Few,
  required: Places,
  capacity: SmallCapacity?,
  closed: Places,  // These pick from the survey's paths, since few pairs of villages have one.
}

type Action =
  | load(Area, Sketch)
  | drop(Area)
  | ask(Terms)
  | ask_and_stop(Terms)
  | ask_at_once([Terms; 3])

type Actions = List<Action> where it.size <= 12

fn Terms.question(self, surveys: Map<Area, Survey>) -> Question {
  paths = surveys.get(@area)?.paths else []
  closed =
    @closed.filter_map(at => paths.get(at).map(path => ClosedPath { from: path.to, to: path.from }))
  Question {
    region: @area.name,
    budget: @budget,
    walk_metres: @limit,
    season: @season,
    required: @required.map(site => "{site}"),
    capacity: if @capacity is some(small) { Capacity(small) } else { none },
    closed,
  }
}

fn Terms.line(self, surveys: Map<Area, Survey>) -> Text {
  json.encode(Request.plan(@question(surveys)))
}

fn load_sketch(edit surveys: Map<Area, Survey>, area: Area, sketch: Sketch) {
  survey = Survey { ..sketch.survey(), region: area.name }
  expect send("a", json.encode(Request.load(survey)))[0].contains(`"type":"loaded"`)
  surveys[area] = survey
}

// Takes the action, and holds its replies against the surveys that have been loaded.
fn act(edit surveys: Map<Area, Survey>, action: Action) {
  match action {
    :load(area, sketch) => load_sketch(edit surveys, area, sketch)
    :drop(area) => {
      replies = send("a", json.encode(Request.drop(RegionName { region: area.name })))
      expect replies[0].contains(`"type":"dropped"`) == (surveys.swap_remove(area) is not none)
    }
    :ask(terms) => audit.check_replies(
      surveys.get(terms.area),
      terms.question(surveys),
      send("b", terms.line(surveys)),
    )
    :ask_and_stop(terms) => {
      replies = send("b", "{terms.line(surveys)}\n{stop}")
      audit.check_replies(
        surveys.get(terms.area),
        terms.question(surveys),
        replies,
        is_stopped: true,
      )
    }
    :ask_at_once(calls) => {
      together = tasks.map_index(calls.size, i => send("c{i}", calls[i].line(surveys)))
      for i, terms in calls {
        audit.check_replies(surveys.get(terms.area), terms.question(surveys), together[i])
      }
    }
  }
}

test "whatever came before, a call gets the model's answer to its own question" (
  north: Sketch,
  south: Sketch,
  actions: Actions,
) with scenarios {
  with_server(() => {
    var surveys = Map<Area, Survey>()
    load_sketch(edit surveys, :north, north)
    load_sketch(edit surveys, :south, south)
    for action in actions { act(edit surveys, action) }
  })
}

// Generated regions are mostly sparse, and generated terms are often refused. These are a row of
// villages with some fords and shortcuts, where seasons and limits matter.
fn draw_sketch(edit rng: random.Rng) -> Sketch {
  var populations = [Few(0); 8], paths = List<SketchedPath>()
  for edit population in populations { population = Few(rng.below(6)) }
  for i in 0..9 {
    (from, to) = if i < 7 { (i, i + 1) } else { (rng.below(8), rng.below(8)) }
    paths.push(SketchedPath { from, to, extra_metres: rng.below(3), seasonal: rng.below(4) == 0 })
  }

  Sketch { populations, paths, posts: draw_places(edit rng), barred: draw_places(edit rng) }
}

fn draw_places(edit rng: random.Rng) -> Places {
  List.filled_by(max(rng.below(5) - 2, 0), _ => rng.below(8))
}

fn draw_terms(edit rng: random.Rng) -> Terms {
  Terms {
    area: Area.all[rng.below(2)],
    season: Season.all[rng.below(2)],
    limit: rng.below(6),
    budget: 1 + rng.below(4),
    required: draw_places(edit rng),
    capacity: if rng.below(2) == 0 { SmallCapacity(1 + rng.below(12)) } else { none },
    closed: draw_places(edit rng),
  }
}

test "calls that race on two regions get the model's answers, and those they'd get alone" (
  seed: u16,
) with scenarios {
  var rng = random.new(seed)
  sketches = List.filled_by(2, _ => draw_sketch(edit rng))
  calls = List.filled_by(8, _ => draw_terms(edit rng))
  with_server(() => {
    var surveys = Map<Area, Survey>(), alone = List<List<Text>>()
    for terms in calls {
      load_sketch(edit surveys, terms.area, sketches[Int(terms.area)])
      alone.push(send("a", terms.line(surveys)))
    }

    for area in Area.all { load_sketch(edit surveys, area, sketches[Int(area)]) }
    together = simulate(only: [], () => {
      tasks.map_index(calls.size, i => send("c{i}", calls[i].line(surveys)))
    })

    for i, terms in calls {
      audit.check_replies(surveys.get(terms.area), terms.question(surveys), together[i])
      expect together[i][1..] == alone[i][1..]
    }
  })
}

// Most of these are neighbours in the row, and so have a path.
fn draw_closed(edit rng: random.Rng) -> ClosedPath {
  from = rng.below(8)
  to = if rng.below(8) == 0 { rng.below(8) } else { (from + 1).floor_mod(8) }
  if rng.below(2) == 0 {
    ClosedPath { from: "{from}", to: "{to}" }
  } else {
    ClosedPath { from: "{to}", to: "{from}" }
  }
}

test "closing paths gives the very replies that loading the region without them does" (seed: u16)
    with scenarios {
  var rng = random.new(seed)
  survey = Survey { ..draw_sketch(edit rng).survey(), region: "north" }
  usual = Terms { ..draw_terms(edit rng), area: :north, required: [] }.question(Map())
  question = Question {
    ..usual,
    closed: List.filled_by(1 + rng.below(3), _ => draw_closed(edit rng)),
  }

  with_server(() => {
    _ = send("a", json.encode(Request.load(survey)))
    replies = send("a", json.encode(Request.plan(question)))
    audit.check_replies(survey, question, replies)

    _ = send("a", json.encode(Request.load(model.edited(survey, question.closed))))
    expect replies[0].contains(`"code":"unknown_path"`)
      or replies == send("a", json.encode(Request.plan(usual)))
  })
}
