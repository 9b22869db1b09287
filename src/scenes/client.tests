// Starts the real main on a simulated network and clock, and talks to it as a client does.
import json
import server/scenarios { wait, write_bytes }
import ../main
import ../protocol { Done, Reply }
import ./regions { empty_region }

pub fn with_server(scenario: fn()) {
  scenarios.run(main.main, settings: ["--listen", "127.0.0.1:8090"], scenario)
}

// Sends lines on the named connection, and returns the lines that come back.
pub fn send(connection: Str, lines: Str) -> List<Text> {
  write_bytes(connection, "{lines}\n", 1s).bytes().utf8_lossy().lines().map(line => copy line)
}

// Sends a request that should be refused, and returns the error's code.
pub fn refusal_of(request: Str) -> Text {
  [reply] = send("a", request) else panic("there wasn't just one reply")
  json.parse(reply).at("code").text()
}

pub fn drop(region: Str) -> Text { `{"type":"drop","region":"NAME"}`.replace("NAME", region) }

pub fn plan(region: Str, terms: Str) -> Text {
  `{"type":"plan","region":"` + region + `",` + terms + "}"
}

// Each closed path is written as in "Amba-Bele".
pub fn plan_closing(region: Str, paths: [Str], terms: Str) -> Text {
  entries = paths.map(path => `{"from":"` + path.replace("-", `","to":"`) + `"}`)
  plan(region, terms + `,"closed":[` + entries.join(",") + "]")
}

pub const stop = `{"type":"stop"}`

pub fn travel_of(replies: [Text]) -> Text { json.parse(replies[0]).at("travel").text() }

// Sends a plan that has a capacity, and returns the replies in few words: a line for the start and
// for each step, then one for each post, and one for who is left out.
pub fn outline(request: Str) -> List<Text> {
  send("a", request)
    .map(line => match json.decode_strict<Reply>(line) {
      :started(started) => "starts at {started.covered}"
      :required(step) => "required {step.site} +{step.gain} = {step.covered}"
      :added(step) => "added {step.site} +{step.gain} = {step.covered}"
      :removed(step) => "removed {step.site} +{step.gain} = {step.covered}"
      :swapped(step) => "swapped {step.from} to {step.to} +{step.gain} = {step.covered}"
      :done(done) => outline_end(done).join("\n")
      else => panic("the reply isn't one that these plans have")
    })
    .join("\n")
    .lines()
    .map(line => copy line)
}

fn outline_end(done: Done) -> List<Text> {
  posts = done.posts else panic("there are no posts")
  expect not done.stopped and done.covered == posts.sum(post => post.people)
  expect posts.last_items(done.sites.size).map(post => post.site) == done.sites
  var lines = posts.map(post => {
    served = post.villages.map(village => "{village.name} {village.people} at {village.metres}")
    "{post.site} serves {post.people}: {served.join(", ")}"
  })

  left_out = done.left_out.map(village => {
    "{village.name} {village.population} {village.reason else panic("there's no reason")}"
  })

  lines.push("left out: {left_out.join(", ")}")
  lines
}

pub const long_plan_sites = 1500

// Starts a plan whose steps overflow the connection's buffer, so that it's still in progress when
// this returns. Each village has one person, and no paths.
pub fn start_long_plan(connection: Str, followed_by: Str = "") {
  villages = List.filled_by(long_plan_sites, i => {
    `{"name":"NAME","population":1}`.replace("NAME", i.zero_pad(100))
  })

  _ = send(
    connection,
    empty_region("hamlets").replace(`"villages":[`, `"villages":[` + villages.join(",")),
  )
  request = plan("hamlets", `"budget":9999,"walk_metres":0,"required":["NAME"]`)
    .replace("NAME", 7.zero_pad(100))
  _ = write_bytes(connection, "{request}\n{followed_by}", 0s)
  wait(1s)
}
