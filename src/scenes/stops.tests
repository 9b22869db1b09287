// Ending a plan early, by a `stop` or a shutdown.
import json
import random
import tasks
import server/scenarios { checkpoint, send_sigterm, wait }
import ./client { drop, long_plan_sites, plan, send, start_long_plan, stop, with_server }
import ./regions { adds_bele, one_post, row, valley }

test "a plan that's stopped at once has its required sites" with scenarios {
  with_server(() => {
    _ = send("a", row)
    request = plan("row", `"budget":3,"walk_metres":1000,"required":["D"]`)
    expect send("a", "{request}\n\n{stop}")[1..] == [
      `{"type":"required","site":"D","gain":110,"covered":110}`,
      `{"type":"done","stopped":true,"sites":["D"],"covered":110,"left_out":`
        + `[{"name":"A","population":10},{"name":"B","population":50}]}`,
    ]
  })
}

test "a stop is for just the plan before it" with scenarios {
  with_server(() => {
    _ = send("a", row)
    request = plan("row", `"budget":2,"walk_metres":1000`)
    ends = send("a", [stop, request, request, stop, request].join("\n"))
      .filter(line => line.contains(`"type":"done"`))
    expect ends.map(line => json.parse(line).at("stopped").bool()) == [false, true, false]
    expect send("a", stop) == []
  })
}

test "a stop does nothing if a load or a drop comes between it and the plan" with scenarios {
  (between, reply) = if each(false, true) {
    (valley, `{"type":"loaded","region":"valley","villages":6,"people":1120}`)
  } else {
    (drop("valley"), `{"type":"dropped","region":"valley"}`)
  }

  with_server(() => {
    _ = send("a", valley)
    replies = send("a", "{plan("valley", one_post)}\n{between}\n{stop}")
    expect replies[0] == `{"type":"started","people":1120,"covered":70,"travel":"calculated"}`
    expect replies[1..] == adds_bele + [reply]
    expect send("a", "") == []
  })
}

test "a bad line that's waiting behind a plan doesn't stop it" with scenarios {
  with_server(() => {
    _ = send("a", row)
    request = plan("row", `"budget":2,"walk_metres":1000`)
    whole = send("a", request)
    replies = send("a", "{request}\nstop")
    expect replies[1..whole.size] == whole[1..] and replies.size == whole.size + 1
    expect json.parse(replies[whole.size]).at("code").text() == "bad_request"
  })
}

// Expects the replies to be a plan that was stopped partway, and that adds up.
fn expect_partial_plan(replies: [Text]) {
  done = json.parse(replies[replies.size - 1])
  sites = done.at("sites").decode<List<Text>>()
  expect done.at("stopped").bool() and 1 < sites.size < long_plan_sites
  expect sites[0] == 7.zero_pad(100)
  expect replies[1..replies.size - 1].map(line => copy json.parse(line).at("site").text()) == sites
  expect done.at("covered").int() == sites.size
  expect done.at("left_out").decode<List<json.RawJson>>().size == long_plan_sites - sites.size
}

test "a plan can be stopped partway, and a slow reader holds up nobody else" with scenarios {
  replacement = row.replace(`"row"`, `"hamlets"`)
  with_server(() => {
    start_long_plan("a")
    expect send("b", "{replacement}\n" + plan("hamlets", `"budget":1,"walk_metres":1000`)).size == 4
    expect_partial_plan(send("a", stop))
  })
}

test "a shutdown ends a plan in progress with what it has so far" with scenarios {
  with_server(() => {
    start_long_plan("a")
    since = checkpoint()
    tasks.all(send_sigterm, () => {
      wait(500ms)
      expect_partial_plan(send("a", ""))
    })

    expect since.exit_codes() == [0]
  })
}

test "a stop is heard if it's padded, or follows many blank lines" with scenarios {
  lines = each(stop.replace(":", ":" + " ".repeat(300)), "\n".repeat(70_000) + stop)
  with_server(() => {
    _ = send("a", valley)
    request = plan("valley", one_post)
    expect send("a", "{request}\n{lines}")[1]
      .starts_with(`{"type":"done","stopped":true,"sites":[],"covered":70,`)
    expect send("a", request)[2].starts_with(`{"type":"done","stopped":false,"sites":["Bele"],`)
  })
}

test "a long stop is heard when its end arrives, and its start stops nothing" with scenarios {
  start = `{"type":` + " ".repeat(each(300, 70_000))
  is_stop = each(false, true)
  with_server(() => {
    start_long_plan("a", followed_by: start)
    wait(40s)
    replies = send("a", if is_stop { `"stop"}` } else { `"drop","region":"hamlets"}` })
    done = replies.first_where(line => line.contains(`"type":"done"`)) else panic("it didn't end")
    expect json.parse(done).at("stopped").bool() == is_stop
  })
}

fn draw_padding(edit rng: random.Rng, spaces: [Str]) -> Text {
  size = if rng.below(12) == 0 { 70_000 } else { [0, 0, 0, 1, 3, 300][rng.below(6)] }
  (spaces[rng.below(spaces.size)] + spaces[rng.below(spaces.size)]).repeat(size)
}

// Blank lines, and then one of the ways to write a stop, or a line that's nearly one.
fn draw_stop(edit rng: random.Rng) -> Text {
  var text = draw_padding(edit rng, ["\n", "\r\n", " ", "\u{c}"]) + "\n"
  text.add(["", "", "", "\u{feff}", "\u{feff}", " \u{feff}", "\u{c}"][rng.below(7)])
  name = [`"type"`, `"\u0074\u0079\u0070\u0065"`][rng.below(2)]
  value = [`"stop"`, `"stop"`, `"\u0073\u0074\u006f\u0070"`, `"stop "`, `"drop","region":"x"`]
  for token in ["", "\{", name, ":", value[rng.below(value.size)], "}"] {
    text.add(token + draw_padding(edit rng, [" ", "\t", "\r"]))
  }

  text
}

test "lines stop a plan just if they'd be taken for a stop with no plan running" (seed: u16)
    with scenarios {
  var rng = random.new(seed)
  lines = draw_stop(edit rng)
  request = plan("row", `"budget":2,"walk_metres":1000` + ["", `,"capacity":100`][rng.below(2)])
  with_server(() => {
    _ = send("a", row)
    alone = send("b", lines)
    replies = send("a", "{request}\n{lines}")
    end = replies.size - alone.size
    expect json.parse(replies[end - 1]).at("stopped").bool() == alone.is_empty()
    expect replies[end..] == alone
  })
}
