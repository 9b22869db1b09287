// Loading, replacing and dropping regions.
import json
import tasks
import server/scenarios { write_bytes }
import ./client { drop, long_plan_sites, plan, refusal_of, send, start_long_plan, with_server }
import ./regions { empty_region, row, valley }

test "a region that one client loads is there for another" with scenarios {
  with_server(() => {
    expect send("a", valley) == [`{"type":"loaded","region":"valley","villages":6,"people":1120}`]
    expect send("b", "\n{drop("valley")}") == [`{"type":"dropped","region":"valley"}`]
    expect refusal_of(drop("valley")) == "unknown_region"
  })
}

test "a survey whose names don't fit together is refused, and isn't kept" with scenarios {
  with_server(() => {
    expect refusal_of(valley.replace(`"name":"Fika"`, `"name":"Amba"`)) == "duplicate_village"
    expect refusal_of(valley.replace(`"to":"Embu"`, `"to":"embu"`)) == "unknown_village"
    expect refusal_of(valley.replace(`["Fika"]`, `["Gulu"]`)) == "unknown_village"
    expect refusal_of(drop("valley")) == "unknown_region"
  })
}

test "names are compared exactly, are sent back as they came, and have up to 100 bytes"
    with scenarios {
  longest = "é".repeat(50)
  load = [
    `{"type":"load","region":"names","paths":[],"villages":[{"name":"Bele","population":1},`,
    `{"name":"bele","population":2},{"name":"Bélé","population":3},{"name":"LONG","population":4}]}`,
  ].join("")

  with_server(() => {
    _ = send("a", load.replace("LONG", longest))
    expect send("a", plan("names", `"budget":1,"walk_metres":0`))[1..] == [
      `{"type":"added","site":"LONG","gain":4,"covered":4}`.replace("LONG", longest),
      `{"type":"done","stopped":false,"sites":["LONG"],"covered":4,`.replace("LONG", longest)
        + `"left_out":[{"name":"Bele","population":1},{"name":"bele","population":2},`
        + `{"name":"Bélé","population":3}]}`,
    ]

    reply = write_bytes("a", load.replace("LONG", longest + "a") + "\n", 1s)
    expect json.parse(reply.bytes()).at("code").text() == "bad_request" and reply.is_closed()
  })
}

test "a 65th region is refused until another is dropped" with scenarios {
  with_server(() => {
    replies = send("a", List.filled_by(64, i => empty_region("r{i}")).join("\n"))
    expect replies.count(reply => reply.contains(`"type":"loaded"`)) == 64
    expect refusal_of(valley) == "full"
    expect send("a", drop("r0")) == [`{"type":"dropped","region":"r0"}`]
    expect send("a", valley)[0].contains(`"type":"loaded"`)
    expect refusal_of(empty_region("r0")) == "full"
  })
}

test "clients that load at once can't both take the last place" with scenarios {
  with_server(() => {
    expect send("a", List.filled_by(63, i => empty_region("old-{i}")).join("\n")).size == 63
    replies = simulate(only: [], () => tasks.map_index(2, i => send("c{i}", empty_region("{i}"))))
    expect replies.count(lines => lines[0].contains(`"type":"loaded"`)) == 1
    expect replies.count(lines => lines[0].contains(`"code":"full"`)) == 1
    expect send("a", empty_region("old-0"))[0].contains(`"type":"loaded"`)
  })
}

test "a plan that races a load is wholly for the old region or the new" with scenarios {
  replacement = row.replace(`"row"`, `"valley"`)
  with_server(() => {
    request = plan("valley", `"budget":2,"walk_metres":3000`)
    for_row = send("a", "{replacement}\n{request}")
    for_valley = send("a", "{valley}\n{request}")
    _ = send("a", valley)
    (raced, _) =
      simulate(only: [], () => tasks.all(() => send("b", request), () => send("c", replacement)))
    expect raced == for_valley[1..] or raced == for_row[1..]
    expect send("a", request)[1..] == for_row[2..]
  })
}

test "a plan in progress keeps its region when that's dropped" with scenarios {
  with_server(() => {
    start_long_plan("a")
    expect send("b", drop("hamlets"))[0].contains(`"type":"dropped"`)
    done = json.parse(send("a", "").last() else panic("there was no reply"))
    expect not done.at("stopped").bool() and done.at("covered").int() == long_plan_sites
  })
}
