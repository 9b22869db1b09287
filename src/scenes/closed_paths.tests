// Plans that leave out some paths.
import json
import server/scenarios { write_bytes }
import ./client { outline, plan, plan_closing, refusal_of, send, travel_of, with_server }
import ./regions { adds_bele, one_dry_post, one_post, river, valley }

test "a plan leaves out a closed path, and shares its travel across budgets" with scenarios {
  with_server(() => {
    _ = send("a", valley)
    expect send("a", plan_closing("valley", ["Bele-Cheka"], one_dry_post)) == [
      `{"type":"started","people":1120,"covered":70,"travel":"calculated"}`,
      `{"type":"added","site":"Cheka","gain":700,"covered":770}`,
      `{"type":"done","stopped":false,"sites":["Cheka"],"covered":770,"left_out":[`
        + `{"name":"Amba","population":100},{"name":"Bele","population":200},`
        + `{"name":"Embu","population":50}]}`,
    ]
    expect send(
      "a",
      plan_closing("valley", ["Bele-Cheka"], `"budget":2,"walk_metres":3000,"season":"dry"`),
    )
      == [
        `{"type":"started","people":1120,"covered":70,"travel":"shared"}`,
        `{"type":"added","site":"Cheka","gain":700,"covered":770}`,
        `{"type":"added","site":"Amba","gain":300,"covered":1070}`,
        `{"type":"done","stopped":false,"sites":["Cheka","Amba"],"covered":1070,"left_out":[`
          + `{"name":"Embu","population":50}]}`,
      ]
  })
}

test "closing a seasonal path changes nothing in a year-round plan" with scenarios {
  terms = `"budget":1,"walk_metres":3000,"season":"year_round"`
  with_server(() => {
    _ = send("a", valley)
    replies = send("a", plan_closing("valley", ["Dodo-Cheka", "Dodo-Cheka"], terms))
    expect replies == [
      `{"type":"started","people":1120,"covered":70,"travel":"calculated"}`,
      `{"type":"added","site":"Bele","gain":600,"covered":670}`,
      `{"type":"done","stopped":false,"sites":["Bele"],"covered":670,"left_out":[`
        + `{"name":"Dodo","population":400},{"name":"Embu","population":50}]}`,
    ]

    usual = send("a", plan("valley", terms))
    expect travel_of(usual) == "shared" and usual[1..] == replies[1..]
  })
}

test "a required site gains only those who can still walk to it" with scenarios {
  with_server(() => {
    _ = send("a", valley)
    terms = one_dry_post + `,"required":["Bele"]`
    expect send("a", plan_closing("valley", ["Cheka-Bele", "Amba-Bele"], terms)) == [
      `{"type":"started","people":1120,"covered":70,"travel":"calculated"}`,
      `{"type":"required","site":"Bele","gain":200,"covered":270}`,
      `{"type":"done","stopped":false,"sites":["Bele"],"covered":270,"left_out":[`
        + `{"name":"Amba","population":100},{"name":"Cheka","population":300},`
        + `{"name":"Dodo","population":400},{"name":"Embu","population":50}]}`,
    ]
  })
}

test "an entry closes every direct path, and people go around if that's within the limit"
    with scenarios {
  terms = `"budget":0,"season":"dry","capacity":1000,"walk_metres":`
  with_server(() => {
    _ = send("a", river)
    expect outline(plan_closing("river", ["Ona-Pita"], terms + "2000")) == [
      "starts at 350",
      "Ona serves 350: Ona 100 at 0, Pita 200 at 2000, Rumi 50 at 900",
      "left out: ",
    ]
    expect outline(plan_closing("river", ["Ona-Pita"], terms + "1999")) == [
      "starts at 150",
      "Ona serves 150: Ona 100 at 0, Rumi 50 at 900",
      "left out: Pita 200 too_far",
    ]
  })
}

test "a path from a village to itself can be closed, which changes nothing" with scenarios {
  with_server(() => {
    _ = send("a", valley.replace(`"paths":[`, `"paths":[{"from":"Amba","to":"Amba","metres":500},`))
    expect send("a", plan("valley", one_post))[1..] == adds_bele
    expect send("a", plan_closing("valley", ["Amba-Amba"], one_post))[1..] == adds_bele
    expect refusal_of(plan_closing("valley", ["Bele-Bele"], one_post)) == "unknown_path"
  })
}

test "an entry that names no path is refused, and the connection stays open" with scenarios {
  with_server(() => {
    _ = send("a", valley)
    expect refusal_of(plan_closing("valley", ["Amba-Zola"], one_dry_post)) == "unknown_village"
    expect send("a", plan_closing("valley", ["Amba-Bele", "Amba-Cheka"], one_dry_post)) == [
      `{"type":"error","code":"unknown_path","message":"no path joins Amba and Cheka directly"}`,
    ]
    expect refusal_of(plan_closing("valley", ["Amba-Cheka"], one_dry_post)) == "unknown_path"
    expect refusal_of(plan_closing("valley", ["Amba-Amba"], one_dry_post)) == "unknown_path"
    expect send("a", plan_closing("valley", [], one_dry_post))[1]
      == `{"type":"added","site":"Cheka","gain":900,"covered":970}`
    expect travel_of(send("a", plan("valley", one_dry_post))) == "shared"
  })
}

test "an entry with a missing or unknown field closes the connection" with scenarios {
  entries = each(`[{"from":"Bele"}]`, `[{"from":"Bele","to":"Cheka","metres":3000}]`, "null")
  with_server(() => {
    _ = send("a", valley)
    reply = write_bytes("b", plan("valley", one_dry_post + `,"closed":` + entries) + "\n", 1s)
    expect json.parse(reply.bytes()).at("code").text() == "bad_request" and reply.is_closed()
  })
}

test "calls share travel just if they close the same paths, however they list them" with scenarios {
  further = `"budget":1,"walk_metres":6000,"season":"dry"`
  with_server(() => {
    _ = send("a", valley)
    usual = send("a", plan("valley", one_dry_post))
    first = send("a", plan_closing("valley", ["Amba-Bele", "Cheka-Dodo"], one_dry_post))
    expect travel_of(first) == "calculated"
    expect travel_of(send("b", plan_closing("valley", ["Amba-Bele"], one_dry_post))) == "calculated"
    expect travel_of(send("b", plan_closing("valley", ["Cheka-Dodo", "Bele-Amba"], further)))
      == "extended"

    again =
      send("b", plan_closing("valley", ["Dodo-Cheka", "Amba-Bele", "Cheka-Dodo"], one_dry_post))
    expect travel_of(again) == "shared" and again[1..] == first[1..]
    after = send("b", plan("valley", one_dry_post))
    expect travel_of(after) == "shared" and after[1..] == usual[1..]
  })
}
