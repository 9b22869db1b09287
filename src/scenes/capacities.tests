// Plans with a capacity.
import json
import server/scenarios
import ../audit
import ../protocol { Reply, Request, Served }
import ../region { Survey, SurveyedPath, Village }
import ./client { outline, plan, refusal_of, send, travel_of, with_server }
import ./regions { one_dry_post, ridge, road, row, valley }

test "a plan with a capacity ends by saying who goes to which post" with scenarios {
  with_server(() => {
    _ = send("a", valley)
    expect send("a", plan("valley", `"budget":2,"walk_metres":3000,"season":"dry","capacity":500`))
      == [
        `{"type":"started","people":1120,"covered":70,"travel":"calculated"}`,
        `{"type":"added","site":"Bele","gain":500,"covered":570}`,
        `{"type":"added","site":"Cheka","gain":500,"covered":1070}`,
        [
          `{"type":"done","stopped":false,"sites":["Bele","Cheka"],"covered":1070,`,
          `"left_out":[{"name":"Embu","population":50,"reason":"too_far"}],"posts":[`,
          `{"site":"Fika","people":70,"villages":[{"name":"Fika","people":70,"metres":0}]},`,
          `{"site":"Bele","people":500,"villages":[{"name":"Amba","people":100,"metres":3000},`,
          `{"name":"Bele","people":200,"metres":0},{"name":"Cheka","people":200,"metres":3000}]},`,
          `{"site":"Cheka","people":500,"villages":[{"name":"Cheka","people":100,"metres":0},`,
          `{"name":"Dodo","people":400,"metres":1000}]}]}`,
        ].join(""),
      ]
  })
}

test "a post that fills takes the nearest people, and the rest are told why they have none"
    with scenarios {
  with_server(() => {
    _ = send("a", valley)
    expect outline(
      plan("valley", `"budget":1,"walk_metres":3000,"capacity":400,"required":["Cheka"]`)
    )
      == [
        "starts at 70",
        "required Cheka +400 = 470",
        "Fika serves 70: Fika 70 at 0",
        "Cheka serves 400: Bele 100 at 3000, Cheka 300 at 0",
        "left out: Amba 100 too_far, Bele 100 posts_full, Dodo 400 too_far, Embu 50 too_far",
      ]
  })
}

test "an existing post has a capacity too, and calls share travel whatever theirs is"
    with scenarios {
  with_server(() => {
    _ = send("a", valley)
    _ = send(
      "a",
      plan("valley", `"budget":2,"walk_metres":3000,"season":"dry"` + each("", `,"capacity":500`)),
    )
    request = plan("valley", `"budget":0,"walk_metres":3000,"season":"dry","capacity":50`)
    expect travel_of(send("a", request)) == "shared"
    expect outline(request) == [
      "starts at 50",
      "Fika serves 50: Fika 50 at 0",
      "left out: Amba 100 too_far, Bele 200 too_far, Cheka 300 too_far, Dodo 400 too_far, "
        + "Embu 50 too_far, Fika 20 posts_full",
    ]
  })
}

test "a new post can take people from another, to make room there" with scenarios {
  with_server(() => {
    _ = send("a", ridge)
    expect outline(plan("ridge", `"budget":1,"walk_metres":1000,"capacity":100`)) == [
      "starts at 100",
      "added Rusa +100 = 200",
      "Pala serves 100: Quri 100 at 1000",
      "Rusa serves 100: Pala 100 at 1000",
      "left out: ",
    ]
    expect send("a", plan("ridge", `"budget":1,"walk_metres":1000`)) == [
      `{"type":"started","people":200,"covered":200,"travel":"shared"}`,
      `{"type":"done","stopped":false,"sites":[],"covered":200,"left_out":[]}`,
    ]
  })
}

test "a swap goes by the people who can be served" with scenarios {
  with_server(() => {
    _ = send("a", road)
    expect outline(plan("road", `"budget":2,"walk_metres":1000,"capacity":80`)) == [
      "starts at 0",
      "added Mid +80 = 80",
      "added West +60 = 140",
      "swapped Mid to East +20 = 160",
      "West serves 80: A 40 at 500, B 40 at 1000",
      "East serves 80: C 40 at 1000, D 40 at 500",
      "left out: B 10 posts_full, C 10 posts_full",
    ]
  })
}

test "a post is removed if the others can serve as many" with scenarios {
  with_server(() => {
    _ = send("a", row)
    expect outline(plan("row", `"budget":3,"walk_metres":1000,"capacity":150`)) == [
      "starts at 0",
      "added C +150 = 150",
      "added A +10 = 160",
      "added D +10 = 170",
      "removed C +0 = 170",
      "A serves 60: A 10 at 0, B 50 at 1000",
      "D serves 110: C 50 at 1000, D 50 at 0, E 10 at 1000",
      "left out: ",
    ]
  })
}

test "five billion people are counted exactly, with a capacity or without" with scenarios {
  villages = List.filled_by(50, i => Village { name: "v{i}", population: 100_000_000 })
  paths = villages[1..].map(to => SurveyedPath { from: "v0", to: to.name, metres: 1_000_000 })
  terms = `"budget":1,"walk_metres":1000000`
  with_server(() => {
    _ = send("a", json.encode(Request.load(Survey { region: "star", villages, paths })))
    expect send("a", plan("star", terms))[1]
      == `{"type":"added","site":"v0","gain":5000000000,"covered":5000000000}`

    replies = send("a", plan("star", terms + `,"capacity":1000000000`))
    expect replies[1] == `{"type":"added","site":"v0","gain":1000000000,"covered":1000000000}`
    :done(done) = json.decode_strict<Reply>(replies[2]) else panic("it didn't end")
    some([post]) = done.posts else panic("there isn't just one post")
    expect post.villages[0] == Served { name: "v0", people: 100_000_000, metres: 0 }
    expect done.left_out.sum(village => village.population) == 4_000_000_000
    expect done.left_out.all(village => village.reason is some(:posts_full))
  })
}

test "the largest capacity changes no step, and a tie in walking always goes the same way"
    with scenarios {
  with_server(() => {
    terms = `"budget":2,"walk_metres":3000,"season":"dry"`
    request = plan("valley", terms + `,"capacity":1000000000`)
    _ = send("a", valley)
    first = send("a", request)
    expect first[1..first.size - 1] == [
      `{"type":"added","site":"Cheka","gain":900,"covered":970}`,
      `{"type":"added","site":"Amba","gain":100,"covered":1070}`,
    ]
    expect send("a", plan("valley", terms))[1..3] == first[1..3]

    :load(survey) = json.decode<Request>(valley) else panic("it isn't a load")
    :plan(question) = json.decode<Request>(request) else panic("it isn't a plan")
    audit.check_replies(survey, question, first)

    _ = send("a", plan("valley", `"budget":1,"walk_metres":9000,"season":"dry"`))
    expect send("b", request)[1..] == first[1..]
  })
}

test "a village's own capacity counts only in a plan that has one" with scenarios {
  with_dodo = valley.replace(`"population":400`, `"population":400,"capacity":800`)
  terms = one_dry_post
  with_server(() => {
    _ = send("a", valley)
    unlimited = send("a", plan("valley", terms))
    _ = send("a", with_dodo)
    expect send("a", plan("valley", terms)) == unlimited
    expect send("b", with_dodo.replace("800", "0"))[0].contains(`"code":"bad_request"`)
    expect outline(plan("valley", terms + `,"capacity":500`)) == [
      "starts at 70",
      "added Dodo +700 = 770",
      "Fika serves 70: Fika 70 at 0",
      "Dodo serves 700: Cheka 300 at 1000, Dodo 400 at 0",
      "left out: Amba 100 too_far, Bele 200 too_far, Embu 50 too_far",
    ]
  })
}

test "a capacity that isn't a whole number in range is refused" with scenarios {
  capacity = each("0", "-1", "2.5", "1000000001", "null", `"500"`)
  with_server(() => {
    _ = send("a", valley)
    expect refusal_of(plan("valley", `"budget":1,"walk_metres":9,"capacity":` + capacity))
      == "bad_request"
  })
}
