// Plans with no capacity.
import server/scenarios
import ./client { plan, refusal_of, send, with_server }
import ./regions { empty_region, one_dry_post, row, valley }

test "a plan streams its sites, and ends with the villages that are left out" with scenarios {
  with_server(() => {
    _ = send("a", valley)
    expect send("a", plan("valley", `"budget":2,"walk_metres":3000`)) == [
      `{"type":"started","people":1120,"covered":70,"travel":"calculated"}`,
      `{"type":"added","site":"Bele","gain":600,"covered":670}`,
      `{"type":"added","site":"Dodo","gain":400,"covered":1070}`,
      `{"type":"done","stopped":false,"sites":["Bele","Dodo"],"covered":1070,"left_out":[{"name":"Embu","population":50}]}`,
    ]
  })
}

test "only a plan for the dry season counts on the ford" with scenarios {
  with_server(() => {
    _ = send("a", valley)
    expect send("a", plan("valley", one_dry_post))[1]
      == `{"type":"added","site":"Cheka","gain":900,"covered":970}`
    expect send("a", plan("valley", `"budget":1,"walk_metres":3000,"season":"year_round"`))[1]
      == `{"type":"added","site":"Bele","gain":600,"covered":670}`
  })
}

test "a plan is improved by a swap, or loses a site that the others make needless" with scenarios {
  with_server(() => {
    _ = send("a", row)
    expect send("a", plan("row", `"budget":2,"walk_metres":1000`))[1..] == [
      `{"type":"added","site":"C","gain":150,"covered":150}`,
      `{"type":"added","site":"A","gain":10,"covered":160}`,
      `{"type":"swapped","from":"C","to":"D","gain":10,"covered":170}`,
      `{"type":"done","stopped":false,"sites":["A","D"],"covered":170,"left_out":[]}`,
    ]
    expect send("a", plan("row", `"budget":3,"walk_metres":1000`))[3..] == [
      `{"type":"added","site":"D","gain":10,"covered":170}`,
      `{"type":"removed","site":"C","gain":0,"covered":170}`,
      `{"type":"done","stopped":false,"sites":["A","D"],"covered":170,"left_out":[]}`,
    ]
  })
}

test "every existing post counts, and counts once if it's named twice" with scenarios {
  with_server(() => {
    _ = send("a", valley.replace(`["Fika"]`, `["Fika","Amba","Embu","Amba"]`))
    expect send("a", plan("valley", `"budget":0,"walk_metres":3000`)) == [
      `{"type":"started","people":1120,"covered":420,"travel":"calculated"}`,
      `{"type":"done","stopped":false,"sites":[],"covered":420,"left_out":`
        + `[{"name":"Cheka","population":300},{"name":"Dodo","population":400}]}`,
    ]
  })
}

test "required sites come first, and stay even if they gain nobody" with scenarios {
  with_server(() => {
    _ = send("a", valley)
    expect send(
      "a",
      plan("valley", `"budget":3,"walk_metres":4000,"required":["Bele","Amba"]`),
    )[1..]
      == [
        `{"type":"required","site":"Bele","gain":600,"covered":670}`,
        `{"type":"required","site":"Amba","gain":0,"covered":670}`,
        `{"type":"added","site":"Dodo","gain":450,"covered":1120}`,
        `{"type":"done","stopped":false,"sites":["Bele","Amba","Dodo"],"covered":1120,"left_out":[]}`,
      ]
  })
}

test "a plan that can't be made is refused, and the connection stays open" with scenarios {
  with_server(() => {
    expect refusal_of(plan("valley", `"budget":1,"walk_metres":9`)) == "unknown_region"
    _ = send("a", valley)
    expect refusal_of(plan("valley", `"budget":1,"walk_metres":9,"required":["Gulu"]`))
      == "unknown_village"
    expect refusal_of(plan("valley", `"budget":0,"walk_metres":9,"required":["Amba"]`))
      == "over_budget"
    expect refusal_of(plan("valley", `"budget":1,"walk_metres":9,"required":["Fika"]`))
      == "bad_required_site"
    expect refusal_of(plan("valley", `"budget":-1,"walk_metres":9`)) == "bad_request"
  })
}

test "a region with no villages has an empty plan" with scenarios {
  with_server(() => {
    _ = send("a", empty_region("empty"))
    expect send("a", plan("empty", `"budget":5,"walk_metres":0`)) == [
      `{"type":"started","people":0,"covered":0,"travel":"calculated"}`,
      `{"type":"done","stopped":false,"sites":[],"covered":0,"left_out":[]}`,
    ]
  })
}
