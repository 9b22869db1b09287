// When calls share their travel, and when it's given up.
import runtime
import tasks
import server/scenarios { close }
import ./client {
  drop, plan, plan_closing, refusal_of, send, start_long_plan, travel_of, with_server,
}
import ./regions { adds_bele, empty_region, one_dry_post, one_post, valley }

test "calls share travel across budgets and limits, but not across seasons" with scenarios {
  with_server(() => {
    _ = send("a", valley)
    first = send("a", plan("valley", `"budget":2,"walk_metres":3000`))
    expect travel_of(first) == "calculated"
    expect travel_of(send("b", plan("valley", `"budget":1,"walk_metres":2000`))) == "shared"
    expect travel_of(send("b", plan("valley", `"budget":1,"walk_metres":6000`))) == "extended"
    expect travel_of(send("b", plan("valley", one_dry_post))) == "calculated"

    again = send("c", plan("valley", `"budget":2,"walk_metres":3000`))
    expect travel_of(again) == "shared" and again[1..] == first[1..]
  })
}

test "a region that's loaded again doesn't use its old travel" with scenarios {
  with_server(() => {
    request = plan("valley", one_post)
    _ = send("a", valley.replace(`,"seasonal":true`, ""))
    expect send("a", request)[1].contains(`"gain":900`)
    if each(false, true) { _ = send("a", drop("valley")) }
    _ = send("a", valley)
    expect send("a", request)[1].contains(`"gain":600`)
  })
}

test "a load that's refused leaves the old region and its travel" with scenarios {
  with_server(() => {
    _ = send("a", valley)
    expect send("a", plan("valley", one_post))[1..] == adds_bele
    expect refusal_of(valley.replace(`["Fika"]`, `["Gulu"]`)) == "unknown_village"
    again = send("a", plan("valley", one_post))
    expect travel_of(again) == "shared" and again[1..] == adds_bele
  })
}

test "a client that leaves partway doesn't take its travel with it" with scenarios {
  with_server(() => {
    start_long_plan("a")
    close("a")
    expect travel_of(send("b", plan("hamlets", `"budget":1,"walk_metres":0`))) == "shared"
  })
}

test "nothing is refused for lack of memory while travel is kept" with scenarios {
  cached = plan("valley", one_post)
  request = each(
    empty_region("other"),
    valley,
    plan("valley", `"budget":1,"walk_metres":6000`),
    plan("valley", one_dry_post),
    plan_closing("valley", ["Bele-Cheka"], one_post),
  )
  with_server(() => {
    _ = send("a", valley)
    first = send("a", cached)

    // This shortage lasts whatever is freed, so the cache has to give up everything.
    runtime.simulate_memory_shortage(true)
    expect refusal_of(request) == "full"
    runtime.simulate_memory_shortage(false)
    expect travel_of(first) == "calculated" and send("a", cached) == first
  })
}

test "calls at once calculate each season once, and get the answers they'd get alone"
    with scenarios {
  requests = [
    plan("valley", one_post),
    plan("valley", `"budget":2,"walk_metres":3000`),
    plan("valley", `"budget":2,"walk_metres":6000`),
    plan("valley", one_dry_post),
    plan("valley", `"budget":2,"walk_metres":1000,"season":"dry"`),
  ]
  with_server(() => {
    alone = requests.map(request => send("a", "{valley}\n{request}"))
    _ = send("a", valley)
    together = simulate(only: [], () => tasks.map_index(5, i => send("c{i}", requests[i])))
    for i, replies in together { expect replies[1..] == alone[i][2..] }
    expect together.count(replies => travel_of(replies) == "calculated") == 2
    expect together[..2].any(replies => travel_of(replies) == "shared")
  })
}
