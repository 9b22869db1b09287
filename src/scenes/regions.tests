// The small regions that the scenes load, each as the line that loads it.

//   Amba --3 km-- Bele --3 km-- Cheka ~~1 km, a ford~~ Dodo --4 km-- Embu      Fika
//   100           200           300                    400           50        70, with a post
pub const valley: Text = [
  `{"type":"load","region":"valley","posts":["Fika"],"villages":[`,
  `{"name":"Amba","population":100},{"name":"Bele","population":200},`,
  `{"name":"Cheka","population":300},{"name":"Dodo","population":400},`,
  `{"name":"Embu","population":50,"can_host":false},{"name":"Fika","population":70}],"paths":[`,
  `{"from":"Amba","to":"Bele","metres":3000},{"from":"Bele","to":"Cheka","metres":3000},`,
  `{"from":"Cheka","to":"Dodo","metres":1000,"seasonal":true},`,
  `{"from":"Dodo","to":"Embu","metres":4000}]}`,
].join("")

pub const one_post = `"budget":1,"walk_metres":3000`

pub const one_dry_post = `"budget":1,"walk_metres":3000,"season":"dry"`

// What follows the start of the valley's plan for `one_post`.
pub const adds_bele: List<Text> = [
  `{"type":"added","site":"Bele","gain":600,"covered":670}`,
  `{"type":"done","stopped":false,"sites":["Bele"],"covered":670,"left_out":[`
    + `{"name":"Dodo","population":400},{"name":"Embu","population":50}]}`,
]

// Five villages in a row, 1 km apart. C is the best for one post, but isn't one of the best two.
pub const row: Text = [
  `{"type":"load","region":"row","villages":[{"name":"A","population":10},`,
  `{"name":"B","population":50},{"name":"C","population":50},{"name":"D","population":50},`,
  `{"name":"E","population":10}],"paths":[{"from":"A","to":"B","metres":1000},`,
  `{"from":"B","to":"C","metres":1000},{"from":"C","to":"D","metres":1000},`,
  `{"from":"D","to":"E","metres":1000}]}`,
].join("")

pub const ridge: Text = [
  `{"type":"load","region":"ridge","posts":["Pala"],"villages":[{"name":"Pala","population":100},`,
  `{"name":"Quri","population":100,"can_host":false},{"name":"Rusa","population":0}],"paths":[`,
  `{"from":"Pala","to":"Quri","metres":1000},{"from":"Pala","to":"Rusa","metres":1000}]}`,
].join("")

pub const road: Text = [
  `{"type":"load","region":"road","villages":[{"name":"Mid","population":0},`,
  `{"name":"West","population":0},{"name":"East","population":0},`,
  `{"name":"A","population":40,"can_host":false},{"name":"B","population":50,"can_host":false},`,
  `{"name":"C","population":50,"can_host":false},{"name":"D","population":40,"can_host":false}],`,
  `"paths":[{"from":"A","to":"West","metres":500},{"from":"West","to":"B","metres":1000},`,
  `{"from":"B","to":"Mid","metres":1000},{"from":"Mid","to":"C","metres":1000},`,
  `{"from":"C","to":"East","metres":1000},{"from":"East","to":"D","metres":500}]}`,
].join("")

pub const river: Text = [
  `{"type":"load","region":"river","posts":["Ona"],"villages":[{"name":"Ona","population":100},`,
  `{"name":"Pita","population":200},{"name":"Rumi","population":50}],"paths":[`,
  `{"from":"Ona","to":"Pita","metres":1000},`,
  `{"from":"Pita","to":"Ona","metres":1200,"seasonal":true},`,
  `{"from":"Ona","to":"Rumi","metres":900},{"from":"Rumi","to":"Pita","metres":1100}]}`,
].join("")

pub fn empty_region(name: Str) -> Text {
  `{"type":"load","region":"NAME","villages":[],"paths":[]}`.replace("NAME", name)
}
