{"type":"load","region":"valley","posts":["Fika"],"villages":[{"name":"Amba","population":100},{"name":"Bele","population":200},{"name":"Cheka","population":300},{"name":"Dodo","population":400},{"name":"Embu","population":50,"can_host":false},{"name":"Fika","population":70}],"paths":[{"from":"Amba","to":"Bele","metres":3000},{"from":"Bele","to":"Cheka","metres":3000},{"from":"Cheka","to":"Dodo","metres":1000,"seasonal":true},{"from":"Dodo","to":"Embu","metres":4000}]}
{"type":"plan","region":"valley","budget":1,"walk_metres":3000,"season":"dry"}
{"type":"plan","region":"valley","budget":1,"walk_metres":3000,"season":"year_round"}
