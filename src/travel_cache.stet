// Lets calls share their travel. There's one `Travel` for each region, season and set of cuts, for
// the longest limit that has been asked for. Only one call at a time extends it, and those who need
// more wait. They share a refusal too, since it takes as long to find as the largest travel does.
//
// Travel that no plan is using is kept only to save time, so it gives way to any request's `Room`.
import json { Json }
import lru { Lru }
import runtime
import server/config
import server/listener { EndReason }
import server/slots
import ./estimates
import ./heavy
import ./refusal { Refusal }
import ./region { Cuts, Ends, Region, max_paths, without }
import ./state { LoadedRegion }
import ./travel { Metres, Season, Travel, max_walks, too_many_walks }

const max_entries = 128
const max_bytes = 1 << 30

// Each calculation can take 400 MB, so only a few run at once.
const max_calculations = 4

// What a call had to do for its travel.
pub type Work = calculated | extended | shared
pub Work is Json

// A region that's loaded again has a new version, so its old travel is never found, and ages out.
data TravelKey { version: Int, season: Season, cuts: List<Ends> = [] }

fn TravelKey.bytes(self) -> Size { estimates.to_file_cuts(@cuts.size) }

pub locked port Travels = Cache {
  quota,
  get,
  put,
  refusal,
  put_refused,
  lend,
  take_back,
  bytes_wanted,
  change_bytes_wanted,
  evict_unused,
}

pub type Cache {
  walks_allowed: Int,
  entries: Lru<TravelKey, Frozen<Travel>>,
  refused: Lru<TravelKey, Metres>,        // the shortest limit that has been found too large
  loans: List<(TravelKey, Metres)> = [],  // the key and limit of each plan's travel
  wanted: Int = 0,                        // the bytes of all the rooms together
}

pub fn new(quota: Int = max_walks) -> Cache {
  // No room is made for a connection or a short line, so the cache never fills the memory.
  bytes = if runtime.read(:memory_limit) is some(limit) {
    min(limit / 2, max_bytes)
  } else {
    max_bytes
  }

  Cache {
    walks_allowed: quota,
    entries: Lru.new(max_entries, bytes),
    refused: Lru.new(max_entries, estimates.to_file_cuts(max_paths)),
  }
}

// The most walks that one `Travel` may have.
fn Cache.quota(self) -> Int { @walks_allowed }

fn Cache.get(edit self, key: TravelKey) -> Frozen<Travel>? { @entries.get(key) }

fn Cache.put(edit self, key: TravelKey, travel: Frozen<Travel>, bytes: Size) {
  _ = @entries.put(key, travel, weight: bytes + key.bytes())
}

fn Cache.lend(edit self, key: TravelKey, limit: Metres) { @loans.push((key, limit)) }

fn Cache.take_back(edit self, key: TravelKey, limit: Metres) {
  if @loans.find((key, limit)) is some(at) { _ = @loans.swap_remove(at) }
}

fn Cache.bytes_wanted(self) -> Int { @wanted }

fn Cache.change_bytes_wanted(edit self, change: Int) { @wanted += change }

// Evicts the oldest travel that no plan is using, and returns false if there's none. Evicting the
// rest would free nothing, and the next call for it would need memory for a second copy.
fn Cache.evict_unused(edit self) -> Bool {
  for _ in 0..@entries.size() {
    (key, travel) = @entries.pop_oldest() else break
    if not @loans.has((key, travel.limit)) { return true }
    @put(key, travel, estimates.to_keep_travel(travel.value))
  }

  false
}

// A longer limit has all the walks of a shorter one, so it's too large as well.
fn Cache.refusal(edit self, key: TravelKey, limit: Metres) -> Refusal? {
  shortest = try @refused.get(key)
  if limit >= shortest { too_many_walks(limit, @walks_allowed) } else { none }
}

fn Cache.put_refused(edit self, key: TravelKey, limit: Metres) {
  _ = @refused.put(key, limit, weight: key.bytes())
}

// Memory that a request may need. Unused travel is kept out of it for as long as this is held.
pub unique type Room { bytes: Size } cleanup Travels.change_bytes_wanted(-bytes)

pub fn make_room(bytes: Size) -> Room {
  Travels.change_bytes_wanted(bytes)
  room = Room { bytes }
  give_way()
  room
}

// Runs `work` in a room of this size. That's only an estimate, so work that's short of memory gets
// a second try, during which no unused travel is kept.
pub inline fn with_room<R: Owned>(bytes: Size, work: fn() -> R fails Refusal | EndReason) -> R
    fails Refusal | EndReason {
  _room = make_room(bytes)
  work() catch Refusal { code: :full, .. } {
    _all = make_room(runtime.read(:memory_limit) else max_bytes)
    work()
  }
}

fn give_way() {
  while not config.has_memory_for_growth(Travels.bytes_wanted()) and Travels.evict_unused() {}
}

// A plan holds this for as long as it uses its travel.
pub unique type Loan { key: TravelKey, limit: Metres } cleanup end_loan(key, limit)

fn Loan.new(key: TravelKey, travel: Travel) -> Loan {
  Travels.lend(key, travel.limit)
  Loan { key, limit: travel.limit }
}

fn end_loan(key: TravelKey, limit: Metres) {
  Travels.take_back(key, limit)
  give_way()
}

// Returns travel whose limit is at least `limit`. To share it, calls have to give their cuts in the
// same order.
pub fn travel_for(
  loaded: LoadedRegion,
  cuts: Cuts,
  season: Season,
  limit: Metres,
) -> (Frozen<Travel>, Work, Loan) {
  // This holds whatever other calls have put in the cache.
  claim if succeeds {
    result.0.region.value.is_rest_of(loaded.region.value, cuts)
      and result.0.season == season
      and result.0.limit >= limit
  }

  key = TravelKey { version: loaded.version, season, cuts: cuts.keys() }
  if look_up(key, loaded.region.value, cuts) is some(travel) and travel.limit >= limit {
    return (travel, :shared, Loan(key, travel.value))
  }

  in_turn("travel {key.version} {season} {cuts.map(ends => (ends.first, ends.second))}", 1, () => {
    // The call that this one waited for may have done some or all of the work.
    if look_up(key, loaded.region.value, cuts) is some(travel) and travel.limit >= limit {
      return (travel, Work.shared, Loan(key, travel.value))
    }

    (travel, work) = calculate(key, loaded.region, cuts, limit)
    loan = Loan(key, travel.value)
    Travels.put(key, travel, estimates.to_keep_travel(travel.value))
    (travel, work, loan)
  })
}

// The key only says where to look, so that a slip in versions couldn't give a wrong plan. Comparing
// the regions takes far less than planning does.
fn look_up(key: TravelKey, region: Region, cuts: Cuts) -> Frozen<Travel>? {
  travel = try Travels.get(key)
  if travel.season == key.season and travel.region.value.is_same_as(region, cuts) {
    travel
  } else {
    none
  }
}

// A region with cuts is a copy, which is made here so that calls that wait or share don't hold one.
fn calculate(
  key: TravelKey,
  region: Frozen<Region>,
  cuts: Cuts,
  limit: Metres,
) -> (Frozen<Travel>, Work) {
  if Travels.refusal(key, limit) is some(refusal) { fail refusal }
  in_turn("calculations", max_calculations, () => {
    quota = Travels.quota()
    with_room(estimates.to_find_travel(region.value, cuts, quota), () => {
      heavy.check_memory()

      // Travel for a shorter limit may have had to give way too, so it's only looked up now.
      known = look_up(key, region.value, cuts)
      travel = heavy.compute_once(() => {
        start = known else Frozen.of(Travel(without(region, cuts), key.season))
        Frozen.of(start.value.extended(limit, quota))
      })

      (travel, if known is none { Work.calculated } else { Work.extended })
    })
  }) catch Refusal(refusal) {
    if refusal.code is :too_large { Travels.put_refused(key, limit) }
    fail refusal
  }
}

// Runs `work` once fewer than `at_once` others are running under this name.
fn in_turn<R: Owned, E>(name: Str, at_once: Int, work: fn() -> R fails E) -> R fails E | EndReason {
  slots.run_when_free(name, () => at_once, forever, work) else fail EndReason.draining
}
