// Lets calls share their travel. There's one `Travel` for each region, season and set of cuts, for
// the longest limit that has been asked for. Only one call at a time extends it, and those who need
// more wait. They share a refusal too, since it takes as long to find as the largest travel does.
import json { Json }
import lru { Lru }
import runtime
import server/config
import server/listener { EndReason }
import server/slots
import ./heavy
import ./refusal { Refusal }
import ./region { Cuts, Ends, Region, max_paths, without }
import ./state { LoadedRegion }
import ./travel { Metres, Season, Travel, max_walks, too_many_walks }

const max_entries = 128
const max_bytes = 1 << 30

// A walk takes 8 bytes, and freezing copies it. Half of the copy fits in the memory that the server
// holds back from growth.
const bytes_to_find_a_walk = 12

// A cut takes 16 bytes, and an Lru holds each key twice.
const bytes_to_file_a_cut = 32

// Each calculation can take 400 MB, so only a few run at once.
const max_calculations = 4

// What a call had to do for its travel.
pub type Work = calculated | extended | shared
pub Work is Json

// A region that's loaded again has a new version, so its old travel is never found, and ages out.
data TravelKey { version: Int, season: Season, cuts: List<Ends> = [] }

fn TravelKey.bytes(self) -> Size { bytes_to_file_a_cut * @cuts.size }

pub locked port Travels = Cache { quota, get, put, evict_oldest, refusal, put_refused }

pub type Cache {
  walks_allowed: Int,
  entries: Lru<TravelKey, Frozen<Travel>>,
  refused: Lru<TravelKey, Metres>,  // the shortest limit that has been found too large
}

pub fn new(quota: Int = max_walks) -> Cache {
  // A request has to be read before room can be made for it, so the cache never fills the memory.
  bytes = if runtime.read(:memory_limit) is some(limit) {
    min(limit / 2, max_bytes)
  } else {
    max_bytes
  }

  Cache {
    walks_allowed: quota,
    entries: Lru.new(max_entries, bytes),
    refused: Lru.new(max_entries, bytes_to_file_a_cut * max_paths),
  }
}

// The most walks that one `Travel` may have.
fn Cache.quota(self) -> Int { @walks_allowed }

fn Cache.get(edit self, key: TravelKey) -> Frozen<Travel>? { @entries.get(key) }

fn Cache.put(edit self, key: TravelKey, travel: Frozen<Travel>, bytes: Size) {
  _ = @entries.put(key, travel, weight: bytes + key.bytes())
}

// Returns false if there's no travel left.
fn Cache.evict_oldest(edit self) -> Bool { @entries.pop_oldest() is not none }

// A longer limit has all the walks of a shorter one, so it's too large as well.
fn Cache.refusal(edit self, key: TravelKey, limit: Metres) -> Refusal? {
  shortest = try @refused.get(key)
  if limit >= shortest { too_many_walks(limit, @walks_allowed) } else { none }
}

fn Cache.put_refused(edit self, key: TravelKey, limit: Metres) {
  _ = @refused.put(key, limit, weight: key.bytes())
}

// Travel is kept only to save time, so it gives way to work that may need this much memory.
pub fn make_room(bytes: Int) {
  while not config.has_memory_for_growth(bytes) and Travels.evict_oldest() {}
}

// Returns travel whose limit is at least `limit`. To share it, calls have to give their cuts in the
// same order.
pub fn travel_for(
  loaded: LoadedRegion,
  cuts: Cuts,
  season: Season,
  limit: Metres,
) -> (Frozen<Travel>, Work) {
  // This holds whatever other calls have put in the cache.
  claim if succeeds {
    result.0.region.value.is_rest_of(loaded.region.value, cuts)
      and result.0.season == season
      and result.0.limit >= limit
  }

  key = TravelKey { version: loaded.version, season, cuts: cuts.keys() }
  if look_up(key, loaded.region.value, cuts) is some(travel) and travel.limit >= limit {
    return (travel, :shared)
  }

  in_turn("travel {key.version} {season} {cuts.map(ends => (ends.first, ends.second))}", 1, () => {
    // The call that this one waited for may have done some or all of the work.
    known = look_up(key, loaded.region.value, cuts)
    if known is some(travel) and travel.limit >= limit { return (travel, Work.shared) }
    travel = calculate(key, loaded.region, cuts, known, limit)
    Travels.put(key, travel, estimated_bytes(travel.value))
    (travel, if known is none { Work.calculated } else { Work.extended })
  })
}

// The key only says where to look, so that a slip in versions couldn't give a wrong plan. Comparing
// the regions takes far less than planning does.
fn look_up(key: TravelKey, region: Region, cuts: Cuts) -> Frozen<Travel>? {
  travel = try Travels.get(key)
  if travel.season == key.season and travel.region.value.is_same_as(region, cuts) {
    travel
  } else {
    none
  }
}

// A region with cuts is a copy, which is made here so that calls that wait or share don't hold one.
fn calculate(
  key: TravelKey,
  region: Frozen<Region>,
  cuts: Cuts,
  known: Frozen<Travel>?,
  limit: Metres,
) -> Frozen<Travel> {
  if Travels.refusal(key, limit) is some(refusal) { fail refusal }
  in_turn("calculations", max_calculations, () => {
    quota = Travels.quota()
    most_walks = min(region.villages.size * region.villages.size, quota)
    bytes_to_copy = if cuts.is_empty() { 0 } else { 2 * region_bytes(region.value) }
    make_room(bytes_to_find_a_walk * most_walks + bytes_to_copy)
    heavy.check_memory()
    heavy.compute(() => {
      start = known else Frozen.of(Travel(without(region, cuts), key.season))
      Frozen.of(start.value.extended(limit, quota))
    })
  }) catch Refusal(refusal) {
    if refusal.code is :too_large { Travels.put_refused(key, limit) }
    fail refusal
  }
}

// Runs `work` once fewer than `at_once` others are running under this name.
fn in_turn<R: Owned, E>(name: Str, at_once: Int, work: fn() -> R fails E) -> R fails E | EndReason {
  slots.run_when_free(name, () => at_once, forever, work) else fail EndReason.draining
}

// This counts the region too, since the travel keeps it alive after it's dropped.
fn estimated_bytes(travel: Travel) -> Size {
  8 * travel.walks.sum(walks => walks.size) + region_bytes(travel.region.value)
}

fn region_bytes(region: Region) -> Size { 400 * region.villages.size + 32 * region.paths.size }
