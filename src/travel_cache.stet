// Keeps travel for later calls. There's one `Travel` for each region, season and set of cuts, for
// the longest limit that has been asked for. The cache knows which of them plans are using, so that
// the rest can give way when memory is short.
import lru { Lru }
import runtime
import ./estimates
import ./refusal { Refusal }
import ./region { Ends, max_paths }
import ./travel { Metres, Season, Travel, max_walks, too_many_walks }

const max_entries = 128
pub const max_bytes = 1 << 30

// A region that's loaded again has a new version, so its old travel is never found, and ages out.
pub data TravelKey { version: Int, season: Season, cuts: List<Ends> = [] }

fn TravelKey.bytes(self) -> Size { estimates.to_file_cuts(@cuts.size) }

pub locked port Travels = Cache {
  quota,
  get,
  put,
  refusal,
  put_refused,
  lend,
  take_back,
  evict_unused,
}

pub type Cache {
  walks_allowed: Int,
  entries: Lru<TravelKey, Frozen<Travel>>,
  refused: Lru<TravelKey, Metres>,        // the shortest limit that has been found too large
  loans: List<(TravelKey, Metres)> = [],  // the key and limit of each plan's travel
}

pub fn new(quota: Int = max_walks) -> Cache {
  // Nothing is reserved for a connection or a short line, so the cache never fills the memory.
  bytes = if runtime.read(:memory_limit) is some(limit) {
    min(limit / 2, max_bytes)
  } else {
    max_bytes
  }

  Cache {
    walks_allowed: quota,
    entries: Lru.new(max_entries, bytes),
    refused: Lru.new(max_entries, estimates.to_file_cuts(max_paths)),
  }
}

// The most walks that one `Travel` may have.
fn Cache.quota(self) -> Int { @walks_allowed }

fn Cache.get(edit self, key: TravelKey) -> Frozen<Travel>? { @entries.get(key) }

fn Cache.put(edit self, key: TravelKey, travel: Frozen<Travel>, bytes: Size) {
  _ = @entries.put(key, travel, weight: bytes + key.bytes())
}

fn Cache.lend(edit self, key: TravelKey, limit: Metres) { @loans.push((key, limit)) }

fn Cache.take_back(edit self, key: TravelKey, limit: Metres) {
  if @loans.find((key, limit)) is some(at) { _ = @loans.swap_remove(at) }
}

// Evicts the oldest travel that no plan is using, and returns false if there's none. Evicting the
// rest would free nothing, and the next call for it would need memory for a second copy.
fn Cache.evict_unused(edit self) -> Bool {
  for _ in 0..@entries.size() {
    (key, travel) = @entries.pop_oldest() else break
    if not @loans.has((key, travel.limit)) { return true }
    @put(key, travel, estimates.to_keep_travel(travel.value))
  }

  false
}

// A longer limit has all the walks of a shorter one, so it's too large as well.
fn Cache.refusal(edit self, key: TravelKey, limit: Metres) -> Refusal? {
  shortest = try @refused.get(key)
  if limit >= shortest { too_many_walks(limit, @walks_allowed) } else { none }
}

fn Cache.put_refused(edit self, key: TravelKey, limit: Metres) {
  _ = @refused.put(key, limit, weight: key.bytes())
}
