// Gets each call its travel, from the cache if it can. Only one call at a time extends a `Travel`,
// and those who need more wait. They share a refusal too, since it takes as long to find as the
// largest travel does.
import json { Json }
import server/listener { EndReason }
import server/slots
import ./estimates
import ./heavy
import ./memory
import ./refusal { Refusal }
import ./region { Cuts, Region, without }
import ./state { LoadedRegion }
import ./travel { Metres, Season, Travel }
import ./travel_cache { TravelKey, Travels }

// Each calculation can take 400 MB, so only a few run at once.
const max_calculations = 4

// What a call had to do for its travel.
pub type Work = calculated | extended | shared
pub Work is Json

// A plan holds this for as long as it uses its travel.
pub unique type Loan { key: TravelKey, limit: Metres } cleanup end_loan(key, limit)

fn Loan.new(key: TravelKey, travel: Travel) -> Loan {
  Travels.lend(key, travel.limit)
  Loan { key, limit: travel.limit }
}

fn end_loan(key: TravelKey, limit: Metres) {
  Travels.take_back(key, limit)
  memory.evict_as_needed()
}

// Returns travel whose limit is at least `limit`. To share it, calls have to give their cuts in the
// same order.
pub fn travel_for(
  loaded: LoadedRegion,
  cuts: Cuts,
  season: Season,
  limit: Metres,
) -> (Frozen<Travel>, Work, Loan) {
  // This holds whatever other calls have put in the cache.
  claim if succeeds {
    result.0.region.value.is_rest_of(loaded.region.value, cuts)
      and result.0.season == season
      and result.0.limit >= limit
  }

  key = TravelKey { version: loaded.version, season, cuts: cuts.keys() }
  if look_up(key, loaded.region.value, cuts) is some(travel) and travel.limit >= limit {
    return (travel, :shared, Loan(key, travel.value))
  }

  in_turn("travel {key.version} {season} {cuts.map(ends => (ends.first, ends.second))}", 1, () => {
    // The call that this one waited for may have done some or all of the work.
    if look_up(key, loaded.region.value, cuts) is some(travel) and travel.limit >= limit {
      return (travel, Work.shared, Loan(key, travel.value))
    }

    (travel, work) = calculate(key, loaded.region, cuts, limit)
    loan = Loan(key, travel.value)
    Travels.put(key, travel, estimates.to_keep_travel(travel.value))
    (travel, work, loan)
  })
}

// The key only says where to look, so that a slip in versions couldn't give a wrong plan. Comparing
// the regions takes far less than planning does.
fn look_up(key: TravelKey, region: Region, cuts: Cuts) -> Frozen<Travel>? {
  travel = try Travels.get(key)
  if travel.season == key.season and travel.region.value.equals_without(region, cuts) {
    travel
  } else {
    none
  }
}

// A region with cuts is a copy, which is made here so that calls that wait or share don't hold one.
fn calculate(
  key: TravelKey,
  region: Frozen<Region>,
  cuts: Cuts,
  limit: Metres,
) -> (Frozen<Travel>, Work) {
  if Travels.refusal(key, limit) is some(refusal) { fail refusal }
  in_turn("calculations", max_calculations, () => {
    quota = Travels.quota()
    heavy.compute_to_keep_from(
      estimates.to_find_travel(region.value, cuts, quota),
      () => look_up(key, region.value, cuts),
      shorter => {
        start = shorter else Frozen.of(Travel(without(region, cuts), key.season))
        travel = Frozen.of(start.value.extended(limit, quota))
        (travel, if shorter is none { Work.calculated } else { Work.extended })
      },
    )
  }) catch Refusal(refusal) {
    if refusal.code is :too_large { Travels.put_refused(key, limit) }
    fail refusal
  }
}

// Runs `work` once fewer than `at_once` others are running under this name.
fn in_turn<R: Owned, E>(name: Str, at_once: Int, work: fn() -> R fails E) -> R fails E | EndReason {
  slots.run_when_free(name, () => at_once, forever, work) else fail EndReason.draining
}
