// The regions that clients have loaded, which all connections share.
import shared_state { SharedState, Table, Visitor }
import ./refusal { Refusal }
import ./region { Region }

const max_regions = 64

pub locked port Regions = SharedState<State>

// No two loads get the same version, even under different names.
pub data LoadedRegion { region: Frozen<Region>, version: Int }

pub type State { regions: Table<Text, LoadedRegion> = Table(), loads: Int = 0 }
  claim @regions.size() <= max_regions

fn State.visit_tables(edit self, edit visitor: Visitor) { @regions.visit(edit visitor) }

pub fn new() -> SharedState<State> { shared_state.new(State {}, State.visit_tables) }

// Adds a region, or replaces the one that has its name. Plans in progress keep the old one.
pub fn State.put(edit self, name: Str, region: Frozen<Region>) fails Refusal {
  claim succeeds == (old @regions.size() < max_regions or (old @regions).has(name))
  claim if succeeds {
    @regions.get(name) is some(loaded) and identical(loaded.region, region)
  }

  claim @keeps_others(old self, name)

  if @regions.size() >= max_regions and not @regions.has(name) {
    fail Refusal { code: :full, message: "the server holds {max_regions} regions, so drop one" }
  }

  @loads += 1
  @regions.put(name, LoadedRegion { region, version: @loads })
}

pub fn State.drop(edit self, name: Str) fails Refusal {
  claim not @regions.has(name), @keeps_others(old self, name)

  if not @regions.has(name) { fail unknown_region(name) }
  @regions.remove(name)
}

spec fn State.keeps_others(self, before: State, name: Str) -> Bool {
  every other: Text {
    other == name or identical(@regions.get(other), before.regions.get(other))
  }
}

pub fn State.region(self, name: Str) -> LoadedRegion fails Refusal {
  claim if @regions.get(name) is some(loaded) {
    succeeds and identical(result, loaded)
  } else {
    fails
  }

  @regions.get(name) else fail unknown_region(name)
}

fn unknown_region(name: Str) -> Refusal {
  Refusal { code: :unknown_region, message: "{name} hasn't been loaded" }
}
