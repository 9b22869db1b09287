// Keeps count of how many more people a post in each village would cover.
part proofs/gains

import ./coverage { Catchments, Coverage, leads_to, serving_is_mutual }
import ./plan {
  each_villager_counts_once, is_served, people_reached, people_within_reach, population_at,
}
import ./travel { Walk, has_no_repeats }

// How many more people a post at `site` would cover than `sites` and the existing posts do.
pub spec fn gain_of(catchments: Catchments, sites: [Size], site: Int) -> Int {
  range_list(0, catchments.region().villages.size).sum(at => gain_at(catchments, sites, site, at))
}

spec fn gain_at(catchments: Catchments, sites: [Size], site: Int, at: Int) -> Int {
  is_gained = catchments.serves(site, at) and not is_served(catchments, sites, at)
  if is_gained { population_at(catchments, at) } else { 0 }
}

pub proof fn gain_is_the_difference(catchments: Catchments, sites: [Size], site: Size) {
  claim gain_of(catchments, sites, site)
    == people_within_reach(catchments, sites + [site]) - people_within_reach(catchments, sites)
}

// What a post would gain if it weren't there is what closing it would lose.
pub proof fn loss_is_the_difference(coverage: Coverage, at: Size) {
  spec catchments = coverage.catchments
  spec others = coverage.sites.without(at)

  require at < coverage.sites.size, catchments.capacity is none

  claim gain_of(catchments, others, coverage.sites[at]) >= 0
  claim people_within_reach(catchments, others + [coverage.sites[at]]) == coverage.people
  claim gain_of(catchments, others, coverage.sites[at])
    == coverage.people - people_within_reach(catchments, others)

  each_villager_counts_once(coverage)
  prove every village in 0..catchments.region().villages.size {
    is_served(catchments, others + [coverage.sites[at]], village)
      == is_served(catchments, coverage.sites, village)
  }
}

pub proof fn only_a_new_post_gains(catchments: Catchments, sites: [Size], site: Size) {
  claim if sites.has(site) or catchments.region().posts.has(site) {
    gain_of(catchments, sites, site) == 0
  }
}

pub spec fn are_gains(gains: [Int], catchments: Catchments, sites: [Size]) -> Bool {
  gains.size == catchments.region().villages.size
    and every site, gain in gains { gain == gain_of(catchments, sites, site) }
}

pub fn count_gains(coverage: Coverage) -> List<Int> {
  claim are_gains(result, coverage.catchments, coverage.sites)

  villages = coverage.catchments.region().villages
  waiting = List.filled_by(villages.size, at => {
    if coverage.nearby[at] == 0 { villages[at].population } else { 0 }
  })

  List.filled_by(villages.size, site => {
    walks = coverage.catchments.of(site)
    proof sum_over_walks(
      walks,
      villages.size,
      walk => waiting.get(walk.village) else 0,
      at => gain_at(coverage.catchments, coverage.sites, site, at),
    )
    walks.sum(walk => waiting[walk.village])
  })
}

// Finds the people whom only the post at `sites[at]` covers, and adds `sign` times their number to
// the gain of each site that could cover them. Paths go both ways, so the sites that could cover a
// village are its own catchment.
pub fn shift_gains(edit gains: [Int], coverage: Coverage, at: Size, sign: Int) {
  spec catchments = coverage.catchments
  spec others = coverage.sites.without(at)
  proved require at < coverage.sites.size, sign == 1 or sign == -1
  proved require are_gains(gains, catchments, if sign == 1 { coverage.sites } else { others })
  claim are_gains(gains, catchments, if sign == 1 { others } else { coverage.sites })

  walks = coverage.catchments.of(coverage.sites[at])
  for done, served in walks {
    invariant every site, gain in gains {
      gain
        == (old gains)[site]
          + walks[..done].sum(walk => shift_at(coverage, sign, site, walk.village))
    }

    if coverage.nearby[served.village] != 1 { continue }
    change = sign * coverage.catchments.region().villages[served.village].population
    add_to_each(edit gains, coverage.catchments.of(served.village), change)
    prove every site in 0..gains.size {
      catchments.serves(served.village, site) == catchments.serves(site, served.village)
    } by {
      serving_is_mutual(catchments, served.village, site)
    }
  }

  prove every site in 0..gains.size {
    walks.sum(walk => shift_at(coverage, sign, site, walk.village))
      == sign * (gain_of(catchments, others, site) - gain_of(catchments, coverage.sites, site))
  } by {
    shifts_add_up(coverage, at, sign, site, walks)
  }
}

fn add_to_each(edit gains: [Int], walks: [Walk], change: Int) {
  proved require has_no_repeats(walks)
  claim every site, gain in gains {
    gain == (old gains)[site] + if leads_to(walks, site) { change } else { 0 }
  }

  for walk in walks { gains[walk.village] += change }
}
