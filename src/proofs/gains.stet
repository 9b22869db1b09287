// Why adding up over catchments gives the right gains.
part of gains

// What one village adds to a site's gain, in `shift_gains`.
spec fn shift_at(coverage: Coverage, sign: Int, site: Int, village: Int) -> Int {
  is_shifted = coverage.nearby.get(village) == 1 and coverage.catchments.serves(site, village)
  if is_shifted { sign * population_at(coverage.catchments, village) } else { 0 }
}

proof fn shifts_add_up(coverage: Coverage, at: Size, sign: Int, site: Int, walks: [Walk]) {
  spec catchments = coverage.catchments

  require at < coverage.sites.size, sign == 1 or sign == -1, has_no_repeats(walks)
  require every walk in walks { walk.village < coverage.nearby.size }
  require every village: Int {
    leads_to(walks, village) == catchments.serves(coverage.sites[at], village)
  }

  claim walks.sum(walk => shift_at(coverage, sign, site, walk.village))
    == sign * (
      gain_of(catchments, coverage.sites.without(at), site)
        - gain_of(catchments, coverage.sites, site)
    )

  others = coverage.sites.without(at)
  count = catchments.region().villages.size

  sum_over_walks(
    walks,
    count,
    walk => shift_at(coverage, sign, site, walk.village),
    village => sign * (
      gain_at(catchments, others, site, village)
        - gain_at(catchments, coverage.sites, site, village)
    ),
  )
}

// A sum over a catchment is a sum over all of the villages, in which the others count for nothing.
proof fn sum_over_walks(walks: [Walk], count: Int, f: fn(Walk) -> Int, g: fn(Int) -> Int) {
  require has_no_repeats(walks)
  require every walk in walks { walk.village < count and f(walk) == g(walk.village) }
  require every at in 0..count { leads_to(walks, at) or g(at) == 0 }
  claim walks.sum(f) == range_list(0, count).sum(g)

  terms = range_list(0, max(count, 0)).map(g)
  sum_of_terms(walks, terms)
}

proof fn sum_of_terms(walks: [Walk], terms: [Int]) {
  require has_no_repeats(walks)
  require every at, term in terms { leads_to(walks, at) or term == 0 }
  require every walk in walks { walk.village < terms.size }
  decreases walks.size
  claim walks.sum(walk => terms.get(walk.village) else 0) == terms.sum()

  if walks.last() is some(last) {
    others = walks[..walks.size - 1]
    rest = terms.with_item_at(last.village, 0)
    sum_of_terms(others, rest)
  }
}
