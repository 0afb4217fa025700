// The counting arguments behind the bound.
part of bound

spec fn dancer_in(tonight: Cast, role: Int) -> Int {
  if tonight.dancers.get(role) is some(some(dancer)) { Int(dancer) } else { -1 }
}

spec fn price_in(tonight: Cast, role: RoleId, prices: [u32]) -> Int {
  prices.get(dancer_in(tonight, role)) else 0
}

spec fn has_own_dancers(tonight: Cast, crowd: [RoleId]) -> Bool {
  crowd.all_distinct(role => dancer_in(tonight, role))
}

proof fn crowd_has_own_dancers(tonight: Cast, crowd: [RoleId], links: Links) {
  require identical(tonight.ballet, links.ballet), is_crowd(crowd, links.clashing)
  require every holder in tonight.dancers { holder is not none }
  claim has_own_dancers(tonight, crowd)
}

proof fn prices_are_paid_once(tonight: Cast, crowd: [RoleId], prices: [u32]) {
  require has_own_dancers(tonight, crowd)
  claim crowd.sum(role => price_in(tonight, role, prices)) <= prices.sum(price => Int(price))
  decreases crowd.size

  if crowd.last() is some(last) {
    others = crowd[..crowd.size - 1]
    dancer = dancer_in(tonight, last)
    unpaid = if 0 <= dancer < prices.size { prices.with_item_at(dancer, 0) } else { prices }
    prices_are_paid_once(tonight, others, unpaid)
  }
}

spec fn charge_in(tonight: Cast, role: Int, charges: [List<Int>]) -> Int {
  row = charges.get(role) else return 0
  row.get(dancer_in(tonight, role)) else 0
}

// What this cast pays for its first `count` roles.
spec fn bill_up_to(tonight: Cast, charges: [List<Int>], count: Int) -> Int {
  range_list(0, count).sum(role => charge_in(tonight, role, charges))
}

spec fn bill(tonight: Cast, charges: [List<Int>]) -> Int {
  bill_up_to(tonight, charges, charges.size)
}

// No cast that's still possible has changes that are worth fewer points than this.
spec fn is_lower_bound(points: Int, choices: Choices, cast: Cast) -> Bool {
  every tonight: Cast {
    if is_option(tonight, choices, cast) {
      points <= points_per_change * tonight.changes_from(cast)
    }
  }
}

// After the refund, no cast pays for more than its changes.
spec fn is_fair(charges: [List<Int>], refund: Int, choices: Choices, cast: Cast) -> Bool {
  charges.size == cast.dancers.size and every tonight: Cast {
    if is_option(tonight, choices, cast) {
      bill(tonight, charges) - refund <= points_per_change * tonight.changes_from(cast)
    }
  }
}

// Every cast that's still possible pays at least `points` less than it did `before`.
spec fn has_saved(
  charges: [List<Int>],
  before: [List<Int>],
  points: Int,
  choices: Choices,
  links: Links,
) -> Bool {
  charges.size == before.size and every tonight: Cast {
    if identical(tonight.ballet, links.ballet) and choices.admits(tonight) {
      bill(tonight, charges) + points <= bill(tonight, before)
    }
  }
}

proof fn bill_for_changes(tonight: Cast, cast: Cast, charges: [List<Int>], count: Size) {
  require every role in 0..count {
    charge_in(tonight, role, charges)
      <= if tonight.has_new_dancer(cast, role) { points_per_change } else { 0 }
  }

  claim bill_up_to(tonight, charges, count)
    <= points_per_change * range_list(0, count).count(role => tonight.has_new_dancer(cast, role))
  decreases count

  if count > 0 { bill_for_changes(tonight, cast, charges, count - 1) }
}

proof fn bills_differ_at(
  tonight: Cast,
  before: [List<Int>],
  after: [List<Int>],
  role: RoleId,
  count: Size,
) {
  require every other in 0..count { other == role or before.get(other) == after.get(other) }
  claim bill_up_to(tonight, after, count) - bill_up_to(tonight, before, count)
    == if role < count {
      charge_in(tonight, role, after) - charge_in(tonight, role, before)
    } else {
      0
    }

  decreases count

  if count > 0 { bills_differ_at(tonight, before, after, role, count - 1) }
}

spec fn no_two_cost_less(
  least: Int,
  firsts: [DancerId],
  seconds: [DancerId],
  first: [Int],
  second: [Int],
) -> Bool {
  every a in firsts {
    every b in seconds {
      a == b
        or (first.get(Int(a)) is some(one)
          and second.get(Int(b)) is some(other)
          and least <= one + other)
    }
  }
}

// What this cast pays for these roles.
spec fn bill_for(tonight: Cast, charges: [List<Int>], roles: [RoleId]) -> Int {
  roles.sum(role => charge_in(tonight, role, charges))
}

// The cast has these dancers in the group's first roles.
spec fn has_picks(tonight: Cast, picks: [DancerId], group: [RoleId]) -> Bool {
  picks.size <= group.size
    and every at, pick in picks { tonight.dancers.get(group[at]) == some(some(pick)) }
}

// Each place lists the cast's dancer, and doesn't overstate what the later roles cost.
spec fn are_fair_to(tonight: Cast, places: [Place], group: [RoleId], charges: [List<Int>]) -> Bool {
  places.size == group.size and every at, place in places {
    tonight.dancers.get(group[at]) is some(some(dancer))
      and place.dancers.has(dancer)
      and place.later <= bill_for(tonight, charges, group[at + 1..])
  }
}
