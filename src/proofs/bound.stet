// The counting arguments behind the bound.
part of bound

spec fn dancer_in(tonight: Cast, role: RoleId) -> Int {
  if tonight.dancers.get(role) is some(some(dancer)) { Int(dancer) } else { -1 }
}

spec fn price_in(tonight: Cast, role: RoleId, prices: [u32]) -> Int {
  prices.get(dancer_in(tonight, role)) else 0
}

spec fn has_own_dancers(tonight: Cast, crowd: [RoleId]) -> Bool {
  crowd.all_distinct(role => dancer_in(tonight, role))
}

// The changes in the roles that the bound has accounted for so far.
spec fn counted_changes(tonight: Cast, cast: Cast, must_change: [Bool], is_counted: [Bool]) -> Int {
  range_list(0, must_change.size).count(role => {
    must_change[role] or (is_counted.get(role) == true and tonight.has_new_dancer(cast, role))
  })
}

proof fn crowd_has_own_dancers(tonight: Cast, crowd: [RoleId], links: Links) {
  require identical(tonight.ballet, links.ballet), is_crowd(crowd, links.clashing)
  require every holder in tonight.dancers { holder is not none }
  claim has_own_dancers(tonight, crowd)
}

proof fn prices_are_paid_once(tonight: Cast, crowd: [RoleId], prices: [u32]) {
  require has_own_dancers(tonight, crowd)
  claim crowd.sum(role => price_in(tonight, role, prices)) <= prices.sum(price => Int(price))
  decreases crowd.size

  if crowd.last() is some(last) {
    others = crowd[..crowd.size - 1]
    dancer = dancer_in(tonight, last)
    unpaid = if 0 <= dancer < prices.size { prices.with_item_at(dancer, 0) } else { prices }
    prices_are_paid_once(tonight, others, unpaid)
  }
}

proof fn counted_are_changes(tonight: Cast, cast: Cast, must_change: [Bool], is_counted: [Bool]) {
  require must_change.size == tonight.dancers.size
  require every role, must in must_change { not must or tonight.has_new_dancer(cast, role) }
  claim counted_changes(tonight, cast, must_change, is_counted) <= tonight.changes_from(cast)
}

// A crowd that shares no counted role adds all of its changes that weren't forced.
proof fn counting_a_crowd(
  tonight: Cast,
  cast: Cast,
  must_change: [Bool],
  before: [Bool],
  after: [Bool],
  crowd: [RoleId],
) {
  require before.size == must_change.size, after.size == must_change.size
  require crowd.all_distinct(role => role)
  require every role in crowd {
    role < before.size and after[role] and (must_change[role] or not before[role])
  }

  require every role in 0..before.size { after[role] or not before[role] }
  claim counted_changes(tonight, cast, must_change, before)
      + crowd.count(role => tonight.has_new_dancer(cast, role))
      - crowd.count(role => must_change[role])
    <= counted_changes(tonight, cast, must_change, after)
  decreases crowd.size

  if crowd.last() is some(last) {
    next = before.with_item_at(last, true)
    counting_a_crowd(tonight, cast, must_change, next, after, crowd[..crowd.size - 1])
    count_differs_at(
      range_list(0, must_change.size),
      last,
      role => must_change[role]
        or (before.get(role) == true and tonight.has_new_dancer(cast, role)),
      role => must_change[role] or (next.get(role) == true and tonight.has_new_dancer(cast, role)),
    )
  }
}
