// A lower bound on the changes that are still to come, which lets the search give up on a branch.
//
// Counting the roles that must change isn't enough for a corps de ballet. If 24 swans know each
// other's places and one is out, the search would try every order of the other 23 before it saw
// that it's a dancer short. The same goes for a waltz that's a couple short.
//
// So each crowd puts a price on each dancer. Every role, couple, trio or group takes its best
// bargain, paying for its changes and its dancers' prices, and then every price is refunded once. A
// real cast pays each price once at most, so it can't do better. That's proved for any prices.
//
// This file chooses the prices to try, with prices.stet. The bound at one set of prices is worked
// out in bound/bargains.stet, and bound/partners.stet says how couples, trios and groups fit in.
import ./ballet { DancerId, RoleId }
import ./cast { Cast }
import ./choices { Choices }
import ./links { Links, Trio, is_crowd, is_group, is_listed }
import ./prices { Haggle, Prices, doubled, opening_prices, points_per_change }

part bound/bargains, bound/partners, bound/lineup, proofs/bound

pub spec fn is_option(tonight: Cast, choices: Choices, cast: Cast) -> Bool {
  identical(tonight.ballet, cast.ballet) and choices.admits(tonight)
}

// Returns a number of changes that any cast needs, though the best cast may need more. Returns none
// if the roles can't all be filled. It tries to show that `limit` is too few, starting from
// `prices` and leaving the best that it finds there.
pub fn changes_at_least(
  choices: Choices,
  cast: Cast,
  links: Links,
  edit prices: Frozen<Prices>,
  limit: Size,
  tries: Size,
) -> Size? {
  proved require choices.possible.size == cast.dancers.size and identical(links.ballet, cast.ballet)

  // No complete cast within `choices` differs from `cast` in fewer roles than this.
  claim every tonight: Cast {
    if is_option(tonight, choices, cast) {
      result is some(least) and least <= tonight.changes_from(cast)
    }
  }

  claim if result is some(least) { least >= choices.forced_changes(cast) }

  must_change = List.filled_by(cast.dancers.size, role => choices.must_change(role, cast))
  opening = best_bargains(choices, cast, links, prices)
  to_pass = max(opening.points, limit * points_per_change)
  var points = haggle(opening, choices, cast, links, edit prices, limit, tries)
  if points > to_pass {
    points = keep_doubling(points, choices, cast, links, edit prices)
  }

  least = max(must_change.count(must => must), points.ceil_div(points_per_change))
  if least > cast.dancers.size { none } else { least }
}

// Haggles over up to `tries` sets of prices, and stops at one that shows `limit` to be too few.
// `opening` is for the first set, which is `prices`. Returns the most points that any set gave.
fn haggle(
  take opening: Bargains,
  choices: Choices,
  cast: Cast,
  links: Links,
  edit prices: Frozen<Prices>,
  limit: Size,
  tries: Size,
) -> Int {
  proved require choices.possible.size == cast.dancers.size and identical(links.ballet, cast.ballet)
  proved require is_lower_bound(opening.points, choices, cast)
  claim is_lower_bound(result, choices, cast)

  var bargains = opening
  var points = bargains.points, haggling = Haggle.new(prices)
  for _ in 1..tries {
    if points > limit * points_per_change { break }
    shortfall = (limit + 1) * points_per_change - bargains.points
    if not haggling.adjust(bargains.dancers, shortfall, links) { break }
    bargains = best_bargains(choices, cast, links, haggling.prices)
    if bargains.points > points { (points, prices) = (bargains.points, copy haggling.prices) }
  }

  points
}

// Doubles the prices, which gave `haggled` points, for as long as that gives more.
//
// In a dead end, the bound rises with the prices, and has to pass the number of roles. Haggling
// only aims just past the limit, so doubling saves much of it in the rounds to come.
fn keep_doubling(
  haggled: Int,
  choices: Choices,
  cast: Cast,
  links: Links,
  edit prices: Frozen<Prices>,
) -> Int {
  proved require choices.possible.size == cast.dancers.size and identical(links.ballet, cast.ballet)
  proved require is_lower_bound(haggled, choices, cast)
  claim is_lower_bound(result, choices, cast)

  var points = haggled
  while points <= cast.dancers.size * points_per_change {
    higher = Frozen.of(doubled(prices))
    raised = best_bargains(choices, cast, links, higher).points
    if raised <= points { break }
    (points, prices) = (raised, higher)
  }

  points
}

// Returns the prices to start from once `role` has been settled, which has left `reached`. They're
// usually those that were `inherited` from before.
//
// But settling a group can leave a corps one dancer short. Haggling may never show that, since the
// whole corps has to go up in price together, while opening prices show it at once. So those are
// used if they show `limit` to be too few.
pub fn prices_after_settling(
  role: RoleId,
  reached: Choices?,
  cast: Cast,
  links: Links,
  inherited: Frozen<Prices>,
  limit: Size,
) -> Frozen<Prices> {
  proved require identical(links.ballet, cast.ballet)
  proved require if reached is some(choices) { choices.possible.size == cast.dancers.size }

  choices = reached else return inherited
  if not links.groups.any(group => group.has(role)) { return inherited }

  var prices = Frozen.of(opening_prices(choices, cast, links))
  needed = changes_at_least(choices, cast, links, edit prices, limit, tries: 1)
  if needed is some(least) and least <= limit { inherited } else { prices }
}
