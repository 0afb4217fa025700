// A lower bound on the changes that are still to come, which lets the search give up on a branch.
//
// Counting the roles that must change isn't enough for a corps de ballet. If 24 swans know each
// other's places and one is out, the search would try every order of the other 23 before it saw
// that it's a dancer short. The same goes for a waltz that's a couple short.
//
// So each crowd puts a price on each dancer. Every role, couple, trio or group takes its best
// bargain, paying for its changes and its dancers' prices, and then every price is refunded once. A
// real cast pays each price once at most, so it can't do better. That's proved for any prices.
import ./ballet { DancerId, RoleId }
import ./cast { Cast }
import ./choices { Choices }
import ./links { Links, Trio, is_crowd, is_group, is_listed }
import ./prices { Haggle, Prices, doubled, points_per_change }

part bound/bargains, bound/partners, bound/lineup, proofs/bound

// Returns none if the roles can't all be filled. It haggles over up to `tries` sets of prices, from
// `prices` and leaving the best there, and stops at one that shows `limit` to be too few.
pub fn fewest_changes(
  choices: Choices,
  cast: Cast,
  links: Links,
  edit prices: Frozen<Prices>,
  limit: Size,
  tries: Size,
) -> Size? {
  proved require choices.possible.size == cast.dancers.size and identical(links.ballet, cast.ballet)

  // No complete cast within `choices` differs from `cast` in fewer roles than this.
  claim every tonight: Cast {
    if is_option(tonight, choices, cast) {
      result is some(least) and least <= tonight.changes_from(cast)
    }
  }

  claim if result is some(least) { least >= choices.forced_changes(cast) }

  must_change = List.filled_by(cast.dancers.size, role => choices.must_change(role, cast))
  var bargains = best_bargains(choices, cast, links, prices)
  var points = bargains.points, haggle = Haggle.new(prices)
  (before_haggling, most_points) = (points, cast.dancers.size * points_per_change)
  for _ in 1..tries {
    invariant every tonight: Cast {
      if is_option(tonight, choices, cast) {
        points <= points_per_change * tonight.changes_from(cast)
      }
    }

    if points > limit * points_per_change { break }
    shortfall = (limit + 1) * points_per_change - bargains.points
    if not haggle.adjust(bargains.dancers, shortfall, links) { break }
    bargains = best_bargains(choices, cast, links, haggle.prices)
    if bargains.points > points { (points, prices) = (bargains.points, copy haggle.prices) }
  }

  // In a dead end, the bound rises with the prices, and has to pass the number of roles. Haggling
  // only aims just past the limit, so doubling saves much of it in the rounds to come.
  while max(before_haggling, limit * points_per_change) < points <= most_points {
    invariant every tonight: Cast {
      if is_option(tonight, choices, cast) {
        points <= points_per_change * tonight.changes_from(cast)
      }
    }

    higher = Frozen.of(doubled(prices))
    raised = best_bargains(choices, cast, links, higher).points
    if raised <= points { break }
    (points, prices) = (raised, higher)
  }

  least = max(must_change.count(must => must), points.ceil_div(points_per_change))
  if least > cast.dancers.size { none } else { least }
}

pub spec fn is_option(tonight: Cast, choices: Choices, cast: Cast) -> Bool {
  identical(tonight.ballet, cast.ballet) and choices.admits(tonight)
}
