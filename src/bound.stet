// A lower bound on the changes that are still to come, which lets the search give up on a branch.
//
// Counting the roles that must change isn't enough for a corps de ballet. If 24 swans know each
// other's places and one is out, the search would try every order of the other 23 before it saw
// that it's a dancer short. So each crowd of roles is also solved by itself, as an assignment.
//
// The library's assignment isn't taken on trust. It only suggests a price for each dancer, and the
// bound is worked out from those prices in a way that's proved for any prices at all.
import graph
import ./ballet { RoleId }
import ./cast { Cast }
import ./choices { Choices }
import ./links { Links, is_crowd }

part proofs/bound

// Returns none if some crowd can't be filled at all.
pub fn fewest_changes(choices: Choices, cast: Cast, links: Links) -> Size? {
  proved require choices.possible.size == cast.dancers.size and identical(links.ballet, cast.ballet)

  // No complete cast within `choices` differs from `cast` in fewer roles than this.
  claim every tonight: Cast {
    if is_option(tonight, choices, cast) {
      result is some(least) and least <= tonight.changes_from(cast)
    }
  }

  claim if result is some(least) { least >= choices.forced_changes(cast) }

  must_change = List.filled_by(cast.dancers.size, role => choices.must_change(role, cast))
  var fewest = must_change.count(must => must), is_counted = List.filled(cast.dancers.size, false)

  for crowd in links.crowds {
    invariant every tonight: Cast {
      if is_option(tonight, choices, cast) {
        fewest <= counted_changes(tonight, cast, must_change, is_counted)
      }
    }

    if not crowd.any(role => must_change[role] and choices.dancers_for(role).size > 1) { continue }
    prove every tonight: Cast {
      if is_option(tonight, choices, cast) { has_own_dancers(tonight, crowd) }
    } by {
      crowd_has_own_dancers(tonight, crowd, links)
    }

    least = cheapest_filling(crowd, choices, cast, prices_for(crowd, choices, cast))
    if least > crowd.size { return none }
    knock_on = least - crowd.count(role => must_change[role])

    // Two crowds that share a role might be counting the same change.
    if knock_on > 0 and not crowd.any(role => is_counted[role] and not must_change[role]) {
      spec was_counted = is_counted
      fewest += knock_on
      for done, role in crowd {
        invariant every each in 0..is_counted.size {
          is_counted[each] == (was_counted[each] or crowd[..done].has(each))
        }

        is_counted[role] = true
      }

      prove every tonight: Cast {
        if is_option(tonight, choices, cast) {
          fewest <= counted_changes(tonight, cast, must_change, is_counted)
        }
      } by {
        counting_a_crowd(tonight, cast, must_change, was_counted, is_counted, crowd)
      }
    }
  }

  prove every tonight: Cast {
    if is_option(tonight, choices, cast) { fewest <= tonight.changes_from(cast) }
  } by {
    counted_are_changes(tonight, cast, must_change, is_counted)
  }

  fewest
}

pub spec fn is_option(tonight: Cast, choices: Choices, cast: Cast) -> Bool {
  identical(tonight.ballet, cast.ballet) and choices.admits(tonight)
}

// Returns a number of changes that it takes to give each of these roles a dancer of its own.
//
// Each role takes its best bargain, paying one for a change and the dancer's price on top. Then
// every price is refunded once. A real cast pays each price once at most, so it can't do better.
fn cheapest_filling(crowd: [RoleId], choices: Choices, cast: Cast, prices: [u32]) -> Int {
  claim every tonight: Cast {
    if is_option(tonight, choices, cast) and has_own_dancers(tonight, crowd) {
      result <= crowd.count(role => tonight.has_new_dancer(cast, role))
    }
  }

  var paid = 0
  for done, role in crowd {
    invariant every tonight: Cast {
      if is_option(tonight, choices, cast) {
        paid
          <= crowd[..done].count(each => tonight.has_new_dancer(cast, each))
            + crowd[..done].sum(each => price_in(tonight, each, prices))
      }
    }

    paid += best_bargain(role, choices, cast, prices)
  }

  prove every tonight: Cast {
    if has_own_dancers(tonight, crowd) {
      crowd.sum(each => price_in(tonight, each, prices)) <= prices.sum(price => Int(price))
    }
  } by {
    prices_are_paid_once(tonight, crowd, prices)
  }

  paid - prices.sum(price => Int(price))
}

fn best_bargain(role: RoleId, choices: Choices, cast: Cast, prices: [u32]) -> Int {
  claim every tonight: Cast {
    if is_option(tonight, choices, cast) {
      result <= Int(tonight.has_new_dancer(cast, role)) + price_in(tonight, role, prices)
    }
  }

  var best = Int.max_value()
  for done, dancer in choices.dancers_for(role) {
    invariant every each in choices.possible[role][..done] {
      Int(each) < prices.size and best <= Int(cast.dancers[role] != each) + prices[Int(each)]
    }

    best = min(best, Int(cast.dancers[role] != dancer) + Int(prices[Int(dancer)]))
  }

  best
}

// Returns the prices that make `cheapest_filling` exact. At these, no role would rather have
// another dancer than the one that the cheapest assignment gives it.
fn prices_for(crowd: [RoleId], choices: Choices, cast: Cast) -> List<u32> {
  // This costs more than changing every role, so it's only chosen where there's no other way.
  impossible = u32(crowd.size + 1)
  dancer_count = cast.ballet.dancers.size
  if dancer_count < crowd.size { return List.filled(dancer_count, impossible) }

  // The assignment is quicker if the roles that can keep their dancers come first.
  roles = crowd.sorted_by(role => choices.must_change(role, cast))
  var costs = List.filled(crowd.size * dancer_count, impossible)
  for row, role in roles {
    for dancer in choices.dancers_for(role) {
      costs[row * dancer_count + Int(dancer)] = if cast.dancers[role] == dancer { 0 } else { 1 }
    }
  }

  assigned = graph.min_cost_assignment(crowd.size, dancer_count, costs)
    .map(column => Int(column else panic("there are enough dancers")))
  var prices = List.filled(dancer_count, u32(0))

  // The price of its own dancer when each role last looked at the others.
  var last_paid = List<u32?>.filled(crowd.size, none), is_settled = false
  while not is_settled {
    is_settled = true
    for row, own in assigned {
      if last_paid[row] == prices[own] { continue }
      (last_paid[row], is_settled) = (prices[own], false)
      paid = costs[row * dancer_count + own] + prices[own]
      for dancer in choices.dancers_for(roles[row]) {
        cost = costs[row * dancer_count + Int(dancer)]
        if cost + prices[Int(dancer)] < paid { prices[Int(dancer)] = paid - cost }
      }
    }
  }

  prices
}
