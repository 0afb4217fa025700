// A lower bound on the changes that are still to come, which lets the search give up on a branch.
//
// Counting the roles that must change isn't enough for a corps de ballet. If 24 swans know each
// other's places and one is out, the search would try every order of the other 23 before it saw
// that it's a dancer short. The same goes for a waltz that's a couple short.
//
// So each crowd puts a price on each dancer. Every role, couple, trio or group takes its best
// bargain, paying for its changes and its dancers' prices, and then every price is refunded once. A
// real cast pays each price once at most, so it can't do better. That's proved for any prices.
import ./ballet { DancerId, RoleId }
import ./cast { Cast }
import ./choices { Choices }
import ./links { Links, Trio, is_crowd, is_group, is_listed }
import ./prices { Haggle, Prices, doubled, points_per_change }

part bound/lineup, proofs/bound

// For each role, the points that it pays for each dancer.
type Charges = List<List<Int>>

// The charge for a dancer who can't have the role, which no bargain makes up for.
const out_of_reach = 1 << 40

// `points` is after the refunds. `dancers` has each role's pick, and two roles may pick one dancer.
data Bargains { points: Int, dancers: List<DancerId> }

// Returns none if the roles can't all be filled. It haggles over up to `tries` sets of prices, from
// `prices` and leaving the best there, and stops at one that shows `limit` to be too few.
pub fn fewest_changes(
  choices: Choices,
  cast: Cast,
  links: Links,
  edit prices: Frozen<Prices>,
  limit: Size,
  tries: Size,
) -> Size? {
  proved require choices.possible.size == cast.dancers.size and identical(links.ballet, cast.ballet)

  // No complete cast within `choices` differs from `cast` in fewer roles than this.
  claim every tonight: Cast {
    if is_option(tonight, choices, cast) {
      result is some(least) and least <= tonight.changes_from(cast)
    }
  }

  claim if result is some(least) { least >= choices.forced_changes(cast) }

  must_change = List.filled_by(cast.dancers.size, role => choices.must_change(role, cast))
  var bargains = best_bargains(choices, cast, links, prices)
  var points = bargains.points, haggle = Haggle.new(prices)
  (before_haggling, most_points) = (points, cast.dancers.size * points_per_change)
  for _ in 1..tries {
    invariant every tonight: Cast {
      if is_option(tonight, choices, cast) {
        points <= points_per_change * tonight.changes_from(cast)
      }
    }

    if points > limit * points_per_change { break }
    shortfall = (limit + 1) * points_per_change - bargains.points
    if not haggle.adjust(bargains.dancers, shortfall, links) { break }
    bargains = best_bargains(choices, cast, links, haggle.prices)
    if bargains.points > points { (points, prices) = (bargains.points, copy haggle.prices) }
  }

  // In a dead end, the bound rises with the prices, and has to pass the number of roles. Haggling
  // only aims just past the limit, so doubling saves much of it in the rounds to come.
  while max(before_haggling, limit * points_per_change) < points <= most_points {
    invariant every tonight: Cast {
      if is_option(tonight, choices, cast) {
        points <= points_per_change * tonight.changes_from(cast)
      }
    }

    higher = Frozen.of(doubled(prices))
    raised = best_bargains(choices, cast, links, higher).points
    if raised <= points { break }
    (points, prices) = (raised, higher)
  }

  least = max(must_change.count(must => must), points.ceil_div(points_per_change))
  if least > cast.dancers.size { none } else { least }
}

pub spec fn is_option(tonight: Cast, choices: Choices, cast: Cast) -> Bool {
  identical(tonight.ballet, cast.ballet) and choices.admits(tonight)
}

fn best_bargains(choices: Choices, cast: Cast, links: Links, prices: Prices) -> Bargains {
  proved require choices.possible.size == cast.dancers.size and identical(links.ballet, cast.ballet)
  claim every tonight: Cast {
    if is_option(tonight, choices, cast) {
      result.points <= points_per_change * tonight.changes_from(cast)
    }
  }

  var charges = List.filled_by(cast.dancers.size, role => charges_for_change(role, choices, cast))
  var refund = 0
  prove every tonight: Cast {
    if is_option(tonight, choices, cast) {
      bill(tonight, charges) <= points_per_change * tonight.changes_from(cast)
    }
  } by {
    bill_for_changes(tonight, cast, charges, charges.size)
  }

  for at, crowd in links.crowds {
    invariant is_fair(charges, refund, choices, cast)

    asked = prices[at].sum(price => Int(price))
    if asked == 0 { continue }
    prove every tonight: Cast {
      if is_option(tonight, choices, cast) {
        crowd.sum(role => price_in(tonight, role, prices[at])) <= asked
      }
    } by {
      crowd_has_own_dancers(tonight, crowd, links)
      prices_are_paid_once(tonight, crowd, prices[at])
    }

    add_prices(edit charges, crowd, prices[at])
    refund += asked
  }

  var lineups = List<Lineup>()
  for group in links.groups {
    invariant is_fair(charges, refund, choices, cast)

    lineup = pay_for_group(edit charges, group, choices, links)
    refund -= lineup.points()
    lineups.push(lineup)
  }

  var trio_charges = List<(List<Int>, List<Int>)>()
  for trio in links.trios {
    invariant is_fair(charges, refund, choices, cast)

    trio_charges.push(pay_for_trio(edit charges, trio, choices, links))
  }

  var following = Charges()
  for (lead, follower) in links.couples {
    invariant is_fair(charges, refund, choices, cast)

    following.push(pay_for_follower(edit charges, lead, follower, choices, links))
  }

  var paid = 0, dancers = List<DancerId>()
  for role, row in charges {
    invariant every tonight: Cast {
      if is_option(tonight, choices, cast) { paid <= bill_up_to(tonight, charges, role) }
    }

    dancer = cheapest(choices.dancers_for(role), row) else panic("a role has a choice")
    paid += row[Int(dancer)]
    dancers.push(dancer)
  }

  // A follower's pick is the partner that its lead paid for.
  for at, (lead, follower) in reverse links.couples {
    partners = links.rehearsed_with[Int(dancers[lead])]
    if cheapest(partners, following[at]) is some(partner) { dancers[follower] = partner }
  }

  for at, trio in links.trios {
    partners = links.rehearsed_with[Int(dancers[trio.lead])]
    (_, some((first, second))) =
      cheapest_two(partners, trio_charges[at].0, trio_charges[at].1) else continue
    dancers[trio.first] = first
    dancers[trio.second] = second
  }

  for at, group in links.groups {
    :cheapest(_, lineup) = lineups[at] else continue
    for place, dancer in lineup { dancers[group[place]] = dancer }
  }

  Bargains { points: paid - refund, dancers }
}

fn charges_for_change(role: RoleId, choices: Choices, cast: Cast) -> List<Int> {
  claim every dancer in choices.possible[role] {
    result.get(Int(dancer)) == if cast.dancers[role] == dancer { 0 } else { points_per_change }
  }

  var row = List.filled(cast.ballet.dancers.size, out_of_reach)
  for dancer in choices.dancers_for(role) {
    row[Int(dancer)] = if cast.dancers[role] == dancer { 0 } else { points_per_change }
  }

  row
}

fn add_prices(edit charges: Charges, crowd: [RoleId], prices: [u32]) {
  claim charges.size == old charges.size
  claim every tonight: Cast {
    bill(tonight, charges)
      <= bill(tonight, old charges) + crowd.sum(role => price_in(tonight, role, prices))
  }

  for done, role in crowd {
    invariant every tonight: Cast {
      bill(tonight, charges)
        <= bill(tonight, old charges) + crowd[..done].sum(each => price_in(tonight, each, prices))
    }

    add_each(edit charges[role], prices)
  }
}

fn add_each(edit row: List<Int>, prices: [u32]) {
  claim row.size == old row.size and row.size <= prices.size
  claim every dancer, charge in row { charge == (old row)[dancer] + prices[dancer] }

  for dancer in 0..row.size { row[dancer] += Int(prices[dancer]) }
}

// Each dancer who might lead also pays for the cheapest partner that they've rehearsed with, and
// the follower then pays nothing. Returns the charges that the follower had.
fn pay_for_follower(
  edit charges: Charges,
  lead: RoleId,
  follower: RoleId,
  choices: Choices,
  links: Links,
) -> List<Int> {
  proved require lead != follower and links.ballet.are_partnered(lead, follower)
  proved require choices.possible.size == charges.size
  claim charges.size == old charges.size
  claim every tonight: Cast {
    if identical(tonight.ballet, links.ballet) and choices.admits(tonight) {
      bill(tonight, charges) <= bill(tonight, old charges)
    }
  }

  following = replace(edit charges[follower], List.filled(links.ballet.dancers.size, 0))
  spec between = charges
  add_partners(edit charges[lead], following, links)

  prove every tonight: Cast {
    if identical(tonight.ballet, links.ballet) and choices.admits(tonight) {
      bill(tonight, charges) <= bill(tonight, old charges)
    }
  } by {
    prove tonight.dancers[lead] is some(a)
      and tonight.dancers[follower] is some(b)
      and is_listed(a, b, links.rehearsed_with)
    bills_differ_at(tonight, old charges, between, follower, charges.size)
    bills_differ_at(tonight, between, charges, lead, charges.size)
  }

  following
}

fn add_partners(edit row: List<Int>, following: [Int], links: Links) {
  claim row.size == old row.size and row.size >= links.rehearsed_with.size
  claim every dancer, partners in links.rehearsed_with {
    every partner in partners {
      Int(partner) < following.size and row[dancer] <= (old row)[dancer] + following[Int(partner)]
    }
  }

  for dancer, partners in links.rehearsed_with {
    partner = cheapest(partners, following)
    row[dancer] += if partner is some(id) { following[Int(id)] } else { out_of_reach }
  }
}

// The same for both of a trio's followers at once, so that one dancer isn't picked as both.
fn pay_for_trio(
  edit charges: Charges,
  trio: Trio,
  choices: Choices,
  links: Links,
) -> (List<Int>, List<Int>) {
  proved require trio.is_in(links.ballet) and choices.possible.size == charges.size
  claim charges.size == old charges.size
  claim every tonight: Cast {
    if identical(tonight.ballet, links.ballet) and choices.admits(tonight) {
      bill(tonight, charges) <= bill(tonight, old charges)
    }
  }

  first = replace(edit charges[trio.first], List.filled(links.ballet.dancers.size, 0))
  spec without_one = charges
  second = replace(edit charges[trio.second], List.filled(links.ballet.dancers.size, 0))
  spec without_both = charges
  add_two_partners(edit charges[trio.lead], first, second, links)

  prove every tonight: Cast {
    if identical(tonight.ballet, links.ballet) and choices.admits(tonight) {
      bill(tonight, charges) <= bill(tonight, old charges)
    }
  } by {
    prove tonight.dancers[trio.lead] is some(a)
      and tonight.dancers[trio.first] is some(b)
      and tonight.dancers[trio.second] is some(c)
      and b != c
      and is_listed(a, b, links.rehearsed_with)
      and is_listed(a, c, links.rehearsed_with)
    bills_differ_at(tonight, old charges, without_one, trio.first, charges.size)
    bills_differ_at(tonight, without_one, without_both, trio.second, charges.size)
    bills_differ_at(tonight, without_both, charges, trio.lead, charges.size)
  }

  (first, second)
}

fn add_two_partners(edit row: List<Int>, first: [Int], second: [Int], links: Links) {
  claim row.size == old row.size and row.size >= links.rehearsed_with.size
  claim every dancer, partners in links.rehearsed_with {
    no_two_cost_less(row[dancer] - (old row)[dancer], partners, partners, first, second)
  }

  for dancer, partners in links.rehearsed_with {
    row[dancer] += cheapest_two(partners, first, second).0
  }
}

// Returns the least that two different dancers cost, and who they are.
fn cheapest_two(dancers: [DancerId], first: [Int], second: [Int]) -> (Int, (DancerId, DancerId)?) {
  claim no_two_cost_less(result.0, dancers, dancers, first, second)

  var least = out_of_reach, pair: (DancerId, DancerId)? = none
  for a in dancers {
    for b in dancers {
      cost = first[Int(a)] + second[Int(b)]
      if a != b and cost < least { (least, pair) = (cost, (a, b)) }
    }
  }

  (least, pair)
}

fn cheapest(dancers: [DancerId], row: [Int]) -> DancerId? {
  claim every dancer in dancers {
    result is some(best)
      and Int(best) < row.size
      and Int(dancer) < row.size
      and row[Int(best)] <= row[Int(dancer)]
  }

  dancers.min_by(dancer => row[Int(dancer)])
}
