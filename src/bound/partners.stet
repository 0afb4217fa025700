// Makes partnered roles pay together, so that the bound knows who has rehearsed with whom.
//
// There are three ways, from the most exact to the cheapest:
// - A group is cast as a whole, in lineup.stet.
// - A trio's lead pays for two different partners.
// - A couple's lead pays for one partner, whom another role may pick as well.
//
// They overlap, since `Links` lists the couples and trios inside a group, and the couples inside a
// trio. Each way leaves zeros in place of the charges that it takes over, so the first to reach a
// role is the one that counts, and a later one finds nothing left to pay. That's why the most exact
// goes first, and how a group that's given up on falls back to its trios and couples. Any order
// would give a true bound, so no proof would notice a wrong one, but the search would be slower.
part of bound

// What was paid for each of `Links.groups`, `trios` and `couples`, kept so that their picks can be
// found. `points` is what the groups pay, which is no longer in any role's charges.
data PartnerPayments {
  points: Int,
  lineups: List<Lineup>,
  trio_charges: List<(List<Int>, List<Int>)>,
  follower_charges: Charges,
}

fn pay_for_partners(edit charges: Charges, choices: Choices, links: Links) -> PartnerPayments {
  proved require choices.possible.size == charges.size and charges.size == links.ballet.roles.size
  claim has_saved(charges, old charges, result.points, choices, links)

  var points = 0, lineups = List<Lineup>()
  for group in links.groups {
    lineup = pay_for_group(edit charges, group, choices, links)
    points += lineup.points()
    lineups.push(lineup)
  }

  var trio_charges = List<(List<Int>, List<Int>)>()
  for trio in links.trios {
    trio_charges.push(pay_for_trio(edit charges, trio, choices, links))
  }

  var follower_charges = Charges()
  for (lead, follower) in links.couples {
    follower_charges.push(pay_for_follower(edit charges, lead, follower, choices, links))
  }

  PartnerPayments { points, lineups, trio_charges, follower_charges }
}

// A role that pays nothing has picked just anyone, so this gives it the dancer that was paid for.
// It goes in the opposite order to the paying, so that the most exact way has the last word. The
// picks only guide the haggling, and need no proof.
fn PartnerPayments.correct_picks(self, edit dancers: List<DancerId>, links: Links) {
  for at, (lead, follower) in reverse links.couples {
    partners = links.rehearsed_with[Int(dancers[lead])]
    if cheapest(partners, @follower_charges[at]) is some(partner) { dancers[follower] = partner }
  }

  for at, trio in links.trios {
    partners = links.rehearsed_with[Int(dancers[trio.lead])]
    (_, some((first, second))) =
      cheapest_two(partners, @trio_charges[at].0, @trio_charges[at].1) else continue
    dancers[trio.first] = first
    dancers[trio.second] = second
  }

  for at, group in links.groups {
    :cheapest(_, lineup) = @lineups[at] else continue
    for place, dancer in lineup { dancers[group[place]] = dancer }
  }
}

// Each dancer who might lead also pays for the two cheapest different partners that they've
// rehearsed with, and the followers then pay nothing. Returns the charges that those had.
fn pay_for_trio(
  edit charges: Charges,
  trio: Trio,
  choices: Choices,
  links: Links,
) -> (List<Int>, List<Int>) {
  proved require trio.is_in(links.ballet) and choices.possible.size == charges.size
  claim charges.size == old charges.size
  claim every tonight: Cast {
    if identical(tonight.ballet, links.ballet) and choices.admits(tonight) {
      bill(tonight, charges) <= bill(tonight, old charges)
    }
  }

  first = replace(edit charges[trio.first], List.filled(links.ballet.dancers.size, 0))
  spec without_one = charges
  second = replace(edit charges[trio.second], List.filled(links.ballet.dancers.size, 0))
  spec without_both = charges
  add_two_partners(edit charges[trio.lead], first, second, links)

  prove every tonight: Cast {
    if identical(tonight.ballet, links.ballet) and choices.admits(tonight) {
      bill(tonight, charges) <= bill(tonight, old charges)
    }
  } by {
    prove tonight.dancers[trio.lead] is some(a)
      and tonight.dancers[trio.first] is some(b)
      and tonight.dancers[trio.second] is some(c)
      and b != c
      and is_listed(a, b, links.rehearsed_with)
      and is_listed(a, c, links.rehearsed_with)
    bills_differ_at(tonight, old charges, without_one, trio.first, charges.size)
    bills_differ_at(tonight, without_one, without_both, trio.second, charges.size)
    bills_differ_at(tonight, without_both, charges, trio.lead, charges.size)
  }

  (first, second)
}

fn add_two_partners(edit row: List<Int>, first: [Int], second: [Int], links: Links) {
  claim row.size == old row.size and row.size >= links.rehearsed_with.size
  claim every dancer, partners in links.rehearsed_with {
    no_two_cost_less(row[dancer] - (old row)[dancer], partners, partners, first, second)
  }

  for dancer, partners in links.rehearsed_with {
    row[dancer] += cheapest_two(partners, first, second).0
  }
}

// Returns the least that two different dancers cost, and who they are.
fn cheapest_two(dancers: [DancerId], first: [Int], second: [Int]) -> (Int, (DancerId, DancerId)?) {
  claim no_two_cost_less(result.0, dancers, dancers, first, second)

  var least = out_of_reach, pair: (DancerId, DancerId)? = none
  for a in dancers {
    for b in dancers {
      cost = first[Int(a)] + second[Int(b)]
      if a != b and cost < least { (least, pair) = (cost, (a, b)) }
    }
  }

  (least, pair)
}

// The same for a couple's one follower.
fn pay_for_follower(
  edit charges: Charges,
  lead: RoleId,
  follower: RoleId,
  choices: Choices,
  links: Links,
) -> List<Int> {
  proved require lead != follower and links.ballet.are_partnered(lead, follower)
  proved require choices.possible.size == charges.size
  claim charges.size == old charges.size
  claim every tonight: Cast {
    if identical(tonight.ballet, links.ballet) and choices.admits(tonight) {
      bill(tonight, charges) <= bill(tonight, old charges)
    }
  }

  following = replace(edit charges[follower], List.filled(links.ballet.dancers.size, 0))
  spec between = charges
  add_partners(edit charges[lead], following, links)

  prove every tonight: Cast {
    if identical(tonight.ballet, links.ballet) and choices.admits(tonight) {
      bill(tonight, charges) <= bill(tonight, old charges)
    }
  } by {
    prove tonight.dancers[lead] is some(a)
      and tonight.dancers[follower] is some(b)
      and is_listed(a, b, links.rehearsed_with)
    bills_differ_at(tonight, old charges, between, follower, charges.size)
    bills_differ_at(tonight, between, charges, lead, charges.size)
  }

  following
}

fn add_partners(edit row: List<Int>, following: [Int], links: Links) {
  claim row.size == old row.size and row.size >= links.rehearsed_with.size
  claim every dancer, partners in links.rehearsed_with {
    every partner in partners {
      Int(partner) < following.size and row[dancer] <= (old row)[dancer] + following[Int(partner)]
    }
  }

  for dancer, partners in links.rehearsed_with {
    partner = cheapest(partners, following)
    row[dancer] += if partner is some(id) { following[Int(id)] } else { out_of_reach }
  }
}
