// Works out the bound at one set of prices.
part of bound

// For each role, the points that it pays for each dancer.
type Charges = List<List<Int>>

// The charge for a dancer who can't have the role, which no bargain makes up for.
const out_of_reach = 1 << 40

// `points` is after the refunds. `dancers` has each role's pick, and two roles may pick one dancer.
data Bargains { points: Int, dancers: List<DancerId> }

fn best_bargains(choices: Choices, cast: Cast, links: Links, prices: Prices) -> Bargains {
  proved require choices.possible.size == cast.dancers.size and identical(links.ballet, cast.ballet)
  claim every tonight: Cast {
    if is_option(tonight, choices, cast) {
      result.points <= points_per_change * tonight.changes_from(cast)
    }
  }

  var (charges, refund) = charges_at(prices, choices, cast, links)
  partners = pay_for_partners(edit charges, choices, links)
  var (paid, dancers) = cheapest_picks(charges, choices)
  partners.correct_picks(edit dancers, links)
  Bargains { points: partners.points + paid - refund, dancers }
}

// Returns what each role is charged for its change and its crowds' prices, and the refund.
fn charges_at(prices: Prices, choices: Choices, cast: Cast, links: Links) -> (Charges, Int) {
  proved require choices.possible.size == cast.dancers.size and identical(links.ballet, cast.ballet)
  claim is_fair(result.0, result.1, choices, cast)

  var charges = List.filled_by(cast.dancers.size, role => charges_for_change(role, choices, cast))
  var refund = 0
  prove every tonight: Cast {
    if is_option(tonight, choices, cast) {
      bill(tonight, charges) <= points_per_change * tonight.changes_from(cast)
    }
  } by {
    bill_for_changes(tonight, cast, charges, charges.size)
  }

  for at, crowd in links.crowds {
    asked = prices[at].sum(price => Int(price))
    if asked == 0 { continue }
    prove every tonight: Cast {
      if is_option(tonight, choices, cast) {
        crowd.sum(role => price_in(tonight, role, prices[at])) <= asked
      }
    } by {
      crowd_has_own_dancers(tonight, crowd, links)
      prices_are_paid_once(tonight, crowd, prices[at])
    }

    add_prices(edit charges, crowd, prices[at])
    refund += asked
  }

  (charges, refund)
}

fn charges_for_change(role: RoleId, choices: Choices, cast: Cast) -> List<Int> {
  claim every dancer in choices.possible[role] {
    result.get(Int(dancer)) == if cast.dancers[role] == dancer { 0 } else { points_per_change }
  }

  var row = List.filled(cast.ballet.dancers.size, out_of_reach)
  for dancer in choices.dancers_for(role) {
    row[Int(dancer)] = if cast.dancers[role] == dancer { 0 } else { points_per_change }
  }

  row
}

fn add_prices(edit charges: Charges, crowd: [RoleId], prices: [u32]) {
  claim charges.size == old charges.size
  claim every tonight: Cast {
    bill(tonight, charges)
      <= bill(tonight, old charges) + crowd.sum(role => price_in(tonight, role, prices))
  }

  for done, role in crowd {
    invariant every tonight: Cast {
      bill(tonight, charges)
        <= bill(tonight, old charges) + crowd[..done].sum(each => price_in(tonight, each, prices))
    }

    add_each(edit charges[role], prices)
  }
}

fn add_each(edit row: List<Int>, prices: [u32]) {
  claim row.size == old row.size and row.size <= prices.size
  claim every dancer, charge in row { charge == (old row)[dancer] + prices[dancer] }

  for dancer in 0..row.size { row[dancer] += Int(prices[dancer]) }
}

// Lets each role pick its cheapest dancer by itself. Returns what they pay in all, and their picks.
fn cheapest_picks(charges: Charges, choices: Choices) -> (Int, List<DancerId>) {
  proved require choices.possible.size == charges.size
  claim every tonight: Cast {
    if choices.admits(tonight) { result.0 <= bill(tonight, charges) }
  }

  var paid = 0, dancers = List<DancerId>()
  for role, row in charges {
    invariant every tonight: Cast {
      if choices.admits(tonight) { paid <= bill_up_to(tonight, charges, role) }
    }

    dancer = cheapest(choices.dancers_for(role), row) else panic("a role has a choice")
    paid += row[Int(dancer)]
    dancers.push(dancer)
  }

  (paid, dancers)
}

fn cheapest(dancers: [DancerId], row: [Int]) -> DancerId? {
  claim every dancer in dancers {
    result is some(best)
      and Int(best) < row.size
      and Int(dancer) < row.size
      and row[Int(best)] <= row[Int(dancer)]
  }

  dancers.min_by(dancer => row[Int(dancer)])
}
