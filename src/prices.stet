// Suggests prices for the bound. Any prices give a true bound, so nothing here needs a proof, but
// poor ones leave the search slow.
import graph
import ./ballet { DancerId, RoleId }
import ./cast { Cast }
import ./choices { Choices }
import ./links { Links }

// For each of `Links.crowds`, the points that a role in it pays for each dancer.
pub type Prices = List<List<u32>>

pub const points_per_change = 1024

// How much of each move is carried into the next, so that prices don't just swing to and fro.
const momentum = 0.9

// Moves prices towards those that give the highest bound. This is the subgradient method.
pub type Haggle {
  pub readonly prices: Frozen<Prices>,
  // The way that each price last moved. It's empty until the first move.
  trends: List<List<F64>> = [],
}

pub fn Haggle.new(take prices: Frozen<Prices>) -> Haggle { Haggle { prices } }

// Raises the price of a dancer whom several roles in a crowd have picked, and lowers that of one
// whom none has, by about enough to gain `shortfall` points. Returns false if no price would move.
pub fn Haggle.adjust(edit self, picks: [DancerId], shortfall: Int, links: Links) -> Bool {
  if @trends.is_empty() { @trends = @prices.map(row => List.filled(row.size, 0.0)) }
  var steepness = 0.0
  for at, edit trends in @trends {
    for edit trend in trends { trend = momentum * trend - 1.0 }
    for role in links.crowds[at] { trends[Int(picks[role])] += 1.0 }
    prices = @prices[at]
    for dancer, edit trend in trends {
      if prices[dancer] == 0 and trend < 0.0 { trend = 0.0 }
      steepness += trend * trend
    }
  }

  if steepness == 0.0 { return false }
  stride = F64(shortfall) / steepness
  @prices.edit_value(prices => {
    for at, trends in @trends {
      for dancer, trend in trends {
        if trend == 0.0 { continue }
        moved = F64(prices[at][dancer]) + stride * trend
        prices[at][dancer] = u32(moved.round().to_int_clamped(0, u32.max_value()))
      }
    }
  })

  true
}

// As in haggling, a price stops at the highest that it can hold.
pub fn doubled(prices: Prices) -> Prices {
  prices.map(row => row.map(price => price.saturating_add(price)))
}

// Returns what the role pays, in all its crowds, to keep the dancer that it has in `cast`.
pub fn price_of(role: RoleId, cast: Cast, prices: Prices, links: Links) -> Int {
  dancer = cast.dancers[role] else return 0
  var points = 0
  for at, crowd in links.crowds {
    if crowd.has(role) { points += prices[at][Int(dancer)] }
  }

  points
}

// Returns prices to start haggling from, which come from solving crowds by themselves.
pub fn opening_prices(choices: Choices, cast: Cast, links: Links) -> Prices {
  var prices = List.filled(links.crowds.size, List.filled(cast.ballet.dancers.size, u32(0)))
  var is_priced = List.filled(cast.dancers.size, false)
  for at, crowd in links.crowds {
    if not crowd.any(role => choices.must_change(role, cast)) { continue }

    // Two crowds that share a role might be charging for the same change.
    if crowd.any(role => is_priced[role] and not choices.must_change(role, cast)) { continue }
    prices[at] = assignment_prices(crowd, choices, cast).map(price => price * points_per_change)
    if prices[at].all(price => price == 0) { continue }
    for role in crowd { is_priced[role] = true }
  }

  prices
}

// Returns prices, in whole changes, that make the bound exact for this crowd by itself. At these,
// no role would rather have another dancer than the one that the cheapest assignment gives it.
fn assignment_prices(crowd: [RoleId], choices: Choices, cast: Cast) -> List<u32> {
  // This costs more than changing every role, so it's only chosen where there's no other way.
  impossible = u32(cast.dancers.size + 1)
  dancer_count = cast.ballet.dancers.size
  if dancer_count < crowd.size { return List.filled(dancer_count, impossible) }

  // The assignment is quicker if the roles that can keep their dancers come first.
  roles = crowd.sorted_by(role => choices.must_change(role, cast))
  var costs = List.filled(crowd.size * dancer_count, impossible)
  for row, role in roles {
    for dancer in choices.dancers_for(role) {
      costs[row * dancer_count + Int(dancer)] = if cast.dancers[role] == dancer { 0 } else { 1 }
    }
  }

  assigned = graph.min_cost_assignment(crowd.size, dancer_count, costs)
    .map(column => Int(column else panic("there are enough dancers")))
  var prices = List.filled(dancer_count, u32(0))

  // The price of its own dancer when each role last looked at the others.
  var last_paid = List<u32?>.filled(crowd.size, none), is_settled = false
  while not is_settled {
    is_settled = true
    for row, own in assigned {
      if last_paid[row] == prices[own] { continue }
      (last_paid[row], is_settled) = (prices[own], false)
      paid = costs[row * dancer_count + own] + prices[own]
      for dancer in choices.dancers_for(roles[row]) {
        cost = costs[row * dancer_count + Int(dancer)]
        if cost + prices[Int(dancer)] < paid { prices[Int(dancer)] = paid - cost }
      }
    }
  }

  prices
}
