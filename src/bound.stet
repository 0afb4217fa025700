// A lower bound on the changes that are still to come, which lets the search give up on a branch.
//
// Counting the roles that must change isn't enough for a corps de ballet. If 24 swans know each
// other's places and one is out, the search would try every order of the other 23 before it saw
// that it's a dancer short. So each crowd of roles is also solved by itself, as an assignment.
import graph
import ./ballet { RoleId }
import ./cast { Cast }
import ./choices { Choices }
import ./links { Links }

// No complete cast within `choices` differs from `cast` in fewer roles than this. Returns none if
// some crowd can't be filled at all.
pub fn fewest_changes(choices: Choices, cast: Cast, links: Links) -> Size? {
  must_change = List.filled_by(cast.dancers.size, role => choices.must_change(role, cast))
  var fewest = must_change.count(must => must), is_counted = List.filled(cast.dancers.size, false)
  for crowd in links.crowds {
    if not crowd.any(role => must_change[role] and choices.dancers_for(role).size > 1) { continue }
    knock_on = (try cheapest_filling(crowd, choices, cast)) - crowd.count(role => must_change[role])

    // Two crowds that share a role might be counting the same change.
    if knock_on > 0 and not crowd.any(role => is_counted[role] and not must_change[role]) {
      fewest += knock_on
      for role in crowd { is_counted[role] = true }
    }
  }

  fewest
}

// Returns the fewest changes that give each of these roles a dancer of its own.
fn cheapest_filling(crowd: [RoleId], choices: Choices, cast: Cast) -> Int? {
  dancer_count = cast.ballet.dancers.size
  if dancer_count < crowd.size { return none }

  // This costs more than changing every role, so it's only chosen where there's no other way.
  impossible = u32(crowd.size + 1)
  var costs = List.filled(crowd.size * dancer_count, impossible)
  for row, role in crowd {
    for dancer in choices.dancers_for(role) {
      costs[row * dancer_count + Int(dancer)] = if cast.dancers[role] == dancer { 0 } else { 1 }
    }
  }

  var total = 0
  for row, column in graph.min_cost_assignment(crowd.size, dancer_count, costs) {
    total += costs[row * dancer_count + (column else panic("there are enough dancers"))]
  }

  if total < impossible { total } else { none }
}
