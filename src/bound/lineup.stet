// Casts a partnered group as a whole, for the bound.
//
// Taken as couples, four cygnets in a line could be Eve, Fay, Eve and Fay, and a ring needn't
// close. The bound then couldn't see that the group has nobody to spare for the corps.
part of bound

// How many dancers may be tried for one group at one set of prices. A group that takes more is left
// to its couples and trios, since keys wait for it meanwhile.
const tries_per_lineup = 5000

// A role of the group, with its possible dancers from the cheapest up. `later` is the least that
// the roles after it can cost.
data Place { dancers: List<DancerId>, later: Int }

// What came of casting a group. `cheapest` has its points, and a dancer for each of its roles.
type Lineup = cheapest(Int, List<DancerId>) | impossible | gave_up

// What the group pays. If it was given up on, its roles still pay for themselves.
fn Lineup.points(self) -> Int {
  match self {
    :cheapest(points, _) => points
    :impossible => out_of_reach
    :gave_up => 0
  }
}

// The picks are for the group's first roles. `best` is the cheapest whole lineup so far, and
// `to_beat` is what it costs.
data Audition {
  picks: List<DancerId> = [],
  best: List<DancerId>? = none,
  to_beat: Int = out_of_reach,
  tries_left: Size = tries_per_lineup,
}

// Finds the group's cheapest lineup that keeps the rules. Its roles then pay nothing, unless that
// took too long.
fn pay_for_group(edit charges: Charges, group: [RoleId], choices: Choices, links: Links) -> Lineup {
  proved require is_group(group, charges.size) and choices.possible.size == charges.size
  proved require charges.size == links.ballet.roles.size
  claim charges.size == old charges.size
  claim every tonight: Cast {
    if identical(tonight.ballet, links.ballet) and choices.admits(tonight) {
      bill(tonight, charges) + result.points() <= bill(tonight, old charges)
    }
  }

  places = places_in(group, charges, choices)
  var audition = Audition {}
  if not audition.try_the_rest(0, group, places, charges, links) { return :gave_up }

  waive(edit charges, group, links.ballet.dancers.size)
  if take audition.best is some(dancers) {
    :cheapest(audition.to_beat, dancers)
  } else {
    :impossible
  }
}

fn waive(edit charges: Charges, group: [RoleId], dancer_count: Size) {
  proved require is_group(group, charges.size)
  claim charges.size == old charges.size
  claim every tonight: Cast {
    bill(tonight, charges) + bill_for(tonight, old charges, group) == bill(tonight, old charges)
  }

  for done, role in group {
    invariant every other in group[done..] { charges[other] == (old charges)[other] }

    // Each bill has gone down by just what the roles so far were charged.
    invariant every tonight: Cast {
      bill(tonight, charges) + bill_for(tonight, old charges, group[..done])
        == bill(tonight, old charges)
    }

    spec before = charges
    charges[role] = List.filled(dancer_count, 0)
    prove every tonight: Cast {
      bill(tonight, charges) + charge_in(tonight, role, old charges) == bill(tonight, before)
    } by {
      bills_differ_at(tonight, before, charges, role, charges.size)
    }
  }
}

fn places_in(group: [RoleId], charges: Charges, choices: Choices) -> List<Place> {
  proved require is_group(group, charges.size) and choices.possible.size == charges.size
  claim result.size == group.size
  claim every tonight: Cast {
    if choices.admits(tonight) { are_fair_to(tonight, result, group, charges) }
  }

  var places = List<Place>(), later = 0
  for at, role in reverse group {
    invariant every tonight: Cast {
      if choices.admits(tonight) {
        later <= bill_for(tonight, charges, group[at..])
          and are_fair_to(tonight, places, group[at..], charges)
      }
    }

    dancers = choices.dancers_for(role).sorted_by(dancer => charges[role][Int(dancer)])
    least = charges[role][Int(dancers[0])]
    places.insert(0, Place { dancers, later })
    later += least
  }

  places
}

// Tries each way to go on from the picks, which cost `paid`, unless it couldn't beat the best.
// Returns false if the tries ran out.
fn Audition.try_the_rest(
  edit self,
  paid: Int,
  group: [RoleId],
  places: [Place],
  charges: Charges,
  links: Links,
) -> Bool {
  proved require is_group(group, links.ballet.roles.size) and @picks.size <= group.size
  claim if result { @picks == old @picks and @to_beat <= old @to_beat }
  claim if @best is none { old @best is none and @to_beat == old @to_beat }

  // No cast that has these picks has a cheaper lineup than the best.
  claim every tonight: Cast {
    if result
        and identical(tonight.ballet, links.ballet)
        and are_fair_to(tonight, places, group, charges)
        and has_picks(tonight, old @picks, group) {
      @to_beat <= paid + bill_for(tonight, charges, group[old @picks.size..])
    }
  }

  at = @picks.size
  if at == group.size {
    if paid < @to_beat { (@best, @to_beat) = (copy @picks, paid) }
    return true
  }

  for done, dancer in places[at].dancers {
    invariant @picks == old @picks and @to_beat <= old @to_beat
    invariant every tonight: Cast {
      if identical(tonight.ballet, links.ballet)
          and are_fair_to(tonight, places, group, charges)
          and has_picks(tonight, @picks, group)
          and tonight.dancers[group[at]] is some(chosen)
          and places[at].dancers[..done].has(chosen) {
        @to_beat <= paid + bill_for(tonight, charges, group[at..])
      }
    }

    cost = paid + charges[group[at]][Int(dancer)]
    if cost + places[at].later >= @to_beat { continue }
    if @tries_left == 0 { return false }
    @tries_left -= 1
    if not can_join(dancer, @picks, group, links) { continue }

    @picks.push(dancer)
    if not @try_the_rest(cost, group, places, charges, links) { return false }
    _ = @picks.pop()
  }

  true
}

// Whether the dancer could take the group's next role, beside those who have been picked.
fn can_join(dancer: DancerId, picks: [DancerId], group: [RoleId], links: Links) -> Bool {
  proved require is_group(group, links.ballet.roles.size) and picks.size < group.size
  claim every tonight: Cast {
    if identical(tonight.ballet, links.ballet)
        and has_picks(tonight, picks, group)
        and tonight.dancers[group[picks.size]] == dancer {
      result
    }
  }

  role = group[picks.size]
  for at, pick in picks {
    if pick == dancer and links.clashing[role].has(group[at]) { return false }
    if links.partners[role].has(group[at]) and not links.rehearsed_with[Int(pick)].has(dancer) {
      return false
    }
  }

  true
}
