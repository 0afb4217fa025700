// Who could still end up in each role, partway through a search for a way to finish a chain.
import ./ballet { Ballet, DancerId, RoleId }
import ./cast { Cast }
import ./chain { Chain }
import ./links { Links }

part proofs/choices

// Every role has at least one possible dancer. Where it has just one, whoever conflicts with that
// has been struck from the other roles.
pub type Choices { pub readonly possible: List<List<DancerId>> }
  claim every dancers in @possible { not dancers.is_empty() }

// `tonight` is among the casts that are still possible.
pub spec fn Choices.admits(self, tonight: Cast) -> Bool { is_drawn_from(tonight, @possible) }

// Whoever is still possible may dance the role, and nobody conflicts with a role that's decided.
pub spec fn Choices.fits(self, chain: Chain) -> Bool {
  is_allowed(@possible, chain) and is_narrowed(@possible, [], chain.cast.ballet)
}

// Returns none if some role plainly can't be covered.
pub fn Choices.new(chain: Chain, links: Links) -> Choices? {
  proved require identical(links.ballet, chain.cast.ballet)
  claim if result is some(choices) { choices.fits(chain) }

  // No way to finish the chain is ruled out.
  claim every tonight: Cast {
    if chain.can_end_with(tonight) { result is some(choices) and choices.admits(tonight) }
  }

  var possible = List.filled_by(chain.cast.dancers.size, role => chain.available(role))

  for at, step in chain.steps {
    invariant possible.size == chain.cast.dancers.size
    invariant every role in 0..possible.size {
      every dancer in possible[role] { chain.is_available(role, dancer) }
    }

    invariant every earlier in chain.steps[..at] { possible[earlier.role] == [earlier.dancer] }
    invariant every tonight: Cast {
      if chain.can_end_with(tonight) { is_drawn_from(tonight, possible) }
    }

    possible[step.role] = [step.dancer]
  }

  var decided = List<RoleId>()
  for role, dancers in possible {
    invariant every each: RoleId {
      decided.has(each) == (each < role and possible[each].size == 1)
    }

    if dancers.is_empty() { return none }
    if dancers.size == 1 { decided.push(role) }
  }

  narrowed(possible, decided, links)
}

// Returns none if giving `role` to `dancer` leaves some role with nobody.
pub fn Choices.choose(
  self,
  role: RoleId,
  dancer: DancerId,
  chain: Chain,
  links: Links,
) -> Choices? {
  proved require identical(links.ballet, chain.cast.ballet) and @fits(chain)
  proved require role < @possible.size and @possible[role].has(dancer)
  claim if result is some(choices) { choices.fits(chain) }

  // The only casts that are ruled out have someone else in the role.
  claim every tonight: Cast {
    if chain.can_end_with(tonight) and @admits(tonight) and tonight.dancers[role] == dancer {
      result is some(choices) and choices.admits(tonight)
    }
  }

  var possible = copy @possible
  possible[role] = [dancer]
  narrowed(possible, [role], links)
}

// Strikes out whoever conflicts with the `decided` roles, and with any that are decided in turn.
fn narrowed(
  take possible: List<List<DancerId>>,
  take decided: List<RoleId>,
  links: Links,
) -> Choices? {
  proved require possible.size == links.ballet.roles.size
  proved require every dancers in possible { not dancers.is_empty() }
  proved require every role in decided { role < possible.size and possible[role].size == 1 }
  proved require is_narrowed(possible, decided, links.ballet)
  claim if result is some(choices) {
    is_within(choices.possible, old possible) and is_narrowed(choices.possible, [], links.ballet)
  }

  claim every tonight: Cast {
    if identical(tonight.ballet, links.ballet) and is_drawn_from(tonight, old possible) {
      result is some(choices) and choices.admits(tonight)
    }
  }

  while decided.pop() is some(role) {
    invariant is_within(possible, old possible)
    invariant every dancers in possible { not dancers.is_empty() }
    invariant every each in decided { each < possible.size and possible[each].size == 1 }
    invariant is_narrowed(possible, decided, links.ballet)
    invariant every tonight: Cast {
      if identical(tonight.ballet, links.ballet) and is_drawn_from(tonight, old possible) {
        is_drawn_from(tonight, possible)
      }
    }

    if not strike_conflicts(edit possible, edit decided, role, links) { return none }
  }

  Choices { possible }
}

// Strikes out whoever conflicts with the one dancer of `role`, and adds the roles that are left
// with one to `decided`. Returns false if a role is left with nobody.
fn strike_conflicts(
  edit possible: List<List<DancerId>>,
  edit decided: List<RoleId>,
  role: RoleId,
  links: Links,
) -> Bool {
  proved require possible.size == links.ballet.roles.size
  proved require every dancers in possible { not dancers.is_empty() }
  proved require role < possible.size and possible[role].size == 1
  spec chosen = old possible[role][0]
  claim is_within(possible, old possible)
  claim keeps_compatible(possible, old possible, role, chosen, links.ballet)
  claim possible[role] == (old possible)[role]
  claim if result {
    every other in 0..possible.size {
      every each in possible[other] {
        other == role or links.ballet.can_cast_both(role, chosen, other, each)
      }
    }
  }

  claim result == every dancers in possible { not dancers.is_empty() }
  claim if result { has_noted(possible, decided, old possible, old decided) }

  dancer = possible[role][0]
  for other in links.clashing[role] {
    invariant is_within(possible, old possible)
      and has_noted(possible, decided, old possible, old decided)
    invariant every dancers in possible { not dancers.is_empty() }

    // This is why no cast that could perform is lost.
    invariant keeps_compatible(possible, old possible, role, dancer, links.ballet)

    if not possible[other].has(dancer) { continue }
    possible[other].retain(rival => rival != dancer)
    if possible[other].is_empty() { return false }
    if possible[other].size == 1 { decided.push(other) }
  }

  for done, other in links.partners[role] {
    invariant every at in links.clashing[role] { not possible[at].has(dancer) }
    invariant every at in links.partners[role][..done] {
      every each in possible[at] { links.ballet.have_rehearsed(dancer, each) }
    }

    size_before = possible[other].size
    possible[other].retain(partner => links.ballet.have_rehearsed(dancer, partner))
    if possible[other].is_empty() { return false }
    if possible[other].size == 1 < size_before { decided.push(other) }
  }

  true
}

pub fn Choices.dancers_for(self, role: RoleId) -> [DancerId] { @possible[role] }

// Whether the role needs someone other than the dancer that it has in `cast`.
pub fn Choices.must_change(self, role: RoleId, cast: Cast) -> Bool {
  not (cast.dancers[role] is some(dancer) and @possible[role].has(dancer))
}

pub spec fn Choices.forced_changes(self, cast: Cast) -> Int {
  range_list(0, @possible.size).count(role => @is_forced(role, cast))
}

pub spec fn Choices.is_forced(self, role: Int, cast: Cast) -> Bool {
  not (cast.dancers.get(role) is some(some(dancer))
    and @possible.get(role) is some(dancers)
    and dancers.has(dancer))
}

// Of the roles that must change and aren't decided, returns the one with the fewest choices. If
// there's none, then every other role can keep its dancer, and the cast is complete.
pub fn Choices.hardest_open_role(self, cast: Cast) -> RoleId? {
  require cast.dancers.size == @possible.size
  claim if result is some(role) { role < @possible.size }
  claim (result is none)
    == every role in 0..@possible.size { @possible[role].size == 1 or not @must_change(role, cast) }

  var hardest: RoleId? = none
  for role, dancers in @possible {
    if dancers.size == 1 or not @must_change(role, cast) { continue }
    if hardest is some(other) and @possible[other].size <= dancers.size { continue }
    hardest = role
  }

  hardest
}
