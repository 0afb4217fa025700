// Who could still end up in each role, partway through a search for a way to finish a chain.
import ./ballet { DancerId, RoleId }
import ./cast { Cast }
import ./chain { Chain }
import ./links { Links }

// Every role has at least one possible dancer. Where it has just one, whoever conflicts with that
// has been struck from the other roles.
pub type Choices { possible: List<List<DancerId>> }

// Returns none if some role plainly can't be covered.
pub fn Choices.new(chain: Chain, links: Links) -> Choices? {
  var possible = chain.cast.ballet.roles.map(role => {
    role.known_by.filter(dancer => not chain.out.has(dancer))
  })

  for step in chain.steps { possible[step.role] = [step.dancer] }

  var decided = List<RoleId>()
  for role, dancers in possible {
    if dancers.is_empty() { return none }
    if dancers.size == 1 { decided.push(role) }
  }

  narrowed(possible, decided, chain.cast, links)
}

// Returns none if giving `role` to `dancer` leaves some role with nobody.
pub fn Choices.choose(self, role: RoleId, dancer: DancerId, cast: Cast, links: Links) -> Choices? {
  var possible = copy @possible
  possible[role] = [dancer]
  narrowed(possible, [role], cast, links)
}

// Strikes out whoever conflicts with the `decided` roles, and with any that are decided in turn.
fn narrowed(
  take possible: List<List<DancerId>>,
  take decided: List<RoleId>,
  cast: Cast,
  links: Links,
) -> Choices? {
  while decided.pop() is some(role) {
    dancer = possible[role][0]
    for other in links.clashing[role] {
      at = possible[other].find(dancer) else continue
      _ = possible[other].remove(at)
      if possible[other].is_empty() { return none }
      if possible[other].size == 1 { decided.push(other) }
    }

    for other in links.partners[role] {
      size_before = possible[other].size
      possible[other].retain(partner => cast.ballet.have_rehearsed(dancer, partner))
      if possible[other].is_empty() { return none }
      if possible[other].size == 1 < size_before { decided.push(other) }
    }
  }

  Choices { possible }
}

pub fn Choices.dancers_for(self, role: RoleId) -> [DancerId] { @possible[role] }

// Whether the role needs someone other than the dancer that it has in `cast`.
pub fn Choices.must_change(self, role: RoleId, cast: Cast) -> Bool {
  not (cast.dancers[role] is some(dancer) and @possible[role].has(dancer))
}

// Of the roles that must change and aren't decided, returns the one with the fewest choices. If
// there's none, then every other role can keep its dancer, and the cast is complete.
pub fn Choices.hardest_open_role(self, cast: Cast) -> RoleId? {
  var hardest: RoleId? = none
  for role, dancers in @possible {
    if dancers.size == 1 or not @must_change(role, cast) { continue }
    if hardest is some(other) and @possible[other].size <= dancers.size { continue }
    hardest = role
  }

  hardest
}
