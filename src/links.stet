// Which roles bear on which. The search asks too often to work this out from the running order each
// time.
import ./ballet { Ballet, DancerId, RoleId }

// A role with two partners, who need a different dancer each and have no other partner.
pub data Trio { lead: RoleId, first: RoleId, second: RoleId }

// More roles than this have too many lineups to be worth casting as a whole.
const largest_group = 8

pub type Links {
  pub readonly ballet: Frozen<Ballet>,
  // For each role, the others that its dancer can't take.
  pub readonly clashing: List<List<RoleId>>,
  // For each role, the others that it's partnered with.
  pub readonly partners: List<List<RoleId>>,
  // Sets of roles that all clash with each other, and so need a different dancer each. The largest
  // come first.
  pub readonly crowds: List<List<RoleId>>,
  // Partnered roles, as a lead and a follower. A role follows one lead at most, and only after its
  // own followers. The roles of a trio or a group are here too.
  pub readonly couples: List<(RoleId, RoleId)>,
  pub readonly trios: List<Trio>,
  // Roles that are tied together by more partnerships than a trio has. Each role but the first is
  // partnered with an earlier one.
  pub readonly groups: List<List<RoleId>>,
  // For each dancer, everyone that they've rehearsed with.
  pub readonly rehearsed_with: List<List<DancerId>>,
}
  claim @clashing.size == @ballet.roles.size and @partners.size == @ballet.roles.size
  claim every a, others in @clashing {
    every b: RoleId {
      others.has(b) == (b < @clashing.size and a != b and not @ballet.can_double(a, b))
    }
  }
  claim every a, others in @partners {
    every b: RoleId {
      others.has(b) == (b < @partners.size and a != b and @ballet.are_partnered(a, b))
    }
  }
  claim every crowd in @crowds { is_crowd(crowd, @clashing) }
  claim every (lead, follower) in @couples {
    follower < @partners.size and @partners[follower].has(lead)
  }
  claim every trio in @trios { trio.is_in(@ballet) }
  claim every group in @groups { is_group(group, @partners.size) }
  claim every (a, b) in @ballet.rehearsed {
    is_listed(a, b, @rehearsed_with) and is_listed(b, a, @rehearsed_with)
  }

// No role is in it twice, and every two of them clash.
pub spec fn is_crowd(roles: [RoleId], clashing: [List<RoleId>]) -> Bool {
  roles.all_distinct(role => role)
    and (every role in roles { role < clashing.size })
    and every a in roles {
      every b in roles { a == b or clashing[a].has(b) or clashing[b].has(a) }
    }
}

pub spec fn is_group(roles: [RoleId], role_count: Int) -> Bool {
  roles.all_distinct(role => role) and every role in roles { role < role_count }
}

pub spec fn Trio.is_in(self, ballet: Ballet) -> Bool {
  @lead < ballet.roles.size
    and @first < ballet.roles.size
    and @second < ballet.roles.size
    and @lead != @first
    and @lead != @second
    and @first != @second
    and ballet.are_partnered(@lead, @first)
    and ballet.are_partnered(@lead, @second)
    and not ballet.can_double(@first, @second)
}

pub fn Links.new(take ballet: Frozen<Ballet>) -> Links {
  claim identical(result.ballet, ballet)

  count = ballet.roles.size
  clashing =
    List.filled_by(count, a => other_roles(count, a).filter(b => ballet.clash(a, b) is not none))
  partners =
    List.filled_by(count, a => other_roles(count, a).filter(b => ballet.are_partnered(a, b)))

  var trios = List<Trio>()
  for lead, others in partners {
    for pair in others.filter(other => partners[other].size == 1).chunks(2) {
      [first, second] = pair else continue
      if clashing[first].has(second) { trios.push(Trio { lead, first, second }) }
    }
  }

  crowds = find_crowds(ballet, clashing)
  couples = couples_among(partners)
  groups = find_groups(partners)
  rehearsed_with = rehearsals(ballet)
  Links { ballet, clashing, partners, crowds, couples, trios, groups, rehearsed_with }
}

pub spec fn is_listed(a: DancerId, b: DancerId, lists: [List<DancerId>]) -> Bool {
  lists.get(Int(a)) is some(others) and others.has(b)
}

fn rehearsals(ballet: Ballet) -> List<List<DancerId>> {
  claim every (a, b) in ballet.rehearsed { is_listed(a, b, result) and is_listed(b, a, result) }

  var lists = List.filled(ballet.dancers.size, List<DancerId>())
  for (a, b) in ballet.rehearsed {
    lists[Int(a)].push(b)
    lists[Int(b)].push(a)
  }

  lists
}

// A role with few partners follows one with more.
fn couples_among(partners: [List<RoleId>]) -> List<(RoleId, RoleId)> {
  claim every (lead, follower) in result {
    follower < partners.size and partners[follower].has(lead)
  }

  var couples = List<(RoleId, RoleId)>()
  roles = List.filled_by(partners.size, role => RoleId(role))
  for role in roles.sorted_by(role => partners[role].size) {
    lead = partners[role].first_where(other => couples.all(((_, follower)) => follower != other))
    couples.push((lead else continue, role))
  }

  couples
}

fn find_groups(partners: [List<RoleId>]) -> List<List<RoleId>> {
  claim every group in result { is_group(group, partners.size) }

  var groups = List<List<RoleId>>()
  roles = List.filled_by(partners.size, role => RoleId(role))

  // Starting from the role with the most partners narrows a lineup soonest.
  for role in roles.sorted_by(role => -partners[role].size) {
    if groups.any(group => group.has(role)) { continue }
    group = tied_to(role, partners)
    partnerships = group.sum(member => partners[member].size) / 2
    if partnerships > 2 and group.size <= largest_group { groups.push(group) }
  }

  groups
}

// Returns the role, its partners, their partners and so on.
fn tied_to(role: RoleId, partners: [List<RoleId>]) -> List<RoleId> {
  claim is_group(result, partners.size)

  var group: List<RoleId> = [role], done: Size = 0
  while done < group.size {
    for partner in partners[group[done]] { _ = group.push_unique(partner) }
    done += 1
  }

  group
}

fn find_crowds(ballet: Ballet, clashing: [List<RoleId>]) -> List<List<RoleId>> {
  claim every crowd in result { is_crowd(crowd, clashing) }

  var crowds = List<List<RoleId>>()
  for scene in ballet.scenes {
    if not scene.roles.is_empty() { _ = crowds.push_unique(crowd_around(scene.roles, clashing)) }
  }

  // Quick changes make crowds that are in no one scene, and the bound only sees what's in a crowd.
  for a, others in clashing {
    for b in others {
      if crowds.any(crowd => crowd.has(a) and crowd.has(b)) { continue }
      crowds.push(crowd_around([a, b], clashing))
    }
  }

  crowds.sorted_by(crowd => -crowd.size)
}

// Returns roles that clash, together with any others that clash with all of them and each other.
fn crowd_around(core: [RoleId], clashing: [List<RoleId>]) -> List<RoleId> {
  claim is_crowd(result, clashing)

  var crowd = List<RoleId>()
  for role in core + List.filled_by(clashing.size, role => RoleId(role)) {
    others = clashing[role]
    if not crowd.has(role) and crowd.all(member => others.has(member)) { crowd.push(role) }
  }

  crowd.sorted()
}

fn other_roles(count: Size, role: RoleId) -> List<RoleId> {
  claim every other: RoleId { result.has(other) == (other < count and other != role) }

  List.filled_by(count, other => RoleId(other)).filter(other => other != role)
}
