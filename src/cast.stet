// Who dances what. A Cast can have empty roles, but it can't break a rule.
import ./ballet { Ballet, Clash, DancerId, RoleId }

pub type Cast {
  pub readonly ballet: Frozen<Ballet>,
  // The dancer of each role, so a role never has two.
  pub readonly dancers: List<DancerId?>,
}
  claim @dancers.size == @ballet.roles.size
  // Everyone knows their roles.
  claim every role in 0..@dancers.size {
    if @dancers[role] is some(dancer) { @ballet.roles[role].known_by.has(dancer) }
  }
  // Nobody has two roles that share the stage or leave too little time to change.
  claim every a in 0..@dancers.size {
    every b in 0..@dancers.size {
      if a != b and @dancers[a] is not none and @dancers[a] == @dancers[b] {
        @ballet.can_double(a, b)
      }
    }
  }
  // Partners have rehearsed together.
  claim every a in 0..@dancers.size {
    every b in 0..@dancers.size {
      if a != b and @dancers[a] is some(first) and @dancers[b] is some(second) {
        if @ballet.partnered.has((a, b)) {
          @ballet.rehearsed.has((first, second)) or @ballet.rehearsed.has((second, first))
        }
      }
    }
  }

// Why a role's dancer can't stay in it when someone takes another role.
pub type Conflict = doubling(Clash) | unrehearsed

pub fn Cast.empty(take ballet: Frozen<Ballet>) -> Cast {
  dancers = List<DancerId?>.filled(ballet.roles.size, none)
  Cast { ballet, dancers }
}

pub fn Cast.empty_roles(self) -> List<RoleId> {
  claim every role: RoleId {
    result.has(role) == (role < @dancers.size and @dancers[role] is none)
  }

  claim result.all_distinct(role => role)

  var roles = List<RoleId>()
  for role, dancer in @dancers {
    if dancer is none { roles.push(role) }
  }

  roles
}

pub fn Cast.roles_of(self, dancer: DancerId) -> List<RoleId> {
  var roles = List<RoleId>()
  for role, holder in @dancers {
    if holder == dancer { roles.push(role) }
  }

  roles
}

// The role is filled, and not by whoever has it in `earlier`.
pub spec fn Cast.has_new_dancer(self, earlier: Cast, role: Int) -> Bool {
  @dancers.get(role) is some(some(dancer))
    and earlier.dancers.get(role) is some(holder)
    and holder != dancer
}

pub spec fn Cast.changes_from(self, earlier: Cast) -> Int {
  range_list(0, @dancers.size).count(role => @has_new_dancer(earlier, role))
}

// The dancer of `other` would break a rule by staying in it, if `dancer` took `role`.
pub spec fn Cast.is_in_the_way(self, other: RoleId, role: RoleId, dancer: DancerId) -> Bool {
  holder = @dancers.get(other) else return false
  staying = holder else return false
  cannot_double = staying == dancer and not @ballet.can_double(role, other)
  is_partner = @ballet.partnered.has((role, other)) or @ballet.partnered.has((other, role))
  is_rehearsed =
    @ballet.rehearsed.has((dancer, staying)) or @ballet.rehearsed.has((staying, dancer))
  cannot_partner = is_partner and not is_rehearsed
  other != role and (cannot_double or cannot_partner)
}

// Returns why `other` would be left empty if `dancer` took `role`, or none if it wouldn't be.
pub fn Cast.conflict(self, other: RoleId, role: RoleId, dancer: DancerId) -> Conflict? {
  require other < @dancers.size, role < @dancers.size
  claim (result is not none) == @is_in_the_way(other, role, dancer)

  if other == role { return none }
  holder = try @dancers[other]
  if holder == dancer and @ballet.clash(role, other) is some(clash) { return :doubling(clash) }
  if @ballet.are_partnered(role, other) and not @ballet.have_rehearsed(dancer, holder) {
    return :unrehearsed
  }

  none
}

// Returns the cast in which `dancer` has `role`, and the roles that were in the way are empty.
pub fn Cast.with_dancer(self, role: RoleId, dancer: DancerId) -> Cast {
  require role < @dancers.size, @ballet.knows(dancer, role)
  claim identical(result.ballet, @ballet)
  claim result.dancers[role] == dancer
  claim every other in 0..@dancers.size {
    if @is_in_the_way(other, role, dancer) {
      result.dancers[other] is none
    } else if other != role {
      result.dancers[other] == @dancers[other]
    }
  }

  var dancers = copy @dancers
  for other in 0..@dancers.size {
    if @conflict(other, role, dancer) is not none { dancers[other] = none }
  }

  dancers[role] = dancer
  Cast { ballet: @ballet, dancers }
}

// Returns the cast in which these dancers' roles are empty.
pub fn Cast.without(self, out: [DancerId]) -> Cast {
  claim identical(result.ballet, @ballet)
  claim every role in 0..@dancers.size {
    is_out = @dancers[role] is some(dancer) and out.has(dancer)
    result.dancers[role] == if is_out { none } else { @dancers[role] }
  }

  dancers =
    @dancers.map(holder => if holder is some(dancer) and out.has(dancer) { none } else { holder })
  Cast { ballet: @ballet, dancers }
}

// This is the casting of `whole`, for just the scenes from `line` on and the roles that are in
// them.
pub spec fn Cast.is_rest_of(self, whole: Cast, line: Size) -> Bool {
  if line > whole.ballet.scenes.size { return false }
  left = whole.ballet.roles_left(line)
  @ballet.is_rest_of(whole.ballet, line, left)
    and every role in 0..left.size { whole.dancers.get(left[role]) == some(@dancers[role]) }
}

// Returns the cast for what's still to come, when this line is about to start.
pub fn Cast.rest_from(self, line: Size) -> Cast {
  require line <= @ballet.scenes.size
  claim result.is_rest_of(self, line)

  (ballet, left) = (@ballet.rest_from(line), @ballet.roles_left(line))

  // Leaving out the scenes that are over can't make a change too quick.
  prove every a in 0..left.size {
    every b in 0..left.size {
      if @ballet.has_time_to_change(left[a], left[b]) { ballet.has_time_to_change(a, b) }
    }
  }

  Cast { ballet: Frozen.of(ballet), dancers: left.map(role => @dancers[role]) }
}
