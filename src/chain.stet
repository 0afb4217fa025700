// A chain of understudies, as far as it has been followed. Each step fills one empty role, and may
// leave others empty. No step undoes an earlier one, so a chain can't go round in a circle.
import ./ballet { Cue, DancerId, Hold, RoleId }
import ./cast { Cast }

pub data Step { role: RoleId, dancer: DancerId, emptied: List<RoleId> }

// If there's a cue, `billed` is the cast for just the rest of the evening.
pub type Chain {
  pub readonly billed: Cast,
  pub readonly out: List<DancerId>,
  pub readonly cue: Cue?,
  pub readonly steps: List<Step>,
  pub readonly cast: Cast,
}
  claim identical(@cast.ballet, @billed.ballet)
  // A dancer who is out doesn't dance.
  claim every role in 0..@cast.dancers.size {
    if @cast.dancers[role] is some(dancer) { not @out.has(dancer) }
  }
  // Whoever has stepped in stays in.
  claim every step in @steps {
    step.role < @cast.dancers.size and @cast.dancers[step.role] == step.dancer
  }
  // A billed dancer only loses a role by being out, or in the way of a step.
  claim every role in 0..@cast.dancers.size {
    if @billed.dancers[role] is some(dancer) and @cast.dancers[role] != dancer {
      @out.has(dancer) or any step in @steps { @billed.is_in_the_way(role, step.role, step.dancer) }
    }
  }
  // A role only gets a new dancer by a step.
  claim every role in 0..@cast.dancers.size {
    if @cast.has_new_dancer(@billed, role) {
      any step in @steps { step.role == role }
    }
  }
  // Nobody takes over a role without its whole dressing time.
  claim @is_dressed_in_time(@cast)
  // A chain's length is the number of roles that have a new dancer.
  claim @steps.size == @cast.changes_from(@billed)

// Before the curtain, there's time to dress for anything.
pub spec fn Chain.has_time_for(self, role: RoleId) -> Bool {
  if @cue is some(cue) { @billed.ballet.has_time_to_dress(role, cue.hold) } else { true }
}

// Whoever keeps a billed role is ready for it, and anyone else has time to dress.
pub spec fn Chain.is_dressed_in_time(self, tonight: Cast) -> Bool {
  every role in 0..tonight.dancers.size {
    if tonight.has_new_dancer(@billed, role) { @has_time_for(role) }
  }
}

// The role is empty, the dancer knows it, isn't out and has time to dress, and taking it undoes no
// earlier step.
pub spec fn Chain.allows(self, role: RoleId, dancer: DancerId) -> Bool {
  role < @cast.dancers.size
    and @cast.dancers[role] is none
    and @cast.ballet.roles[role].known_by.has(dancer)
    and not @out.has(dancer)
    and @has_time_for(role)
    and every step in @steps { not @cast.is_in_the_way(step.role, role, dancer) }
}

// `tonight` is one way to finish the chain: it has a dancer who isn't out in every role, all of
// them dressed in time, and it has the steps so far. Being a Cast, it keeps the other rules.
pub spec fn Chain.can_end_with(self, tonight: Cast) -> Bool {
  identical(tonight.ballet, @cast.ballet)
    and (every holder in tonight.dancers { holder is some(dancer) and not @out.has(dancer) })
    and @is_dressed_in_time(tonight)
    and every step in @steps { tonight.dancers[step.role] == step.dancer }
}

// Every way to finish the chain differs from the billing in this many roles or more.
pub spec fn Chain.needs_at_least(self, changes: Int) -> Bool {
  every tonight: Cast {
    if @can_end_with(tonight) { changes <= tonight.changes_from(@billed) }
  }
}

pub spec fn Chain.goes_on_from(self, start: Chain) -> Bool {
  identical(@billed, start.billed)
    and @out == start.out
    and @cue == start.cue
    and start.steps.is_prefix_of(@steps)
}

pub spec fn Chain.is_one_step_on(self, start: Chain, role: RoleId, dancer: DancerId) -> Bool {
  @goes_on_from(start)
    and @steps.size == start.steps.size + 1
    and @steps[start.steps.size].role == role
    and @steps[start.steps.size].dancer == dancer
}

pub spec fn Chain.finishes(self, start: Chain) -> Bool {
  @goes_on_from(start) and start.can_end_with(@cast)
}

// No way to finish a chain gives a displaced dancer their role back, so no change cancels another.
pub proof fn Chain.changes_add_up(self, tonight: Cast) {
  require @can_end_with(tonight)
  claim tonight.changes_from(@billed) == @steps.size + tonight.changes_from(@cast)

  prove every role in 0..@cast.dancers.size {
    Int(tonight.has_new_dancer(@billed, role))
      == Int(@cast.has_new_dancer(@billed, role)) + Int(tonight.has_new_dancer(@cast, role))
  }
}

pub fn Chain.new(take billed: Cast, take out: List<DancerId>, take cue: Cue? = none) -> Chain {
  claim identical(result.billed, billed) and result.out == out and result.steps.is_empty()
  claim result.cue == cue

  // Only the roles of those who are out are emptied.
  claim every role in 0..billed.dancers.size {
    is_out = billed.dancers[role] is some(dancer) and out.has(dancer)
    result.cast.dancers[role] == if is_out { none } else { billed.dancers[role] }
  }

  cast = billed.without(out)
  Chain { billed, out, cue, steps: [], cast }
}

// Returns everyone who knows this role and isn't out, apart from the dancer who has just left it.
pub fn Chain.understudies(self, role: RoleId) -> List<DancerId> {
  require role < @cast.dancers.size

  // Nobody who could step in is left out.
  claim every dancer: DancerId {
    if @allows(role, dancer) { result.has(dancer) }
  }

  claim every dancer: DancerId {
    is_free = @cast.ballet.roles[role].known_by.has(dancer) and not @out.has(dancer)
    result.has(dancer) == (is_free and @billed.dancers[role] != dancer)
  }

  @cast.ballet.roles[role].known_by.filter(dancer => {
    not @out.has(dancer) and @billed.dancers[role] != dancer
  })
}

// Whether it's too late for anyone to take over this role.
pub fn Chain.is_too_late(self, role: RoleId) -> Bool {
  require role < @cast.dancers.size
  claim result == not @has_time_for(role)

  @cue is some(cue) and @billed.ballet.minutes_short(role, cue.hold) > 0
}

// Everyone who has stepped in would have time to dress with this hold.
pub spec fn Chain.can_have_hold(self, hold: Int) -> Bool {
  every step in @steps { @billed.ballet.has_time_to_dress(step.role, hold) }
}

// Returns the first step whose dancer would be too late with this hold.
pub fn Chain.first_late_step(self, hold: Hold) -> Step? {
  claim (result is none) == @can_have_hold(hold)

  @steps.first_where(step => @billed.ballet.minutes_short(step.role, hold) > 0)
}

// Changes the hold and nothing else. Before the curtain, there's none to change.
pub fn Chain.set_hold(edit self, hold: Hold) {
  proved require @can_have_hold(hold)
  claim identical(self, Chain { ..old self, cue: (old @cue).map(cue => Cue { ..cue, hold }) })

  if edit @cue is some(cue) { cue.hold = hold }
}

// The dancer knows the role and isn't out, and is either billed for it or has time to dress.
pub spec fn Chain.is_available(self, role: RoleId, dancer: DancerId) -> Bool {
  @cast.ballet.knows(dancer, role)
    and not @out.has(dancer)
    and (@billed.dancers[role] == dancer or @has_time_for(role))
}

// Returns everyone who could end up in this role, if the other roles didn't matter.
pub fn Chain.available(self, role: RoleId) -> List<DancerId> {
  require role < @cast.dancers.size
  claim every dancer: DancerId { result.has(dancer) == @is_available(role, dancer) }

  is_too_late = @is_too_late(role)
  @cast.ballet.roles[role].known_by.filter(dancer => {
    not @out.has(dancer) and (@billed.dancers[role] == dancer or not is_too_late)
  })
}

// Returns a role that an earlier step filled, and that `dancer` would empty again by taking `role`.
pub fn Chain.obstacle(self, role: RoleId, dancer: DancerId) -> RoleId? {
  require role < @cast.dancers.size
  claim (result is none)
    == every step in @steps { not @cast.is_in_the_way(step.role, role, dancer) }

  @steps.first_where(step => @cast.conflict(step.role, role, dancer) is not none)?.role
}

// Returns the chain with one more step, or none if `dancer` can't step into this role.
pub fn Chain.step_in(self, role: RoleId, dancer: DancerId) -> Chain? {
  require role < @cast.dancers.size
  claim (result is not none) == @allows(role, dancer)
  claim if result is some(next) {
    identical(next.billed, @billed)
      and next.out == @out
      and next.cue == @cue
      and next.cast.dancers[role] == dancer
  }

  // The roles that are in the way are left empty, and nobody else moves.
  claim if result is some(next) {
    every other in 0..@cast.dancers.size {
      if @cast.is_in_the_way(other, role, dancer) {
        next.cast.dancers[other] is none
      } else if other != role {
        next.cast.dancers[other] == @cast.dancers[other]
      }
    }
  }

  // The earlier steps are kept, and this one is added.
  claim if result is some(next) {
    next.steps.size == @steps.size + 1
      and next.steps[..@steps.size] == @steps
      and next.steps[@steps.size].role == role
      and next.steps[@steps.size].dancer == dancer
  }

  // It names each role that it has left empty, once, and no other.
  claim if result is some(next) {
    emptied = next.steps[@steps.size].emptied
    emptied.all_distinct(other => other) and every other: RoleId {
      emptied.has(other)
        == (other < @cast.dancers.size
          and @cast.dancers[other] is not none
          and next.cast.dancers[other] is none)
    }
  }

  if @cast.dancers[role] is not none or not @cast.ballet.knows(dancer, role) { return none }
  if @out.has(dancer) or @is_too_late(role) or @obstacle(role, dancer) is not none { return none }

  cast = @cast.with_dancer(role, dancer)
  emptied = cast.empty_roles().filter(other => @cast.dancers[other] is not none)
  prove @billed.dancers[role] != dancer
  prove every other in 0..cast.dancers.size {
    other == role or cast.has_new_dancer(@billed, other) == @cast.has_new_dancer(@billed, other)
  }

  proof count_differs_at(
    range_list(0, cast.dancers.size),
    role,
    other => cast.has_new_dancer(@billed, other),
    other => @cast.has_new_dancer(@billed, other),
  )
  var steps = copy @steps
  steps.push(Step { role, dancer, emptied })
  Chain { billed: copy @billed, out: copy @out, cue: @cue, steps, cast }
}
