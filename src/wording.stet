// Sentences that explain the rules to a ballet mistress.
import ./ballet { Ballet, Cue, DancerId, RoleId, longest_hold }
import ./cast { Cast, Conflict }
import ./chain { Chain, Step }

pub fn dancer_names(ballet: Ballet, dancers: [DancerId]) -> Text {
  dancers.map(dancer => ballet.dancers[dancer][..]).join(", ")
}

pub fn role_names(ballet: Ballet, roles: [RoleId]) -> Text {
  roles.map(role => ballet.roles[role].name[..]).join(", ")
}

pub fn duration(seconds: Int) -> Text {
  if seconds == 0 { return "no time" }
  if seconds < 60 { return "{seconds}s" }
  if seconds % 60 == 0 { "{seconds / 60}m" } else { "{seconds / 60}m{seconds % 60}s" }
}

expect [0, 45, 120, 270].map(seconds => duration(seconds)) == ["no time", "45s", "2m", "4m30s"]

pub fn next_line(cue: Cue) -> Text {
  if cue.after is some(last) { "From: {cue.name} (after {last})" } else { "From: {cue.name}" }
}

// Returns none unless the curtain is held.
pub fn hold(cue: Cue) -> Text? {
  if cue.hold == 0 { none } else { "Curtain held: {cue.hold}m" }
}

pub fn role_over(ballet: Ballet, role: RoleId) -> Text {
  "{ballet.roles[role].name} is over (last on in {ballet.scenes[ballet.last_scene(role)].name})"
}

// Says why `other` can't keep its dancer if `dancer` takes `role`. It has no full stop.
pub fn conflict(cast: Cast, other: RoleId, role: RoleId, dancer: DancerId, why: Conflict) -> Text {
  ballet = cast.ballet
  match why {
    :doubling(:same_scene(scene)) => {
      both = "{ballet.roles[role].name} and {ballet.roles[other].name}"
      "{both} share the stage in {ballet.scenes[scene].name}"
    }
    :doubling(:rushed(change)) => {
      costume = ballet.roles[change.into]
      needed = "changing into {costume.name} takes {duration(costume.dressing_time)}"
      between = "{ballet.scenes[change.exit].name} and {ballet.scenes[change.entrance].name}"
      "{needed}, and there's {duration(ballet.time_for(change))} between {between}"
    }
    :unrehearsed => {
      partner = cast.dancers[other] else panic("an empty role is in nobody's way")
      "{ballet.dancers[dancer]} hasn't rehearsed with {ballet.dancers[partner]}"
    }
  }
}

// Says why a role that the chain has left empty needs a dancer.
pub fn why_empty(chain: Chain, role: RoleId) -> Text {
  billed = chain.billed
  role_name = billed.ballet.roles[role].name
  holder = billed.dancers[role] else return "Nobody was cast as {role_name}."
  name = billed.ballet.dancers[holder]
  step = chain.steps.first_where(each => each.emptied.has(role)) else return "{name} is out."

  // Only a dancer from the billing is ever displaced, so the conflict is with that cast too.
  why = billed.conflict(role, step.role, step.dancer) else panic("an emptied role has a conflict")
  "{name} can't keep {role_name}: {conflict(billed, role, step.role, step.dancer, why)}."
}

// Says why `dancer` can't take `role`, now that an earlier step has filled `filled`.
pub fn why_blocked(cast: Cast, filled: RoleId, role: RoleId, dancer: DancerId) -> Text {
  why = cast.conflict(filled, role, dancer) else panic("an obstacle has a conflict")
  reason = conflict(cast, filled, role, dancer, why)
  "This would undo the choice for {cast.ballet.roles[filled].name}: {reason}."
}

// Says why nobody can take over this role in time.
pub fn why_too_late(chain: Chain, role: RoleId) -> Text {
  ballet = chain.cast.ballet
  held = chain.cue?.hold else panic("it's never too late before the curtain")
  costume = ballet.roles[role]
  needed = "Dressing for {costume.name} takes {duration(costume.dressing_time)}"
  scene = ballet.scenes[ballet.first_entrance(role)].name
  minutes = ballet.minutes_short(role, held)
  limit = if held + minutes > longest_hold {
    ", but the longest hold is {longest_hold}m"
  } else {
    ""
  }

  "{needed}, and there's {duration(ballet.time_before(role, held))} before {scene}.\n"
    + "It would take {minutes.with_noun("more minute", "more minutes")} of hold{limit}."
}

// Says why the hold can't be any shorter.
pub fn why_hold_stays(ballet: Ballet, step: Step) -> Text {
  (dancer, role) = (ballet.dancers[step.dancer], ballet.roles[step.role].name)
  "{dancer} needs this hold to dress for {role}. For less, undo that choice."
}
