// Terms for the proof that narrowing strikes out every conflict, and nothing else.
part of choices

spec fn is_drawn_from(tonight: Cast, possible: [List<DancerId>]) -> Bool {
  tonight.dancers.size == possible.size and every role in 0..possible.size {
    tonight.dancers[role] is some(dancer) and possible[role].has(dancer)
  }
}

spec fn is_allowed(possible: [List<DancerId>], chain: Chain) -> Bool {
  possible.size == chain.cast.dancers.size
    and (every role in 0..possible.size {
      every dancer in possible[role] { chain.is_available(role, dancer) }
    })
    and every step in chain.steps {
      every dancer in possible[step.role] { dancer == step.dancer }
    }
}

// Conflicts have been struck out for each role that has one dancer, unless it's in `pending`.
spec fn is_narrowed(possible: [List<DancerId>], pending: [RoleId], ballet: Ballet) -> Bool {
  every role in 0..possible.size {
    if possible[role].size == 1 and not pending.has(role) {
      every other in 0..possible.size {
        every dancer in possible[other] {
          other == role or ballet.can_cast_both(role, possible[role][0], other, dancer)
        }
      }
    }
  }
}

spec fn is_within(fewer: [List<DancerId>], more: [List<DancerId>]) -> Bool {
  fewer.size == more.size and every role in 0..fewer.size {
    every dancer in fewer[role] { more[role].has(dancer) }
  }
}

// `decided` has gained the roles that have come down to one dancer, and no others.
spec fn has_noted(
  possible: [List<DancerId>],
  decided: [RoleId],
  earlier: [List<DancerId>],
  earlier_decided: [RoleId],
) -> Bool {
  possible.size == earlier.size
    and (every role in 0..possible.size { possible[role].size <= earlier[role].size })
    and every role: RoleId {
      decided.has(role)
        == (earlier_decided.has(role)
          or (role < possible.size and possible[role].size == 1 < earlier[role].size))
    }
}

// Only those who conflict with `dancer` in `role` have been struck out.
spec fn keeps_compatible(
  possible: [List<DancerId>],
  earlier: [List<DancerId>],
  role: RoleId,
  dancer: DancerId,
  ballet: Ballet,
) -> Bool {
  possible.size == earlier.size and every other in 0..possible.size {
    every each in earlier[other] {
      other == role
        or possible[other].has(each)
        or not ballet.can_cast_both(role, dancer, other, each)
    }
  }
}
