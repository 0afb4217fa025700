import ./ballet { Role, Scene }

const odette = 0
const prince = 1
const swan = 2
const bride = 3

const ada = DancerId(0)
const bea = DancerId(1)
const carl = DancerId(2)
const dot = DancerId(3)

// Ada is Odette, with Carl as her Prince. Bea is the Swan beside them, and the Bride after the
// interval. Everyone knows everything, but only Ada and Bea have rehearsed with Carl.
fn full_cast() -> Cast {
  ballet = Ballet {
    title: "Swan Lake",
    dancers: ["Ada", "Bea", "Carl", "Dot"],
    roles: ["Odette", "Prince", "Swan", "Bride"].map(name => {
      Role { name, dressing_time: 300, known_by: [ada, bea, carl, dot] }
    }),
    scenes: [
      Scene { name: "Lake", length: 600, roles: [odette, prince, swan] },
      Scene { name: "Interval", length: 900, roles: [] },
      Scene { name: "Ball", length: 600, roles: [prince, bride] },
    ],
    partnered: Set.of([(odette, prince)]),
    rehearsed: Set.of([(ada, carl), (carl, bea)]),
  }

  Cast.empty(Frozen.of(ballet))
    .with_dancer(odette, ada)
    .with_dancer(prince, carl)
    .with_dancer(swan, bea)
    .with_dancer(bride, bea)
}

test "a dancer who is out leaves all of their roles" {
  expect full_cast().empty_roles() == [] and full_cast().roles_of(bea) == [swan, bride]
  expect full_cast().without([bea]).empty_roles() == [swan, bride]
}

test "a replacement gives up only the roles that clash" {
  cast = full_cast().without([ada])
  expect cast.conflict(swan, odette, bea) == :doubling(:same_scene(0))
  expect cast.with_dancer(odette, bea).dancers == [bea, carl, none, bea]
}

test "a partner who hasn't rehearsed with the replacement leaves the role" {
  cast = full_cast().without([ada])
  expect cast.conflict(prince, odette, dot) == :unrehearsed
  expect cast.with_dancer(odette, dot).dancers == [dot, none, bea, bea]
}

test "the roles that are left keep their dancers, and the others can't be empty" {
  rest = full_cast().rest_from(1)
  expect rest.ballet.roles.map(role => copy role.name) == ["Prince", "Bride"]
  expect rest.dancers == [carl, bea] and rest.without([ada]).empty_roles() == []
}
