const swan = 0
const queen = 1

// The Swan takes a minute to dress, and the Queen five. A scene is its length and its roles.
fn running_order(scenes: [(Seconds, List<RoleId>)]) -> Ballet {
  Ballet {
    title: "Test",
    dancers: [],
    roles: [
      Role { name: "Swan", dressing_time: 60, known_by: [] },
      Role { name: "Queen", dressing_time: 300, known_by: [] },
    ],
    scenes: scenes.map(((length, roles)) => Scene { name: "Scene", length, roles }),
    partnered: Set(),
    rehearsed: Set(),
  }
}

test "roles in one scene clash" {
  ballet = running_order([(600, [swan]), (600, []), (600, [queen, swan])])
  expect ballet.clash(swan, queen) == :same_scene(2)
}

test "exactly enough time to change is enough, and a second less isn't" {
  enough = running_order([(600, [swan]), (100, []), (200, []), (600, [queen])])
  expect enough.clash(swan, queen) is none

  rushed = running_order([(600, [swan]), (100, []), (199, []), (600, [queen])])
  change = CostumeChange { exit: 0, entrance: 3, into: queen }
  expect rushed.clash(swan, queen) == :rushed(change)
  expect rushed.clash(queen, swan) == :rushed(change)
  expect rushed.time_for(change) == 299
}

test "the time needed is for the costume that's put on" {
  expect running_order([(600, [queen]), (60, []), (600, [swan])]).clash(swan, queen) is none
}

test "changing back counts too" {
  ballet = running_order([(600, [queen]), (60, []), (600, [swan]), (60, []), (600, [queen])])
  expect ballet.clash(swan, queen) == :rushed(CostumeChange { exit: 2, entrance: 4, into: queen })
}
