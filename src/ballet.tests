const swan = 0
const queen = 1

// The Swan takes a minute to dress, and the Queen five. A scene is its length and its roles.
fn running_order(scenes: [(Seconds, List<RoleId>)]) -> Ballet {
  Ballet {
    title: "Test",
    dancers: [],
    roles: [
      Role { name: "Swan", dressing_time: 60, known_by: [] },
      Role { name: "Queen", dressing_time: 300, known_by: [] },
    ],
    scenes: scenes.map(((length, roles)) => Scene { name: "Scene", length, roles }),
    partnered: Set(),
    rehearsed: Set(),
  }
}

test "roles in one scene clash" {
  ballet = running_order([(600, [swan]), (600, []), (600, [queen, swan])])
  expect ballet.clash(swan, queen) == :same_scene(2)
}

test "exactly enough time to change is enough, and a second less isn't" {
  enough = running_order([(600, [swan]), (100, []), (200, []), (600, [queen])])
  expect enough.clash(swan, queen) is none

  rushed = running_order([(600, [swan]), (100, []), (199, []), (600, [queen])])
  change = CostumeChange { exit: 0, entrance: 3, into: queen }
  expect rushed.clash(swan, queen) == :rushed(change)
  expect rushed.clash(queen, swan) == :rushed(change)
  expect rushed.time_for(change) == 299
}

test "the time needed is for the costume that's put on" {
  expect running_order([(600, [queen]), (60, []), (600, [swan])]).clash(swan, queen) is none
}

test "changing back counts too" {
  ballet = running_order([(600, [queen]), (60, []), (600, [swan]), (60, []), (600, [queen])])
  expect ballet.clash(swan, queen) == :rushed(CostumeChange { exit: 2, entrance: 4, into: queen })
}

test "a role with no scene left is over" {
  ballet = running_order([(600, [swan]), (60, []), (300, [queen]), (90, [])])
  expect [0, 1, 2, 3].map(line => ballet.roles_left(line)) == [[swan, queen], [queen], [queen], []]

  rest = ballet.rest_from(1)
  expect rest.roles.map(role => copy role.name) == ["Queen"]
  expect rest.scenes.map(scene => (scene.length, copy scene.roles))
    == [(60, []), (300, [0]), (90, [])]
}

test "only the scenes still to come make a clash" {
  ballet = running_order([
    (600, [queen, swan]),
    (600, [swan]),
    (60, []),
    (600, [queen]),
    (60, []),
    (600, [swan]),
  ])
  expect ballet.rest_from(0).clash(swan, queen) == :same_scene(0)
  expect ballet.rest_from(1).clash(swan, queen)
    == :rushed(CostumeChange { exit: 0, entrance: 2, into: queen })
  expect ballet.rest_from(2).clash(swan, queen) is none
}

test "roles are partnered only while they still share a scene" {
  var ballet = running_order([(600, [queen, swan]), (600, [swan]), (600, [queen])])
  ballet.partnered.add((queen, swan))
  expect ballet.rest_from(0).are_partnered(swan, queen)
  expect ballet.rest_from(each(1, 2)).partnered.is_empty()
}

test "the hold and the lines before a role's next scene are the time to dress for it" {
  (interval, hold, short) =
    each((300, 0, 0), (299, 0, 1), (240, 1, 0), (239, 1, 1), (0, 0, 5), (0, 60, 0))
  ballet = running_order([(600, [queen]), (u32(interval), [swan]), (600, [queen]), (600, [queen])])
  expect ballet.rest_from(1).minutes_short(queen, hold) == short
}
