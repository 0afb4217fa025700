// Reads the file that describes a ballet and its casting. README.md gives the format.
//
// This file builds the ballet from its lines, and is the part that's proved. What each line means
// comes from the three files in ballet_file/, which are only tested.
//
// A slip in the file could hide a clash, so anything doubtful is refused and not guessed at.
import time
import unicode
import ./ballet { Ballet, DancerId, Role, RoleId, Scene, Seconds }
import ./cast { Cast }
import ./wording

part ballet_file/lines, ballet_file/names, ballet_file/scene_line

pub data Mistake { line_number: Size, message: Text }

// Returns the cast as it's billed, before anyone is out.
pub fn parse(text: Str) -> Cast {
  (title, headings, lines) = split_lines(text)
  billed = read_lines(title, lines)

  // This comes last because it's only a sign that something was lost. Any other mistake is certain,
  // and so is the better one to report.
  refuse_lost_partners(headings, lines)
  billed
}

// Rehearsals only matter to partnered roles, so a file that has them has probably lost that
// section.
fn refuse_lost_partners(headings: [Section], lines: [Line]) {
  if not headings.has(:partnered) and in_section(lines, :rehearsed).first() is some(pair) {
    advice = "Add that heading, which may be left empty"
    fail pair.mistake("this pair has rehearsed, but there's no [Partnered roles] heading. {advice}")
  }
}

// These claims say that the ballet has what each line is taken to mean, with no scene, time, pair
// or billed dancer lost or added.
fn read_lines(title: Str, lines: [Line]) -> Cast {
  claim if succeeds { result.ballet.title == title }
  claim if succeeds {
    roles = Names.declared(lines, :casting)
    has_scenes(result.ballet.scenes, in_section(lines, :running_order), roles)
  }

  claim if succeeds {
    (roles, dancers) = (Names.declared(lines, :casting), Names.declared(lines, :dancers))
    has_partnered(result.ballet.partnered, in_section(lines, :partnered), roles)
      and has_rehearsed(result.ballet.rehearsed, in_section(lines, :rehearsed), dancers)
  }

  claim if succeeds {
    (roles, dancers) = (Names.declared(lines, :casting), Names.declared(lines, :dancers))
    result.ballet.dancers == dancers.spellings
      and has_names(result.ballet.roles, roles)
      and has_times(result.ballet.roles, in_section(lines, :costumes), roles)
      and has_repertory(result.ballet.roles, in_section(lines, :dancers), roles)
  }

  claim if succeeds {
    has_billing(result.dancers, in_section(lines, :casting), Names.declared(lines, :dancers))
  }

  casting = in_section(lines, :casting)
  if casting.is_empty() {
    fail Mistake { line_number: 1, message: "no roles are under [Casting]" }
  }

  role_names = Names.declared(lines, :casting)
  dancer_names = Names.declared(lines, :dancers)
  scenes = read_scenes(in_section(lines, :running_order), role_names)
  for role, line in casting {
    if not scenes.any(scene => scene.roles.has(role)) {
      fail line.mistake("{role_names.spellings[role]} isn't in any scene of [Running order]")
    }
  }

  ballet = Ballet {
    title,
    dancers: dancer_names.spellings,
    roles: read_roles(lines, role_names),
    scenes,
    partnered: read_partnered(in_section(lines, :partnered), role_names, scenes),
    rehearsed: read_rehearsed(in_section(lines, :rehearsed), dancer_names),
  }

  read_casting(casting, dancer_names, Frozen.of(ballet))
}

spec fn has_scenes(scenes: [Scene], lines: [Line], role_names: Names) -> Bool {
  scenes.size == lines.size
    and every at, line in lines { line.scene(role_names) returns scene and scenes[at] == scene }
}

fn read_scenes(lines: [Line], role_names: Names) -> List<Scene> {
  claim if succeeds { has_scenes(result, lines, role_names) }

  var scenes = List<Scene>()
  for line in lines { scenes.push(line.scene(role_names)) }
  scenes
}

spec fn has_names(roles: [Role], role_names: Names) -> Bool {
  roles.size == role_names.spellings.size
    and every at, role in roles { role.name == role_names.spellings[at] }
}

spec fn gives_time(line: Line, role: RoleId, seconds: Seconds, role_names: Names) -> Bool {
  line.costume(role_names) returns (given, dressed) and dressed.has(role) and given == seconds
}

// A role's time is on some line, and no line gives it another.
spec fn has_times(roles: [Role], lines: [Line], role_names: Names) -> Bool {
  every at, role in roles {
    every seconds: Seconds {
      (role.dressing_time == seconds)
        == any line in lines { gives_time(line, at, seconds, role_names) }
    }
  }
}

spec fn has_repertory(roles: [Role], lines: [Line], role_names: Names) -> Bool {
  every at, role in roles {
    every dancer: DancerId {
      role.known_by.has(dancer)
        == (lines.get(Int(dancer)) is some(line)
          and line.known_roles(role_names) returns known
          and known.has(at))
    }
  }
}

fn read_roles(lines: [Line], role_names: Names) -> List<Role> {
  require role_names.spellings.size == in_section(lines, :casting).size
  claim if succeeds { has_names(result, role_names) }
  claim if succeeds { has_times(result, in_section(lines, :costumes), role_names) }
  claim if succeeds {
    has_repertory(result, in_section(lines, :dancers), role_names)
  }

  dressing_times = read_times(in_section(lines, :costumes), role_names)
  var roles = List<Role>()
  for role, line in in_section(lines, :casting) {
    name = role_names.spellings[role]
    dressing_time =
      dressing_times.get(role) else fail line.mistake("{name} has no time under [Costume changes]")

    roles.push(Role { name, dressing_time, known_by: [] })
  }

  teach_roles(edit roles, in_section(lines, :dancers), role_names)
  roles
}

fn read_times(lines: [Line], role_names: Names) -> Map<RoleId, Seconds> {
  claim if succeeds {
    every role: RoleId {
      every seconds: Seconds {
        (result.get(role) == seconds)
          == any line in lines { gives_time(line, role, seconds, role_names) }
      }
    }
  }

  var times = Map<RoleId, Seconds>()
  for line in lines {
    (seconds, dressed) = line.costume(role_names)
    spec before = times
    for done, role in dressed {
      invariant every other: RoleId {
        if dressed[..done].has(other) {
          times.get(other) == seconds and not before.has(other)
        } else {
          times.get(other) == before.get(other)
        }
      }

      if times.has(role) {
        fail line.mistake("{role_names.spellings[role]} already has a time")
      }

      times[role] = seconds
    }
  }

  times
}

fn teach_roles(edit roles: List<Role>, lines: [Line], role_names: Names) {
  proved require every role in roles { role.known_by.is_empty() }
  claim roles.size == old roles.size
  claim every at, role in roles {
    role.name == (old roles)[at].name and role.dressing_time == (old roles)[at].dressing_time
  }

  claim if succeeds { has_repertory(roles, lines, role_names) }

  for dancer, line in lines {
    known = line.known_roles(role_names)
    spec earlier = roles
    for done, role in known {
      invariant every at in 0..roles.size {
        every id: DancerId {
          roles[at].known_by.has(id)
            == (earlier[at].known_by.has(id) or (Int(id) == dancer and known[..done].has(at)))
        }
      }

      roles[role].known_by.push(DancerId(dancer))
    }
  }
}

spec fn has_partnered(pairs: Set<(RoleId, RoleId)>, lines: [Line], role_names: Names) -> Bool {
  every pair: (RoleId, RoleId) {
    pairs.has(pair)
      == any line in lines { role_names.find_pair(line) returns found and found == pair }
  }
}

fn read_partnered(lines: [Line], role_names: Names, scenes: [Scene]) -> Set<(RoleId, RoleId)> {
  claim if succeeds { has_partnered(result, lines, role_names) }

  var pairs = Set<(RoleId, RoleId)>()
  for line in lines {
    (a, b) = role_names.find_pair(line)
    if not scenes.any(scene => scene.roles.has(a) and scene.roles.has(b)) {
      fail line.mistake("these roles are never in the same scene")
    }

    pairs.add((a, b))
  }

  pairs
}

spec fn has_rehearsed(
  pairs: Set<(DancerId, DancerId)>,
  lines: [Line],
  dancer_names: Names,
) -> Bool {
  every pair: (DancerId, DancerId) {
    pairs.has(pair) == any line in lines {
      dancer_names.find_pair(line) returns (a, b) and a == Int(pair.0) and b == Int(pair.1)
    }
  }
}

fn read_rehearsed(lines: [Line], dancer_names: Names) -> Set<(DancerId, DancerId)> {
  claim if succeeds { has_rehearsed(result, lines, dancer_names) }

  var pairs = Set<(DancerId, DancerId)>()
  for line in lines {
    (a, b) = dancer_names.find_pair(line)
    pairs.add((DancerId(a), DancerId(b)))
  }

  pairs
}

spec fn has_billing(dancers: [DancerId?], casting: [Line], dancer_names: Names) -> Bool {
  dancers.size == casting.size and every role, line in casting {
    line.billed_dancer(dancer_names) returns billed and dancers[role] == billed
  }
}

fn read_casting(casting: [Line], dancer_names: Names, ballet: Frozen<Ballet>) -> Cast {
  require casting.size == ballet.roles.size

  // Nobody is dropped from the billing to make it keep the rules.
  claim if succeeds {
    identical(result.ballet, ballet) and has_billing(result.dancers, casting, dancer_names)
  }

  var billed = Cast.empty(ballet)
  for role, line in casting {
    invariant every later in role..casting.size { billed.dancers[later] is none }
    invariant every earlier in 0..role {
      casting[earlier].billed_dancer(dancer_names) returns holder
        and billed.dancers[earlier] == holder
    }

    dancer = line.billed_dancer(dancer_names) else continue
    (_, name) = line.name_and_rest()
    if not ballet.knows(dancer, role) {
      fail line.mistake("[Dancers] doesn't say that {name} knows {ballet.roles[role].name}")
    }

    for other in 0..role {
      invariant every earlier in 0..other { not billed.is_in_the_way(earlier, role, dancer) }

      why = billed.conflict(other, role, dancer) else continue
      reason = wording.conflict(billed, other, role, dancer, why)
      fail line.mistake("{name} can't dance {ballet.roles[role].name}: {reason}")
    }

    billed = billed.with_dancer(role, dancer)
  }

  billed
}
