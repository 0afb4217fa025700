// Writes a ballet down in README.md's format, as untidily as that allows. It calls none of the
// reader's code.
import random
import unicode
import ./ballet { Ballet, DancerId, RoleId }

// Each has a number added. Between them, they have all the punctuation that a name may have.
const role_names = ["Swan", "Swan (big)", "Fée", "Pas de deux #", "白鳥", "[x]"]
const dancer_names = ["Ada", "Zoë O'Neil", "Reyes, Tomas", "Ann (guest)", "Майя", "Li\u{a0} Na"]

const scene_names = [
  "Lakeside",
  "Act II: Dawn",
  "Waltz (reprise)",
  "Cygnets (13d)",
  "Hunt, feast & dance",
]

// Returns the ballet with awkward names, and times of up to two hours. A pair of partnered roles
// that never meet is dropped, and no interval begins with Act, since a file can't have those.
pub fn embellished(take plain: Ballet, edit rng: random.Rng) -> Ballet {
  var ballet = plain
  for at, edit name in ballet.dancers { name = "{at} {dancer_names[rng.below(dancer_names.size)]}" }
  for at, edit role in ballet.roles {
    role.name = "{at} {role_names[rng.below(role_names.size)]}"
    role.dressing_time = u32(rng.below(2) * rng.below(7200))
  }

  for edit scene in ballet.scenes {
    scene.name = scene_names[rng.below(scene_names.size)]
    if scene.roles.is_empty() { scene.name = scene.name.replace("Act", "Before Act") }
    scene.length = u32(rng.below(7200))
  }

  scenes = copy ballet.scenes
  ballet.partnered.retain(
    ((a, b)) => scenes.any(scene => scene.roles.has(a) and scene.roles.has(b))
  )
  ballet
}

pub fn file_for(ballet: Ballet, billing: [DancerId?], edit rng: random.Rng) -> Text {
  roles = ballet.roles.map(role => copy role.name)
  var casting = List<Text>(), dancers = List<Text>(), scenes = List<Text>()
  for role, holder in billing {
    dancer = if holder is some(id) { mention(ballet.dancers[id], edit rng) } else { "" }
    casting.push("{roles[role]}{gap(edit rng)}:{dancer}")
  }

  for dancer, name in ballet.dancers {
    var known = List<RoleId>()
    for role in 0..roles.size {
      if ballet.roles[role].known_by.has(DancerId(dancer)) { known.push(role) }
    }

    rng.shuffle(edit known)
    dancers.push("{name}:{mentions(roles, known, edit rng)}")
  }

  for scene in ballet.scenes {
    head = "{scene.name}{gap(edit rng)}({duration(scene.length, edit rng)})"
    is_bare = scene.roles.is_empty() and not scene.name.has(':') and rng.below(2) == 0
    scenes.push(if is_bare { head } else { "{head}:{mentions(roles, scene.roles, edit rng)}" })
  }

  var costumes = List<Text>()
  for seconds in Set.of(ballet.roles.map(role => role.dressing_time)) {
    alike = List
      .filled_by(roles.size, role => RoleId(role))
      .filter(role => ballet.roles[role].dressing_time == seconds)
    costumes.push("{duration(seconds, edit rng)}:{mentions(roles, alike, edit rng)}")
  }

  partnered = ballet.partnered.map(((a, b)) => pair(roles[a], roles[b], edit rng))
  rehearsed = ballet.rehearsed.map(((a, b)) => pair(ballet.dancers[a], ballet.dancers[b], edit rng))
  sections: List<(Text, List<Text>)> = [
    ("[Casting]", casting),
    ("[Dancers]", dancers),
    ("[Partnered roles]", partnered),
    ("[Rehearsed]", rehearsed),
    ("[Costume changes]", costumes),
    ("[Running order]", scenes),
  ]

  shuffled_together(ballet.title, sections, edit rng)
}

// The sections come in any order, and one may be left off and taken up again later.
fn shuffled_together(
  title: Str,
  take sections: List<(Text, List<Text>)>,
  edit rng: random.Rng,
) -> Text {
  var lines: List<Text> = [title]
  while not sections.is_empty() {
    (heading, unwritten) = sections.remove(rng.below(sections.size))
    count = if rng.below(3) == 0 { rng.below(unwritten.size + 1) } else { unwritten.size }
    lines.push(in_any_case(heading, edit rng))
    lines.extend(unwritten[..count])
    if count < unwritten.size { sections.push((heading, copy unwritten[count..])) }
  }

  var file = ""
  for line in lines {
    line_end = if rng.below(4) == 0 { "\r\n" } else { "\n" }
    if rng.below(8) == 0 { file.add("{gap(edit rng)}# Was: {line}{line_end}") }
    if rng.below(8) == 0 { file.add("{gap(edit rng)}{line_end}") }
    file.add("{gap(edit rng)}{line}{gap(edit rng)}{line_end}")
  }

  if rng.below(2) == 0 { file.trim_end() } else { file }
}

fn gap(edit rng: random.Rng) -> Text { ["", "", " ", "  ", "\t", "\u{a0}"][rng.below(6)] }

// Spells a name in any case, with any spaces where it has some, and invisible marks anywhere.
pub fn mention(name: Str, edit rng: random.Rng) -> Text {
  spaces = [" ", " ", "  ", "\t", "\u{a0}", "\u{2009}", "\u{202f} ", "\u{3000}", " \u{200b} "]
  marks = ["\u{200b}", "\u{2060}", "\u{feff}", "\u{ad}"]
  var spelling = ""
  for char in name.chars {
    if rng.below(12) == 0 { spelling.add(marks[rng.below(marks.size)]) }
    if char.is_space() {
      spelling.add(spaces[rng.below(spaces.size)])
    } else {
      spelling.push_char(char)
    }
  }

  if rng.below(12) == 0 { spelling.add(" {marks[rng.below(marks.size)]}") }
  in_any_case(spelling, edit rng)
}

fn in_any_case(name: Str, edit rng: random.Rng) -> Text {
  spelling = match rng.below(3) {
    0 => unicode.upper(name)
    1 => unicode.lower(name)
    else => copy name
  }

  "{gap(edit rng)}{spelling}{gap(edit rng)}"
}

fn mentions(names: [Text], positions: [Size], edit rng: random.Rng) -> Text {
  positions.map(at => mention(names[at], edit rng)).join(",")
}

fn pair(first: Str, second: Str, edit rng: random.Rng) -> Text {
  "{mention(first, edit rng)}&{mention(second, edit rng)}"
}

fn duration(seconds: Int, edit rng: random.Rng) -> Text {
  spelling = match rng.below(3) {
    0 => "{seconds}s"
    1 => "{seconds / 60}m{seconds % 60}s"
    else => "{seconds / 3600}h {seconds / 60 % 60}m {seconds % 60}s"
  }

  in_any_case(spelling, edit rng)
}
