// Reads the file that describes a ballet and its casting. README.md gives the format.
//
// A slip in the file could hide a clash, so anything doubtful is refused and not guessed at.
import time
import unicode
import ./ballet { Ballet, DancerId, Role, RoleId, Scene, Seconds }
import ./cast { Cast }
import ./wording

const expected_scene = "expected a scene, such as Lakeside (4m30s): Odette, Siegfried"

pub data Mistake { line_number: Size, message: Text }

table Section   | heading: Str {
  casting       | "[Casting]"
  dancers       | "[Dancers]"
  partnered     | "[Partnered roles]"
  rehearsed     | "[Rehearsed]"
  costumes      | "[Costume changes]"
  running_order | "[Running order]"
}

type Line { number: Size, section: Section, text: Text }

// The roles or the dancers, in the order that their section lists them.
type Names { section: Section, spellings: List<Text> = [], positions: Map<Text, Size> = Map() }

// Returns the cast as it's billed, before anyone is out.
pub fn parse(text: Str) -> Cast {
  (title, lines) = split_lines(text)
  casting = in_section(lines, :casting)
  if casting.is_empty() {
    fail Mistake { line_number: 1, message: "no roles are under [Casting]" }
  }

  role_names = Names.declared(lines, :casting)
  dancer_names = Names.declared(lines, :dancers)
  scenes = read_scenes(lines, role_names)
  for role, line in casting {
    if not scenes.any(scene => scene.roles.has(role)) {
      fail line.mistake("{role_names.spellings[role]} isn't in any scene of [Running order]")
    }
  }

  ballet = Ballet {
    title,
    dancers: dancer_names.spellings,
    roles: read_roles(lines, role_names),
    scenes,
    partnered: read_partnered(lines, role_names, scenes),
    rehearsed: read_rehearsed(lines, dancer_names),
  }

  read_casting(casting, dancer_names, Frozen.of(ballet))
}

// Returns the title, and the lines that are under a heading, without blank lines and comments.
fn split_lines(text: Str) -> (Text, List<Line>) {
  var title: Text? = none, current: Section? = none, lines = List<Line>()
  for index, raw in text.trim_prefix("\u{feff}").lines() {
    line_number = index + 1
    spaced = raw.replace("\t", " ")
    content = unicode.trim(spaced)
    if content.is_empty() or is_comment(content) { continue }
    if content.char_list().any(char => char.is_unsafe_to_print()) {
      fail Mistake { line_number, message: "there's a control character in this line" }
    }

    if content.starts_with("[") {
      current = find_section(content, line_number)
    } else if current is some(section) {
      lines.push(Line { number: line_number, section, text: content })
    } else if title is none {
      title = content
    } else {
      fail Mistake { line_number, message: "expected a heading, such as [Casting]" }
    }
  }

  found = title else fail Mistake { line_number: 1, message: "expected the ballet's title" }
  (found, lines)
}

// A line with a break in it isn't one, since an editor may show the rest as a line of its own.
fn is_comment(line: Str) -> Bool {
  line.starts_with("#")
    and not line.char_list().any(char => char.is_space() and char.is_unsafe_to_print())
}

fn find_section(heading: Str, line_number: Size) -> Section {
  Section.all.first_where(section => section.heading.equals_no_case_ascii(heading)) else {
    headings = Section.all.map(section => section.heading).join(", ")
    fail Mistake { line_number, message: "expected one of the headings {headings}" }
  }
}

fn in_section(lines: [Line], section: Section) -> List<Line> {
  lines.filter(line => line.section == section)
}

fn read_scenes(lines: [Line], role_names: Names) -> List<Scene> {
  var scenes = List<Scene>()
  for line in in_section(lines, :running_order) {
    // An interval needs no colon. But a line with one before its time may have its roles in the
    // wrong place, and mustn't pass for an interval.
    is_interval = line.text.ends_with(")") and not line.text.cut_last('(').0.has(':')
    text = if is_interval { "{line.text}:" } else { line.text }
    (head, some(listed)) = text.cut_text("):") else fail line.mistake(expected_scene)
    (name, some(length)) = head.cut_last('(') else fail line.mistake(expected_scene)
    if name.is_blank() { fail line.mistake("a name is missing") }
    scenes.push(Scene {
      name: unicode.trim(name),
      length: line.seconds(length),
      roles: role_names.find_all(line, listed),
    })
  }

  scenes
}

fn read_roles(lines: [Line], role_names: Names) -> List<Role> {
  var dressing_times = Map<RoleId, Seconds>()
  for line in in_section(lines, :costumes) {
    (length, listed) = line.halves(':', "5m: Odette, Odile")
    seconds = line.seconds(length)
    for role in role_names.find_all(line, listed) {
      if dressing_times.has(role) {
        fail line.mistake("{role_names.spellings[role]} already has a time")
      }

      dressing_times[role] = seconds
    }
  }

  var roles = List<Role>()
  for role, line in in_section(lines, :casting) {
    name = role_names.spellings[role]
    dressing_time =
      dressing_times.get(role) else fail line.mistake("{name} has no time under [Costume changes]")

    roles.push(Role { name, dressing_time, known_by: [] })
  }

  for dancer, line in in_section(lines, :dancers) {
    (_, listed) = line.name_and_rest()
    for role in role_names.find_all(line, listed) { roles[role].known_by.push(DancerId(dancer)) }
  }

  roles
}

fn read_partnered(lines: [Line], role_names: Names, scenes: [Scene]) -> Set<(RoleId, RoleId)> {
  var pairs = Set<(RoleId, RoleId)>()
  for line in in_section(lines, :partnered) {
    (a, b) = role_names.find_pair(line)
    if not scenes.any(scene => scene.roles.has(a) and scene.roles.has(b)) {
      fail line.mistake("these roles are never in the same scene")
    }

    pairs.add((a, b))
  }

  pairs
}

fn read_rehearsed(lines: [Line], dancer_names: Names) -> Set<(DancerId, DancerId)> {
  var pairs = Set<(DancerId, DancerId)>()
  for line in in_section(lines, :rehearsed) {
    (a, b) = dancer_names.find_pair(line)
    pairs.add((DancerId(a), DancerId(b)))
  }

  pairs
}

fn read_casting(casting: [Line], dancer_names: Names, ballet: Frozen<Ballet>) -> Cast {
  var billed = Cast.empty(ballet)
  for role, line in casting {
    (_, name) = line.name_and_rest()
    if name.is_empty() { continue }
    dancer = DancerId(dancer_names.find(line, name))
    if not ballet.knows(dancer, role) {
      fail line.mistake("[Dancers] doesn't say that {name} knows {ballet.roles[role].name}")
    }

    for other in 0..role {
      why = billed.conflict(other, role, dancer) else continue
      reason = wording.conflict(billed, other, role, dancer, why)
      fail line.mistake("{name} can't dance {ballet.roles[role].name}: {reason}")
    }

    billed = billed.with_dancer(role, dancer)
  }

  billed
}

fn Line.mistake(self, message: Str) -> Mistake { Mistake { line_number: @number, message } }

fn Line.halves(self, separator: u8, example: Str) -> (Text, Text) {
  require separator < 128

  (left, some(right)) = @text.cut(separator) else fail @mistake("expected a line like {example}")
  (unicode.trim(left), unicode.trim(right))
}

fn Line.name_and_rest(self) -> (Text, Text) {
  @halves(':', if @section is :casting { "Odette: Ada" } else { "Ada: Odette, Odile" })
}

fn Line.seconds(self, text: Str) -> Seconds {
  if time.parse_duration(unicode.trim(text)) is some(length) and length.micros() % 1_000_000 == 0 {
    return Seconds.of(length.seconds()) else fail @mistake("{text} is out of range")
  }

  fail @mistake("expected a time in whole seconds, such as 20m, 45s or 4m30s")
}

fn Names.declared(lines: [Line], section: Section) -> Names {
  var names = Names { section }
  for line in in_section(lines, section) {
    (name, _) = line.name_and_rest()
    if name.is_empty() { fail line.mistake("a name is missing") }
    key = unicode.name_key(name)
    if names.positions.has(key) { fail line.mistake("{name} is listed twice") }
    names.positions[key] = names.spellings.size
    names.spellings.push(name)
  }

  names
}

fn Names.find(self, line: Line, name: Str) -> Size {
  if name.is_blank() { fail line.mistake("a name is missing") }
  @positions.get(unicode.name_key(name))
    else fail line.mistake("{unicode.trim(name)} isn't listed under {@section.heading}")
}

fn Names.find_all(self, line: Line, listed: Str) -> List<Size> {
  var found = List<Size>()
  if listed.is_blank() { return found }
  for name in listed.split(',') {
    position = @find(line, name)
    if found.has(position) { fail line.mistake("{@spellings[position]} is listed twice") }
    found.push(position)
  }

  found
}

fn Names.find_pair(self, line: Line) -> (Size, Size) {
  example = if @section is :casting { "Odette & Siegfried" } else { "Ada & Carl" }
  (left, right) = line.halves('&', example)
  (a, b) = (@find(line, left), @find(line, right))
  if a == b { fail line.mistake("{left} is listed twice") }
  (a, b)
}
