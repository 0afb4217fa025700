// Matches the names in a line to the roles or dancers that the file lists. The claims here only
// keep positions in range, and which name is found is only tested.
part of ballet_file

// The roles or the dancers, in the order that their section lists them.
type Names { section: Section, spellings: List<Text> = [], positions: Map<Text, Size> = Map() }
  claim every _, position in @positions { position < @spellings.size }

// Names are the same if they differ only in case, in the kind or number of spaces between their
// words, or in zero-width spaces and soft hyphens.
fn name_key(name: Str) -> Text {
  var seen = ""
  for char in name.chars {
    if char is not '\u{200b}' | '\u{2060}' | '\u{feff}' | '\u{ad}' { seen.push_char(char) }
  }

  unicode.name_key(unicode.words(seen).join(" "))
}

fn is_nameless(text: Str) -> Bool { name_key(text).is_empty() }

fn Line.missing_name(self) -> Mistake { @mistake("a name is missing") }

fn Line.repeated_name(self, name: Str) -> Mistake { @mistake("{name} is listed twice") }

fn Names.declared(lines: [Line], section: Section) -> Names {
  claim if succeeds { result.spellings.size == in_section(lines, section).size }

  var names = Names { section }
  for line in in_section(lines, section) {
    (name, _) = line.name_and_rest()
    if is_nameless(name) { fail line.missing_name() }
    key = name_key(name)
    if names.positions.has(key) { fail line.repeated_name(name) }
    names.positions[key] = names.spellings.size
    names.spellings.push(name)
  }

  names
}

fn Names.find(self, line: Line, name: Str) -> Size {
  if is_nameless(name) { fail line.missing_name() }
  @positions.get(name_key(name))
    else fail line.mistake("{unicode.trim(name)} isn't listed under {@section.heading}")
}

fn Names.find_all(self, line: Line, listed: Str) -> List<Size> {
  claim if succeeds {
    every position in result { position < @spellings.size }
  }

  var found = List<Size>()
  if is_nameless(listed) { return found }
  for name in listed.split(',') {
    position = @find(line, name)
    if found.has(position) { fail line.repeated_name(@spellings[position]) }
    found.push(position)
  }

  found
}

fn Names.find_pair(self, line: Line) -> (Size, Size) {
  example = if @section is :casting { "Odette & Siegfried" } else { "Ada & Carl" }
  (left, right) = line.halves('&', example)
  (a, b) = (@find(line, left), @find(line, right))
  if a == b { fail line.repeated_name(left) }
  (a, b)
}

// Finds the first name that's a whole part of the text, with a cut or an end on each side. A name
// such as Lord and Lady has a cut of its own, so a part may run across one.
fn Names.find_part_of(self, text: Str) -> Size? {
  key = name_key(text)
  longest = try @positions.map((name, _) => name.size).max()
  edges = [(0, 0)] + cuts_in(key) + [(key.size, key.size)]
  for at, (_, start) in edges {
    for (end, _) in edges[at + 1..] {
      part = unicode.trim(key[start..end])
      if part.size > longest { break }
      if @positions.get(part) is some(position) { return position }
    }
  }

  none
}

// Returns where each comma, & and word "and" starts and ends, in a text that's in lower case.
fn cuts_in(text: Str) -> List<(Size, Size)> {
  var cuts = List<(Size, Size)>(), at: Size = 0
  while at < text.size {
    rest = text[at..]
    (word, _) =
      unicode.split_prefix_where(rest, char => unicode.is_letter(char) or unicode.is_digit(char))
    token = if word.is_empty() { rest.first_chars(1) } else { word }
    if token is "," | "&" | "and" { cuts.push((at, at + token.size)) }
    at += token.size
  }

  cuts
}

fn Line.billed_dancer(self, dancer_names: Names) -> DancerId? {
  (_, name) = @name_and_rest()
  if is_nameless(name) { none } else { DancerId(dancer_names.find(self, name)) }
}

fn Line.known_roles(self, role_names: Names) -> List<RoleId> {
  role_names.find_all(self, @name_and_rest().1)
}

fn Line.costume(self, role_names: Names) -> (Seconds, List<RoleId>) {
  (length, listed) = @halves(':', "5m: Odette, Odile")
  (@seconds(length), role_names.find_all(self, listed))
}
