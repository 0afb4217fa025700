// Cuts the file's text into lines under their headings, and a line into halves and times. This is
// only tested.
part of ballet_file

table Section   | heading: Str {
  casting       | "[Casting]"
  dancers       | "[Dancers]"
  partnered     | "[Partnered roles]"
  rehearsed     | "[Rehearsed]"
  costumes      | "[Costume changes]"
  running_order | "[Running order]"
}

type Line { number: Size, section: Section, text: Text }

// Returns the title, the headings and the lines under them, without blank lines and comments.
fn split_lines(text: Str) -> (Text, List<Section>, List<Line>) {
  var title: Text? = none, headings = List<Section>(), lines = List<Line>()
  for index, raw in text.trim_prefix("\u{feff}").lines() {
    line_number = index + 1
    spaced = raw.replace("\t", " ")
    content = unicode.trim(spaced)
    if headings.last() is some(:running_order) { refuse_score_number(content, line_number) }
    if content.is_empty() or is_comment(content) { continue }
    if content.char_list().any(char => char.is_unsafe_to_print()) {
      fail Mistake { line_number, message: "there's a control character in this line" }
    }

    if content.starts_with("[") {
      headings.push(find_section(content, line_number))
    } else if headings.last() is some(section) {
      lines.push(Line { number: line_number, section, text: content })
    } else if title is none {
      title = content
    } else {
      fail Mistake { line_number, message: "expected a heading, such as [Casting]" }
    }
  }

  found = title else fail Mistake { line_number: 1, message: "expected the ballet's title" }
  (found, headings, lines)
}

// A line with a break in it isn't one, since an editor may show the rest as a line of its own.
fn is_comment(line: Str) -> Bool {
  line.starts_with("#")
    and not line.char_list().any(char => char.is_space() and char.is_unsafe_to_print())
}

fn find_section(heading: Str, line_number: Size) -> Section {
  Section.all.first_where(section => section.heading.equals_no_case_ascii(heading)) else {
    headings = Section.all.map(section => section.heading).join(", ")
    fail Mistake { line_number, message: "expected one of the headings {headings}" }
  }
}

fn in_section(lines: [Line], section: Section) -> List<Line> {
  lines.filter(line => line.section == section)
}

fn Line.mistake(self, message: Str) -> Mistake { Mistake { line_number: @number, message } }

fn Line.halves(self, separator: u8, example: Str) -> (Text, Text) {
  require separator < 128

  (left, some(right)) = @text.cut(separator) else fail @mistake("expected a line like {example}")
  (unicode.trim(left), unicode.trim(right))
}

fn Line.name_and_rest(self) -> (Text, Text) {
  @halves(':', if @section is :casting { "Odette: Ada" } else { "Ada: Odette, Odile" })
}

fn Line.seconds(self, text: Str) -> Seconds {
  if read_time(text) is some(length) and length.micros() % 1_000_000 == 0 {
    return Seconds.of(length.seconds()) else fail @mistake("{text} is out of range")
  }

  fail @mistake("expected a time in whole seconds, such as 20m, 45s or 4m30s")
}

// The library wants 5m in lower case, and PT5M in capitals.
fn read_time(text: Str) -> Duration? {
  trimmed = unicode.trim(text)
  time.parse_duration(trimmed.lower_ascii()) else time.parse_duration(trimmed.upper_ascii())
}
