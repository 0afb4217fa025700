// Reads one line of the running order, and has every refusal that's particular to such a line. This
// is only tested.
part of ballet_file

// A line such as `Lakeside (25m): Odette, Swan`, cut at the colon before its roles. `head` is the
// name and the time, up to the closing bracket. If no colon follows a bracket, there's no head, and
// `listed` is whatever follows the last colon.
data SceneParts { head: Str?, listed: Str }

fn SceneParts.of(text: Str) -> SceneParts {
  if text.cut_text("):") is (head, some(listed)) { return SceneParts { head, listed } }
  SceneParts { head: none, listed: text.cut_last(':').1 else "" }
}

// Scores often number their scenes as #3. Such a line looks like a comment, so this check is made
// before the comments are dropped, and the others afterwards.
fn refuse_score_number(text: Str, line_number: Size) {
  if text.char_list() is ['#', next, ..] and unicode.is_digit(next) {
    advice = "Number a scene as No. 3, or put a space after the # of a comment"
    fail Mistake { line_number, message: "this could be a scene or a comment. {advice}" }
  }
}

fn Line.scene(self, role_names: Names) -> Scene {
  if is_act_heading(@text, role_names) {
    advice = "Write a heading as a comment, as in # Act II"
    fail @mistake("this line begins with Act, and lists no roles after a time. {advice}")
  }

  text = if is_bare_interval(@text) { "{@text}:" } else { @text }
  parts = SceneParts.of(text)
  some((name, some(length))) = parts.head?.cut_last('(')
    else fail @mistake("expected a scene, such as Lakeside (4m30s): Odette, Siegfried")
  if name.is_blank() { fail @missing_name() }
  if has_length(name) { fail @mistake("this scene has two times") }
  scene = Scene {
    name: unicode.trim(name),
    length: @seconds(length),
    roles: role_names.find_all(self, parts.listed),
  }

  if scene.roles.is_empty() and role_names.find_part_of(name) is some(position) {
    role = role_names.spellings[position]
    advice = "Put a scene's roles after its time, as in Lakeside (25m): {role}"
    fail @mistake("{role} is a role, but this line lists no roles. {advice}")
  }

  scene
}

// As an interval, a heading would count the act's time twice. It's judged on the line's key, as a
// name is, to ignore case and spacing.
fn is_act_heading(text: Str, role_names: Names) -> Bool {
  key = name_key(text)
  rest = key.strip_prefix("act") else return false
  if rest.char_list().first() is some(next) and unicode.is_letter(next) { return false }

  // A line that lists roles is a scene, even if it has lost its time.
  parts = SceneParts.of(rest)
  if parts.head is none {
    role_names.find_part_of(parts.listed) is none
  } else {
    parts.listed.is_empty()
  }
}

// An interval needs no colon. But a line with one before its time may have its roles in the wrong
// place, and mustn't pass for an interval.
fn is_bare_interval(text: Str) -> Bool { text.ends_with(")") and not text.cut_last('(').0.has(':') }

// Whether some brackets hold what could be a scene's length. In a score, 13d is just a number.
fn has_length(name: Str) -> Bool {
  name.split('(').list()[1..].any(rest => read_time(rest.cut(')').0) is some(span) and span < 24h)
}
