import random
import ./model
import ./samples { swan_lake }
import ./scribe

// Returns what's wrong with the sample once `before` has been replaced by `after`.
fn mistake_with(before: Str, after: Str) -> Text {
  expect swan_lake.contains(before)
  _ = parse(swan_lake.replace(before, after)) catch e { return "{e.line_number}: {e.message}" }
  "accepted"
}

// Bills the roles one at a time, each with a dancer who keeps the rules or else with nobody.
fn random_billing(ballet: Ballet, edit rng: random.Rng) -> List<DancerId?> {
  var billed = Cast.empty(Frozen.of(ballet))
  for role, each in ballet.roles {
    billed = billed.with_dancer(role, rng.choice(each.known_by) else continue)
  }

  billed.dancers
}

// Scribe's comments repeat the line after them, and a test that looks for a line mustn't find
// those.
fn uncommented(file: Str) -> Text {
  file.lines().filter(line => not line.contains("# Was:")).join("\n")
}

fn without_section(file: Str, heading: Str) -> Text {
  var kept = List<Text>(), is_lost = false
  for line in file.lines() {
    content = unicode.trim(line)
    if content.starts_with("[") { is_lost = content.equals_no_case_ascii(heading) }
    if not is_lost { kept.push(line) }
  }

  kept.join("\n")
}

test "every section is read" {
  billed = parse(swan_lake)
  ballet = billed.ballet
  expect ballet.title == "Swan Lake"
  expect ballet.dancers == ["Ada", "Gia", "Dot", "Bea", "Carl", "Eve", "Finn"]
  expect billed.dancers.map(dancer => dancer.map(id => Int(id))) == [0, 4, 3, 6, 1]
  expect ballet.roles.map(role => role.dressing_time) == [300, 90, 90, 90, 300]
  expect ballet.roles[2]
    == Role { name: "Swan", dressing_time: 90, known_by: [DancerId(3), DancerId(5)] }

  expect ballet.scenes == [
    Scene { name: "Palace", length: 600, roles: [1, 3, 4] },
    Scene { name: "Scene change", length: 150, roles: [] },
    Scene { name: "Lakeside", length: 1200, roles: [0, 1, 2] },
  ]

  expect ballet.partnered.keys() == [(0, 1)]
  expect ballet.rehearsed.keys().map(((a, b)) => (Int(a), Int(b)))
    == [(0, 4), (3, 4), (4, 1), (2, 6)]
}

test "case, spacing, comments and Windows line ends make no difference" {
  untidy = swan_lake
    .replace("[Rehearsed]", "# As of Tuesday\n[REHEARSED]")
    .replace("Bea & Carl", "\tbea&CARL ")
    .replace("\n", "\r\n")
  expect parse("\u{feff}{untidy}").ballet.value == parse(swan_lake).ballet.value
}

test "a role can be left uncast, and a scene's name can have punctuation" {
  expect parse(swan_lake.replace("Swan: Bea", "Swan:")).empty_roles() == [2]
  renamed = swan_lake.replace("Lakeside", "Act II: Lakeside (night)")
  expect parse(renamed).ballet.scenes[2].name == "Act II: Lakeside (night)"
}

test "a casting that breaks a rule is refused" {
  expect mistake_with("Swan: Bea", "Swan: Dot") == "6: [Dancers] doesn't say that Dot knows Swan"
  expect mistake_with("Odette: Ada", "Odette: Bea")
    == "6: Bea can't dance Swan: Swan and Odette share the stage in Lakeside"
  expect mistake_with("Odette: Ada", "Odette: Dot")
    == "5: Carl can't dance Prince: Carl hasn't rehearsed with Dot"
  expect mistake_with("Odette: Ada", "Odette: Gia")
    == "8: Gia can't dance Queen: changing into Odette takes 5m, "
      + "and there's 2m30s between Palace and Lakeside"
}

test "a slip that could hide a clash is refused" {
  expect mistake_with("Swan, Jester", "Swan") == "7: Jester has no time under [Costume changes]"
  expect mistake_with("90s: Prince", "90s: Queen, Prince") == "30: Queen already has a time"
  expect mistake_with("Jester, Queen", "Jester") == "8: Queen isn't in any scene of [Running order]"
  expect mistake_with("Jester, Queen", "Jester, Jester") == "33: Jester is listed twice"
  expect mistake_with("Jester, Queen", "Jester, Quen") == "33: Quen isn't listed under [Casting]"
  expect mistake_with("Odette & Prince", "Odette & Jester")
    == "20: these roles are never in the same scene"
  expect mistake_with("Dot & Finn", "Dot & dot") == "26: Dot is listed twice"
  expect mistake_with("Dot & Finn", "Dot & Fin") == "26: Fin isn't listed under [Dancers]"
  expect mistake_with("Eve: Swan", "BEA: Swan") == "16: BEA is listed twice"
  expect mistake_with("Scene change", "Scene change: Swan").starts_with("34: expected a scene")
  expect mistake_with("[Partnered roles]", "[Partners]").starts_with("19: expected one of the")
}

// An editor may show what follows such a break as a line of its own.
test "a comment can't swallow the next line through an unusual line break" {
  line_break = each("\r", "\x0b", "\x0c", "\u{85}", "\u{2028}", "\u{2029}")
  expect mistake_with("Odette & Prince", "# Act II{line_break}Odette & Prince")
    == "20: there's a control character in this line"
  expect mistake_with("Odette & Prince", "# Act II{line_break}\nOdette & Prince") == "accepted"
}

test "a time has units, and is in whole seconds" {
  expect mistake_with("2m30s", each("19:30", "150", "1.5s", ""))
    == "34: expected a time in whole seconds, such as 20m, 45s or 4m30s"
  expect mistake_with("2m30s", "-1m") == "34: -1m is out of range"
  expect mistake_with("2m30s", "999y") == "34: 999y is out of range"
}

test "the case of a time doesn't matter" {
  file = swan_lake.replace("2m30s", each("2M30S", "2 Min 30 Sec", "PT150S", "pt150s"))
  expect parse(file).ballet.scenes[1].length == 150
}

test "a malformed line is refused" {
  expect parse("") fails Mistake { line_number: 1, .. }
  expect parse("Swan Lake") fails Mistake { line_number: 1, .. }
  expect mistake_with("Swan Lake", "") == "1: expected the ballet's title"
  expect mistake_with("[Casting]", "") == "4: expected a heading, such as [Casting]"
  expect mistake_with("Swan: Bea", "Swan") == "6: expected a line like Odette: Ada"
  expect mistake_with("Eve: Swan", "Eve: Swan,") == "16: a name is missing"
  expect mistake_with("Lakeside", "") == "35: a name is missing"
  expect mistake_with("Eve", "E\x1b[2Jve") == "16: there's a control character in this line"
  expect mistake_with("(20m):", "(20m)").starts_with("35: expected a scene")
}

test "a damaged file is read or refused, and never crashes" (at: u16, cut: u8, inserted: Text) {
  start = Int(at) % swan_lake.size
  end = min(start + cut % 16, swan_lake.size)
  _ = parse("{swan_lake[..start]}{inserted}{swan_lake[end..]}") catch _ { return }
}

// The notes are made of what a scene's line is made of, so they can be mistaken for its parts.
test "a note at the end of any line is refused, or changes nothing" {
  as_written = parse(swan_lake)
  pieces = ["", " #", " was", " (5m)", " ( 1h 5m )", " (big)", ":", ",", " Jester", " & Eve"]
  lines = swan_lake.lines()
  at = each(1..lines.size)
  for note in pieces.flat_map(first => pieces.map(second => " {second}{first}")) {
    file = "{lines[..=at].join("\n")} #{note}\n{lines[at + 1..].join("\n")}"
    billed = parse(file) catch _ { continue }
    expect billed.ballet.value == as_written.ballet.value and billed.dancers == as_written.dancers
  }
}

test "a ballet that's written down reads back with every scene, time, pair and dancer" (seed: u64) {
  var rng = random.new(seed)
  for chain in [model.small_chain(seed), model.crowded_chain(seed)] {
    ballet = scribe.embellished(chain.billed.ballet.value, edit rng)
    billing = random_billing(ballet, edit rng)
    billed = parse(scribe.file_for(ballet, billing, edit rng))
    expect billed.ballet.value == ballet and billed.dancers == billing
  }
}

test "a full casting is accepted just when it can be performed" {
  var accepted = 0, refused = 0
  for seed in 0..600 {
    var rng = random.new(u64(seed))
    ballet = scribe.embellished(model.small_chain(u64(seed)).billed.ballet.value, edit rng)
    dancers = ballet.roles.map(role => rng.choice(role.known_by) else DancerId(0))
    billing = dancers.map(dancer => some(dancer))
    file = scribe.file_for(ballet, billing, edit rng)
    if model.can_perform(ballet, [], dancers) {
      expect parse(file).dancers == billing
      accepted += 1
    } else {
      expect parse(file) fails Mistake { .. }
      refused += 1
    }
  }

  expect accepted >= 100 and refused >= 100
}

test "[Partnered roles] may be empty, or be left out along with the rehearsed pairs" {
  (first, next) = each(("Giselle & Albrecht", "[Rehearsed]"), ("[Partnered roles]", "# How long"))
  file = samples.giselle.utf8_lossy()
  edited = file.cut_text(first).0 + next + (file.cut_text(next).1 else panic("it has no {next}"))
  expect parse(edited).ballet.partnered.is_empty()
}

// Losing [Dancers] or [Rehearsed] can only allow fewer casts.
test "no section can be lost so that a rule goes with it" (seed: u64) {
  var rng = random.new(seed)
  var ballet = scribe.embellished(model.small_chain(seed).billed.ballet.value, edit rng)
  if each(false, true) { (ballet.partnered, ballet.rehearsed) = (Set(), Set()) }
  heading = each("[Casting]", "[Partnered roles]", "[Costume changes]", "[Running order]")
  whole = uncommented(scribe.file_for(ballet, random_billing(ballet, edit rng), edit rng))
  file = without_section(whole, heading)

  if heading != "[Partnered roles]" {
    expect parse(file) fails Mistake { .. }
  } else if ballet.rehearsed.is_empty() {
    expect parse(file).ballet.partnered.is_empty()
  } else {
    others = without_section(file, "[Rehearsed]")
    first_pair = file.lines().first_where(line => line.has('&') and not others.contains(line))
    expect parse(file) fails Mistake { line_number, .. }
      and file.lines()[line_number - 1] == first_pair
  }
}
