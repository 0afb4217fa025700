import random
import ./model
import ./samples { swan_lake }
import ./scribe
import ./view/driver { Running }

// Returns what's wrong with the sample once `before` has been replaced by `after`.
fn mistake_with(before: Str, after: Str) -> Text {
  expect swan_lake.contains(before)
  _ = parse(swan_lake.replace(before, after)) catch e { return "{e.line_number}: {e.message}" }
  "accepted"
}

test "every section is read" {
  billed = parse(swan_lake)
  ballet = billed.ballet
  expect ballet.title == "Swan Lake"
  expect ballet.dancers == ["Ada", "Gia", "Dot", "Bea", "Carl", "Eve", "Finn"]
  expect billed.dancers.map(dancer => dancer.map(id => Int(id))) == [0, 4, 3, 6, 1]
  expect ballet.roles.map(role => role.dressing_time) == [300, 90, 90, 90, 300]
  expect ballet.roles[2]
    == Role { name: "Swan", dressing_time: 90, known_by: [DancerId(3), DancerId(5)] }

  expect ballet.scenes == [
    Scene { name: "Palace", length: 600, roles: [1, 3, 4] },
    Scene { name: "Scene change", length: 150, roles: [] },
    Scene { name: "Lakeside", length: 1200, roles: [0, 1, 2] },
  ]

  expect ballet.partnered.keys() == [(0, 1)]
  expect ballet.rehearsed.keys().map(((a, b)) => (Int(a), Int(b)))
    == [(0, 4), (3, 4), (4, 1), (2, 6)]
}

test "case, spacing, comments and Windows line ends make no difference" {
  untidy = swan_lake
    .replace("[Rehearsed]", "# As of Tuesday\n[REHEARSED]")
    .replace("Bea & Carl", "\tbea&CARL ")
    .replace("\n", "\r\n")
  expect parse("\u{feff}{untidy}").ballet.value == parse(swan_lake).ballet.value
}

test "a role can be left uncast, and a scene's name can have punctuation" {
  expect parse(swan_lake.replace("Swan: Bea", "Swan:")).empty_roles() == [2]
  renamed = swan_lake.replace("Lakeside", "Act II: Lakeside (night)")
  expect parse(renamed).ballet.scenes[2].name == "Act II: Lakeside (night)"
}

test "a casting that breaks a rule is refused" {
  expect mistake_with("Swan: Bea", "Swan: Dot") == "6: [Dancers] doesn't say that Dot knows Swan"
  expect mistake_with("Odette: Ada", "Odette: Bea")
    == "6: Bea can't dance Swan: Swan and Odette share the stage in Lakeside"
  expect mistake_with("Odette: Ada", "Odette: Dot")
    == "5: Carl can't dance Prince: Carl hasn't rehearsed with Dot"
  expect mistake_with("Odette: Ada", "Odette: Gia")
    == "8: Gia can't dance Queen: changing into Odette takes 5m, "
      + "and there's 2m30s between Palace and Lakeside"
}

test "a slip that could hide a clash is refused" {
  expect mistake_with("Swan, Jester", "Swan") == "7: Jester has no time under [Costume changes]"
  expect mistake_with("90s: Prince", "90s: Queen, Prince") == "30: Queen already has a time"
  expect mistake_with("Jester, Queen", "Jester") == "8: Queen isn't in any scene of [Running order]"
  expect mistake_with("Jester, Queen", "Jester, Jester") == "33: Jester is listed twice"
  expect mistake_with("Jester, Queen", "Jester, Quen") == "33: Quen isn't listed under [Casting]"
  expect mistake_with("Odette & Prince", "Odette & Jester")
    == "20: these roles are never in the same scene"
  expect mistake_with("Dot & Finn", "Dot & dot") == "26: Dot is listed twice"
  expect mistake_with("Dot & Finn", "Dot & Fin") == "26: Fin isn't listed under [Dancers]"
  expect mistake_with("Eve: Swan", "BEA: Swan") == "16: BEA is listed twice"
  expect mistake_with("Scene change", "Scene change: Swan").starts_with("34: expected a scene")
  expect mistake_with("[Partnered roles]", "[Partners]").starts_with("19: expected one of the")
}

// An editor may show what follows such a break as a line of its own.
test "a comment can't swallow the next line through an unusual line break" {
  line_break = each("\r", "\x0b", "\x0c", "\u{85}", "\u{2028}", "\u{2029}")
  expect mistake_with("Odette & Prince", "# Act II{line_break}Odette & Prince")
    == "20: there's a control character in this line"
  expect mistake_with("Odette & Prince", "# Act II{line_break}\nOdette & Prince") == "accepted"
}

test "a time has units, and is in whole seconds" {
  expect mistake_with("2m30s", each("19:30", "150", "1.5s", ""))
    == "34: expected a time in whole seconds, such as 20m, 45s or 4m30s"
  expect mistake_with("2m30s", "-1m") == "34: -1m is out of range"
  expect mistake_with("2m30s", "999y") == "34: 999y is out of range"
}

test "the case of a time doesn't matter" {
  file = swan_lake.replace("2m30s", each("2M30S", "2 Min 30 Sec", "PT150S", "pt150s"))
  expect parse(file).ballet.scenes[1].length == 150
}

// Gia would have time to change into Odette in 5m, but not in 2m30s.
test "a scene with two times is refused" {
  file = swan_lake.replace("(2m30s)", "(2m30s) # was (5m)").replace("Odette: Ada", "Odette: Gia")
  expect parse(file) fails Mistake { line_number: 34, .. }
}

test "a malformed line is refused" {
  expect parse("") fails Mistake { line_number: 1, .. }
  expect parse("Swan Lake") fails Mistake { line_number: 1, .. }
  expect mistake_with("Swan Lake", "") == "1: expected the ballet's title"
  expect mistake_with("[Casting]", "") == "4: expected a heading, such as [Casting]"
  expect mistake_with("Swan: Bea", "Swan") == "6: expected a line like Odette: Ada"
  expect mistake_with("Eve: Swan", "Eve: Swan,") == "16: a name is missing"
  expect mistake_with("Lakeside", "") == "35: a name is missing"
  expect mistake_with("Eve", "E\x1b[2Jve") == "16: there's a control character in this line"
  expect mistake_with("(20m):", "(20m)").starts_with("35: expected a scene")
}

test "a damaged file is read or refused, and never crashes" (at: u16, cut: u8, inserted: Text) {
  start = Int(at) % swan_lake.size
  end = min(start + cut % 16, swan_lake.size)
  _ = parse("{swan_lake[..start]}{inserted}{swan_lake[end..]}") catch _ { return }
}

// The notes are made of what a scene's line is made of, so they can be mistaken for its parts.
test "a note at the end of any line is refused, or changes nothing" {
  as_written = parse(swan_lake)
  pieces = ["", " #", " was", " (5m)", " ( 1h 5m )", " (big)", ":", ",", " Jester", " & Eve"]
  lines = swan_lake.lines()
  at = each(1..lines.size)
  for note in pieces.flat_map(first => pieces.map(second => " {second}{first}")) {
    file = "{lines[..=at].join("\n")} #{note}\n{lines[at + 1..].join("\n")}"
    billed = parse(file) catch _ { continue }
    expect billed.ballet.value == as_written.ballet.value and billed.dancers == as_written.dancers
  }
}

// Bills the roles one at a time, each with a dancer who keeps the rules or else with nobody.
fn random_billing(ballet: Ballet, edit rng: random.Rng) -> List<DancerId?> {
  var billed = Cast.empty(Frozen.of(ballet))
  for role, each in ballet.roles {
    billed = billed.with_dancer(role, rng.choice(each.known_by) else continue)
  }

  billed.dancers
}

test "a ballet that's written down reads back with every scene, time, pair and dancer" (seed: u64) {
  var rng = random.new(seed)
  for chain in [model.random_chain(seed), model.crowded_chain(seed)] {
    ballet = scribe.embellished(chain.billed.ballet.value, edit rng)
    billing = random_billing(ballet, edit rng)
    billed = parse(scribe.file_for(ballet, billing, edit rng))
    expect billed.ballet.value == ballet and billed.dancers == billing
  }
}

test "a full casting is accepted just when it can be performed" {
  var accepted = 0, refused = 0
  for seed in 0..600 {
    var rng = random.new(u64(seed))
    ballet = scribe.embellished(model.random_chain(u64(seed)).billed.ballet.value, edit rng)
    dancers = ballet.roles.map(role => rng.choice(role.known_by) else DancerId(0))
    billing = dancers.map(dancer => some(dancer))
    file = scribe.file_for(ballet, billing, edit rng)
    if model.can_perform(ballet, [], dancers) {
      expect parse(file).dancers == billing
      accepted += 1
    } else {
      expect parse(file) fails Mistake { .. }
      refused += 1
    }
  }

  expect accepted >= 100 and refused >= 100
}

fn line_with(file: Str, text: Str) -> Size {
  (file.lines().find_where(line => line.contains(text)) else panic("no line has {text}")) + 1
}

// Scribe's comments repeat the line after them, and `line_with` mustn't find those.
fn uncommented(file: Str) -> Text {
  file.lines().filter(line => not line.contains("# Was:")).join("\n")
}

test "however a scene is numbered, it's read, or else refused at its line" (seed: u64) {
  var rng = random.new(seed)
  var ballet = scribe.embellished(model.crowded_chain(seed).billed.ballet.value, edit rng)
  billing = random_billing(ballet, edit rng)
  sign = each("#", "", "No. ", "№", "Act II #")
  digits = each("{rng.below(10)}", "{rng.below(1000)}", "３")
  number = "{sign}{digits}{["", " ", ". ", "a ", " - "][rng.below(5)]}"
  at = rng.below(ballet.scenes.size)
  ballet.scenes[at].name = "{number}Coda"

  file = uncommented(scribe.file_for(ballet, billing, edit rng))
  if sign == "#" or (sign == "Act II #" and ballet.scenes[at].roles.is_empty()) {
    expect parse(file) fails Mistake { line_number, .. } and line_number == line_with(file, "Coda")
  } else {
    expect parse(file).ballet.value == ballet
  }
}

test "a comment changes nothing, unless it's in the running order and begins with a number" {
  lines = swan_lake.lines()
  at = each(0..=lines.size)
  comment = each("#", "# 3", "#\t3", "#\u{a0}3", "##3", "#No. 3", "#Coda (5m): Swan", "#3", " #0 x")
  file = (lines[..at] + [comment] + lines[at..]).join("\n")
  if comment is "#3" | " #0 x" and lines[..at].has("[Running order]") {
    expect parse(file) fails Mistake { line_number, .. } and line_number == at + 1
  } else {
    expect parse(file).ballet.value == parse(swan_lake).ballet.value
  }
}

// Returns a ballet with one scene of these roles, and then `line`, which is line 7.
fn ending_with(line: Str, roles: [Str]) -> Text {
  listed = roles.join(", ")
  casting = roles.map(role => "{role}:").join("\n")
  "Gala\n[Costume changes]\n1m: {listed}\n\n[Running order]\nAll (5m): {listed}\n{line}\n"
    + "[Casting]\n{casting}"
}

test "a role's name may have a cut in it, or be one" {
  (name, role) = each(
    ("Lord and Lady, hunters", "Lord and Lady"),
    ("hunters & Punch & Judy", "Punch & Judy"),
    ("Swan and/or hunters", "Swan"),
    ("and", "And"),
  )
  expect parse(ending_with("{name} (5m)", [role])) fails Mistake { line_number: 7, message }
    and message.starts_with("{role} is a role")
}

test "a line with no roles is refused just when a whole part of its name is a role" (seed: u64) {
  roles = ["Swan", "Swan (big)", "Fée", "白鳥", "Sandman", "Lord and Lady", "Punch & Judy"]
  others = ["hunters", "Swans", "Swan's solo", "big Swan", "Fee", "Lady", "Swan andante", "Swanand"]
  cuts = [",", ", ", "&", " & ", " and ", " AND ", "\u{a0}And\t", ", and "]
  var rng = random.new(seed)
  for _ in 0..20 {
    parts = List.filled_by(1 + rng.below(4), _ => {
      if rng.below(4) == 0 { roles[rng.below(roles.size)] } else { others[rng.below(others.size)] }
    })

    var name = ""
    for at, part in parts {
      if at > 0 { name.add(cuts[rng.below(cuts.size)]) }
      name.add(
        scribe.mention(if rng.below(2) == 0 { unicode.nfd(part) } else { copy part }, edit rng)
      )
    }

    file = ending_with("{name}(25m){["", ":", ": "][rng.below(3)]}", roles)
    if parts.first_where(part => roles.has(part)) is some(role) {
      expect parse(file) fails Mistake { line_number: 7, message }
        and message.starts_with("{role} is a role")
    } else {
      expect parse(file).ballet.scenes[1].roles == []
    }

    expect parse(ending_with("{name}(25m): Swan", roles)).ballet.scenes[1].roles == [0]
  }
}

test "a scene that's written as its roles and its time never passes for an interval" (seed: u64) {
  var rng = random.new(seed)
  var ballet = scribe.embellished(model.crowded_chain(seed).billed.ballet.value, edit rng)
  billing = random_billing(ballet, edit rng)
  at = rng.below(ballet.scenes.size)
  if ballet.scenes[at].roles.is_empty() { return }
  names = ballet.scenes[at].roles.map(role => scribe.mention(ballet.roles[role].name, edit rng))
  ballet.scenes[at].name = (names + ["the rest"]).join(each(",", "&", " and "))
  ballet.scenes[at].roles.clear()

  file = uncommented(scribe.file_for(ballet, billing, edit rng))
  expect parse(file) fails Mistake { line_number, .. }
    and line_number == line_with(file, "the rest")
}

test "however an act is headed, it's refused, and no other line is taken for one" {
  (start, is_act) = each(
    ("Act", true),
    ("act II", true),
    ("ACT2", true),
    ("Act\u{a0}One", true),
    ("\tAcT-3", true),
    ("Act.", true),
    ("Act, the second", true),
    ("Action", false),
    ("Acte II", false),
    ("Actéon", false),
    ("Entr'act", false),
    ("End of Act I", false),
  )
  name = start + each("", " - The lake", ": The lake")
  ending = each("", ":", " (46m30s)", "(1h):", " (0s):\u{a0}", " (19:30)", " (5m) (6m)")
  var message = ""
  _ = parse(ending_with(name + ending, ["Swan"])) catch e {
    expect e.line_number == 7
    message = e.message
  }

  expect message.ends_with("as a comment, as in # Act II") == is_act
  expect parse(ending_with("{name} (5m): Swan", ["Swan"])).ballet.scenes[1].roles == [0]
  expect parse(ending_with("# {name}{ending}", ["Swan"])).ballet.scenes.size == 1
}

// As a comment, it would be a lost scene.
test "an act that lists its roles, but has no time, isn't taken for a heading" {
  expect mistake_with("Lakeside (20m)", "Act II").starts_with("35: expected a scene")
}

test "a name with other spacing is the same name, and keeps the spelling that it's listed with" {
  file = samples.giselle.utf8_lossy()
  (before, after) = each(
    ("Clara Voss & Luca Ferri", "Clara\u{a0}Voss & Luca Ferri"),
    ("Wili 1, Wili 2, Wili 3, Giselle", "Wili  1, Wili 2, Wili 3, Giselle"),
  )
  expect file.contains(before)
  (spaced, plain) = (parse(file.replace(before, after)), parse(file))
  expect spaced.ballet.value == plain.ballet.value and spaced.dancers == plain.dancers
}

test "however it's spaced, a dancer or a role that's listed again is refused" (seed: u64) {
  var rng = random.new(seed)
  ballet = scribe.embellished(model.crowded_chain(seed).billed.ballet.value, edit rng)
  file = scribe.file_for(ballet, random_billing(ballet, edit rng), edit rng).trim_end()
  (heading, name) = each(
    ("[Dancers]", ballet.dancers[rng.below(ballet.dancers.size)]),
    ("[Casting]", ballet.roles[rng.below(ballet.roles.size)].name),
  )
  longer = "{file}\n{heading}\n{scribe.mention(name, edit rng)}:"
  expect parse(longer) fails Mistake { line_number, message }
    and line_number == longer.lines().size
    and message.ends_with(" is listed twice")
}

test "a name that can't be seen is no name" {
  unseen = each("\u{200b}", "\u{ad}\u{a0}\u{200b}")
  expect mistake_with("Eve: Swan", "{unseen}: Swan") == "16: a name is missing"
  expect mistake_with("Eve: Swan", "Eve: Swan,{unseen}") == "16: a name is missing"
  expect parse(swan_lake.replace("Swan: Bea", "Swan: {unseen}")).empty_roles() == [2]
  expect parse(swan_lake.replace("(2m30s)", "(2m30s): {unseen}")).ballet.scenes[1].roles == []
  expect mistake_with("Scene change (2m30s)", "{unseen}Act II (5m): {unseen}").ends_with("# Act II")
}

test "[Partnered roles] may be empty, or be left out along with the rehearsed pairs" {
  (first, next) = each(("Giselle & Albrecht", "[Rehearsed]"), ("[Partnered roles]", "# How long"))
  file = samples.giselle.utf8_lossy()
  edited = file.cut_text(first).0 + next + (file.cut_text(next).1 else panic("it has no {next}"))
  expect parse(edited).ballet.partnered.is_empty()
}

fn without_section(file: Str, heading: Str) -> Text {
  var kept = List<Text>(), is_lost = false
  for line in file.lines() {
    content = unicode.trim(line)
    if content.starts_with("[") { is_lost = content.equals_no_case_ascii(heading) }
    if not is_lost { kept.push(line) }
  }

  kept.join("\n")
}

// Losing [Dancers] or [Rehearsed] can only allow fewer casts.
test "no section can be lost so that a rule goes with it" (seed: u64) {
  var rng = random.new(seed)
  var ballet = scribe.embellished(model.random_chain(seed).billed.ballet.value, edit rng)
  if each(false, true) { (ballet.partnered, ballet.rehearsed) = (Set(), Set()) }
  heading = each("[Casting]", "[Partnered roles]", "[Costume changes]", "[Running order]")
  whole = uncommented(scribe.file_for(ballet, random_billing(ballet, edit rng), edit rng))
  file = without_section(whole, heading)

  if heading != "[Partnered roles]" {
    expect parse(file) fails Mistake { .. }
  } else if ballet.rehearsed.is_empty() {
    expect parse(file).ballet.partnered.is_empty()
  } else {
    others = without_section(file, "[Rehearsed]")
    first_pair = file.lines().first_where(line => line.has('&') and not others.contains(line))
    expect parse(file) fails Mistake { line_number, .. }
      and file.lines()[line_number - 1] == first_pair
  }
}

// Returns Odette's list with Ada out. Bea needs 2 changes if Odette and the Swan clash, or else 1.
fn cover_for_odette(file: Str) -> List<Text> { Running(file).press("\r\r").rows() }

test "a scene that's numbered as No. 3 counts" {
  file = "{samples.small_ballet}\nNo. 3 Lakeside (25m): Odette, Prince, Swan"
  expect cover_for_odette(file) == ["Bea 2 changes"]
}

test "any other line that starts with # is a comment" {
  file = each(
    "{samples.small_ballet}\n# 3 minutes were cut here",
    "{samples.small_ballet}\n#Lakeside (25m): Odette, Swan",
    samples.small_ballet.replace("[Casting]", "[Casting]\n#1 cast"),
  )
  expect cover_for_odette(file) == ["Bea 1 change"]
}

test "a scene that lists its roles may be named after one" {
  file = "{samples.small_ballet}\nOdette (25m): Odette, Prince, Swan"
  expect cover_for_odette(file) == ["Bea 2 changes"]
}

test "an interval's name may mention a role" {
  name = each("Swan costumes are fetched", "Odette's variation")
  expect cover_for_odette("{samples.small_ballet}\n{name} (2m)") == ["Bea 1 change"]
}

test "any other line with a time counts, even if it mentions an act, and a comment doesn't" {
  (line, yuki) = each(
    ("# Act II (46m30s)", "dead end"),
    ("Prelude to Act II (2m)", "4 changes"),
    ("Action replay (2m)", "4 changes"),
    ("Act II opens (2m): Hilarion", "4 changes"),
  )
  var running =
    Running(samples.giselle.utf8_lossy().replace("At the grave", "{line}\nAt the grave"))
  running.choose_line("Interval")
  expect running.press("\r\r").rows()
    == ["Ruth Adeyemi 1 change", "Clara Voss 4 changes", "Yuki Tanaka {yuki}"]
}
