// The helpers in ../ballet_file.tests can be used here too.
import random
import ../model
import ../samples { swan_lake }
import ../scribe
import ../view/driver { Running }

fn line_with(file: Str, text: Str) -> Size {
  (file.lines().find_where(line => line.contains(text)) else panic("no line has {text}")) + 1
}

// Returns a ballet with one scene of these roles, and then `line`, which is line 7.
fn ending_with(line: Str, roles: [Str]) -> Text {
  listed = roles.join(", ")
  casting = roles.map(role => "{role}:").join("\n")
  "Gala\n[Costume changes]\n1m: {listed}\n\n[Running order]\nAll (5m): {listed}\n{line}\n"
    + "[Casting]\n{casting}"
}

// Returns Odette's list with Ada out. Bea needs 2 changes if Odette and the Swan clash, or else 1.
fn cover_for_odette(file: Str) -> List<Text> { Running(file).press("\r\r").rows() }

// Gia would have time to change into Odette in 5m, but not in 2m30s.
test "a scene with two times is refused" {
  file = swan_lake.replace("(2m30s)", "(2m30s) # was (5m)").replace("Odette: Ada", "Odette: Gia")
  expect parse(file) fails Mistake { line_number: 34, .. }
}

test "a scene that's numbered as No. 3 counts" {
  file = "{samples.small_ballet}\nNo. 3 Lakeside (25m): Odette, Prince, Swan"
  expect cover_for_odette(file) == ["Bea 2 changes"]
}

test "any other line that starts with # is a comment" {
  file = each(
    "{samples.small_ballet}\n# 3 minutes were cut here",
    "{samples.small_ballet}\n#Lakeside (25m): Odette, Swan",
    samples.small_ballet.replace("[Casting]", "[Casting]\n#1 cast"),
  )
  expect cover_for_odette(file) == ["Bea 1 change"]
}

test "however a scene is numbered, it's read, or else refused at its line" (seed: u64) {
  var rng = random.new(seed)
  var ballet = scribe.embellished(model.crowded_chain(seed).billed.ballet.value, edit rng)
  billing = random_billing(ballet, edit rng)
  sign = each("#", "", "No. ", "№", "Act II #")
  digits = each("{rng.below(10)}", "{rng.below(1000)}", "３")
  number = "{sign}{digits}{["", " ", ". ", "a ", " - "][rng.below(5)]}"
  at = rng.below(ballet.scenes.size)
  ballet.scenes[at].name = "{number}Coda"

  file = uncommented(scribe.file_for(ballet, billing, edit rng))
  if sign == "#" or (sign == "Act II #" and ballet.scenes[at].roles.is_empty()) {
    expect parse(file) fails Mistake { line_number, .. } and line_number == line_with(file, "Coda")
  } else {
    expect parse(file).ballet.value == ballet
  }
}

test "a comment changes nothing, unless it's in the running order and begins with a number" {
  lines = swan_lake.lines()
  at = each(0..=lines.size)
  comment = each("#", "# 3", "#\t3", "#\u{a0}3", "##3", "#No. 3", "#Coda (5m): Swan", "#3", " #0 x")
  file = (lines[..at] + [comment] + lines[at..]).join("\n")
  if comment is "#3" | " #0 x" and lines[..at].has("[Running order]") {
    expect parse(file) fails Mistake { line_number, .. } and line_number == at + 1
  } else {
    expect parse(file).ballet.value == parse(swan_lake).ballet.value
  }
}

test "a scene that lists its roles may be named after one" {
  file = "{samples.small_ballet}\nOdette (25m): Odette, Prince, Swan"
  expect cover_for_odette(file) == ["Bea 2 changes"]
}

test "an interval's name may mention a role" {
  name = each("Swan costumes are fetched", "Odette's variation")
  expect cover_for_odette("{samples.small_ballet}\n{name} (2m)") == ["Bea 1 change"]
}

test "a role's name may have a cut in it, or be one" {
  (name, role) = each(
    ("Lord and Lady, hunters", "Lord and Lady"),
    ("hunters & Punch & Judy", "Punch & Judy"),
    ("Swan and/or hunters", "Swan"),
    ("and", "And"),
  )
  expect parse(ending_with("{name} (5m)", [role])) fails Mistake { line_number: 7, message }
    and message.starts_with("{role} is a role")
}

test "a line with no roles is refused just when a whole part of its name is a role" (seed: u64) {
  roles = ["Swan", "Swan (big)", "Fée", "白鳥", "Sandman", "Lord and Lady", "Punch & Judy"]
  others = ["hunters", "Swans", "Swan's solo", "big Swan", "Fee", "Lady", "Swan andante", "Swanand"]
  cuts = [",", ", ", "&", " & ", " and ", " AND ", "\u{a0}And\t", ", and "]
  var rng = random.new(seed)
  for _ in 0..20 {
    parts = List.filled_by(1 + rng.below(4), _ => {
      if rng.below(4) == 0 { roles[rng.below(roles.size)] } else { others[rng.below(others.size)] }
    })

    var name = ""
    for at, part in parts {
      if at > 0 { name.add(cuts[rng.below(cuts.size)]) }
      name.add(
        scribe.mention(if rng.below(2) == 0 { unicode.nfd(part) } else { copy part }, edit rng)
      )
    }

    file = ending_with("{name}(25m){["", ":", ": "][rng.below(3)]}", roles)
    if parts.first_where(part => roles.has(part)) is some(role) {
      expect parse(file) fails Mistake { line_number: 7, message }
        and message.starts_with("{role} is a role")
    } else {
      expect parse(file).ballet.scenes[1].roles == []
    }

    expect parse(ending_with("{name}(25m): Swan", roles)).ballet.scenes[1].roles == [0]
  }
}

test "a scene that's written as its roles and its time never passes for an interval" (seed: u64) {
  var rng = random.new(seed)
  var ballet = scribe.embellished(model.crowded_chain(seed).billed.ballet.value, edit rng)
  billing = random_billing(ballet, edit rng)
  at = rng.below(ballet.scenes.size)
  if ballet.scenes[at].roles.is_empty() { return }
  names = ballet.scenes[at].roles.map(role => scribe.mention(ballet.roles[role].name, edit rng))
  ballet.scenes[at].name = (names + ["the rest"]).join(each(",", "&", " and "))
  ballet.scenes[at].roles.clear()

  file = uncommented(scribe.file_for(ballet, billing, edit rng))
  expect parse(file) fails Mistake { line_number, .. }
    and line_number == line_with(file, "the rest")
}

test "however an act is headed, it's refused, and no other line is taken for one" {
  (start, is_act) = each(
    ("Act", true),
    ("act II", true),
    ("ACT2", true),
    ("Act\u{a0}One", true),
    ("\tAcT-3", true),
    ("Act.", true),
    ("Act, the second", true),
    ("Action", false),
    ("Acte II", false),
    ("Actéon", false),
    ("Entr'act", false),
    ("End of Act I", false),
  )
  name = start + each("", " - The lake", ": The lake")
  ending = each("", ":", " (46m30s)", "(1h):", " (0s):\u{a0}", " (19:30)", " (5m) (6m)")
  var message = ""
  _ = parse(ending_with(name + ending, ["Swan"])) catch e {
    expect e.line_number == 7
    message = e.message
  }

  expect message.ends_with("as a comment, as in # Act II") == is_act
  expect parse(ending_with("{name} (5m): Swan", ["Swan"])).ballet.scenes[1].roles == [0]
  expect parse(ending_with("# {name}{ending}", ["Swan"])).ballet.scenes.size == 1
}

// As a comment, it would be a lost scene.
test "an act that lists its roles, but has no time, isn't taken for a heading" {
  expect mistake_with("Lakeside (20m)", "Act II").starts_with("35: expected a scene")
}

test "any other line with a time counts, even if it mentions an act, and a comment doesn't" {
  (line, yuki) = each(
    ("# Act II (46m30s)", "dead end"),
    ("Prelude to Act II (2m)", "4 changes"),
    ("Action replay (2m)", "4 changes"),
    ("Act II opens (2m): Hilarion", "4 changes"),
  )
  var running =
    Running(samples.giselle.utf8_lossy().replace("At the grave", "{line}\nAt the grave"))
  running.choose_line("Interval")
  expect running.press("\r\r").rows()
    == ["Ruth Adeyemi 1 change", "Clara Voss 4 changes", "Yuki Tanaka {yuki}"]
}
