// Holding the curtain with + and -.
import random
import /test/large_files
import ../ballet { DancerId, RoleId }
import ../model
import ../samples
import ./driver { Running, down, end, giselle_from, home, left, up }

const clara_needs_it = "Clara Voss needs this hold to dress for Myrtha. For less, undo that choice."

// Chooses Yuki for Giselle after the interval, and opens Myrtha.
fn opened_myrtha() -> Running {
  var running = giselle_from("Interval", out: "Alina Moreau")
  expect running.press("\r\r{down}{down}\r\r").words().contains("Who could dance Myrtha?")
  running
}

// Opens Swan 0 when Lakeside is about to start, with just the hold that a swan needs to dress.
fn opened_swan_0(corps: Str) -> Running {
  var running = Running(corps)
  running.choose_line("Lakeside")
  expect running.press("+++++\r\r").words().contains("Who could dance Swan 0?")
  running
}

fn Running.steps(self) -> List<(RoleId, DancerId)> {
  level = @app.levels.last() else return []
  level.chain.steps.map(step => (step.role, step.dancer))
}

// Reaches the same place the long way, by setting the hold first and making each choice again.
fn Running.started_again(self, evening: model.Evening) -> Running {
  var again = Running.of(evening.billed)
  again.choose_line_at(evening.line)
  _ = again.press("+".repeat(evening.hold))
  for dancer in @app.out { again.mark_at(Int(dancer)) }
  _ = again.press("\r")

  last = @app.levels[@app.levels.size - 1]
  for (role, dancer) in @steps() {
    roles = again.app.levels[again.app.levels.size - 1].chain.cast.empty_roles()
    _ = again.press(down.repeat(roles.find(role) else panic("the role isn't empty")) + "\r")
    again.move_to(dancer)
    _ = again.press("\r")
  }

  _ = again.press(down.repeat(last.selected_role))
  if last.shortlist is some(opened) {
    _ = again.press("\r")
    if opened.is_touched { again.move_to(opened.candidates[opened.selected].dancer) }
  }

  again
}

fn Running.move_to(edit self, dancer: DancerId) {
  _ = @finish_search()
  listed = @app.levels.last()?.shortlist else panic("no list is open")
  row = listed.candidates.find_where(candidate => candidate.dancer == dancer)
  _ = @press(down.repeat(row else panic("the dancer isn't listed")))
}

test "with a line chosen, + and - work and are offered at every depth" {
  (depth, help) = each(
    (0, "space out or in  r scenes  + hold  - less  enter this dancer is out  q quit"),
    (1, "+ hold  - less  enter open  left back  q quit"),
    (2, "+ hold  - less  enter open  left back  q quit"),
    (5, "+ hold  - less  p print and quit  left back  q quit"),
  )
  var running = Running()
  running.choose_line("Palace")
  expect running.press("\r".repeat(depth)).help() == help
  expect running.press("+++-").words().contains("From: Palace Curtain held: 2m ╭")
}

test "+ and - do nothing, and aren't offered, in the running order or with no line chosen" {
  (has_line, keys) = each((false, ""), (false, "r"), (true, "++r"))
  var running = Running()
  if has_line { running.choose_line("Palace") }
  screen = running.press(keys).words()
  expect running.press(each("+", "-")).words() == screen
  expect not screen.contains("+ hold") and not screen.contains("- less")
}

test "before the curtain, + and - change nothing in a chain, and aren't offered" {
  var running = Running(samples.giselle.utf8_lossy())
  screen = running.press("\r".repeat(each(1, 2, 9)))
  expect running.press(each("+", "-")).text() == screen.text()
  expect not screen.help().contains("+") and not screen.help().contains("-")
}

test "the hold is from 0 to 60, and lasts until a row is chosen" {
  var running = giselle_from("Interval", out: "Alina Moreau")
  line = "Out: Alina Moreau From: Interval (after The mad scene)"
  expect running.press("-").words().contains("{line} ╭")
  expect running.press("+".repeat(61)).words().contains("{line} Curtain held: 60m ╭")
  expect running.press("-").words().contains("{line} Curtain held: 59m ╭")
  expect running.press("+r{down}{left}").words().contains("{line} Curtain held: 60m ╭ Who is out?")
  expect running.press("r\r").words().contains("{line} ╭ Who is out?")
  expect running.press("+r{home}\r+").words().contains("Out: Alina Moreau ╭ Who is out?")

  expect running.press("\r\r").rows()
    == ["Yuki Tanaka 4 changes", "Clara Voss 8 changes", "Ruth Adeyemi dead end"]
  expect running.print("\r".repeat(7)) == """
    Giselle, Friday evening
    CAST CHANGES

    Not dancing: Alina Moreau

    ROLE     DANCED BY    IN PLACE OF   FIRST ON IN
    Giselle  Yuki Tanaka  Alina Moreau  Village morning
    Myrtha   Clara Voss   Yuki Tanaka   The Wilis rise
    Moyna    Noor Haddad  Clara Voss    The Wilis rise
    Wili 1   Elif Demir   Noor Haddad   The Wilis rise

    Every other role is danced as billed.

    """
}

test "the line and the hold stay in view on every screen, however full it is" {
  (last, next) = ("Entrance of the Queen and all of her court", "The long interval with the drinks")
  file = large_files.corps(30, reach: 1, spare_knows: "Swan 29")
    .replace("Corps", "Corps ".repeat(20))
    .replace("Lakeside", "{"Overture (1m)\n".repeat(30)}{last} (1m)\n{next} (5m)\nLakeside")
  var running = Running(file)
  running.choose_line(next)
  _ = running.press("+".repeat(12))
  for key in ["", "r", left] + List.filled(61, "\r") {
    (header, _) = running.press(key).words().cut_text("╭")
    expect header.contains(" Curtain held: 12m")
    expect header.replace(" Curtain held: 12m", "").contains("From: {next} (after {last})")
  }

  expect running.app.complete_plan() is not none
}

test "a hold of two minutes gives Myrtha's understudy the time to dress" {
  (hold, third) = each((1, "Yuki Tanaka dead end"), (2, "Yuki Tanaka 4 changes"))
  var running = giselle_from("Interval", out: "Alina Moreau", hold)
  expect running.press("\r\r").rows() == ["Ruth Adeyemi 1 change", "Clara Voss 4 changes", third]
}

test "a role in the chosen line has only the hold, and exactly enough will do" {
  var running = giselle_from("Hilarion's death", out: "Pavel Orlov", hold: 7)
  screen = running.press("\r\r")
  expect screen.rows() == ["Tomas Reyes too late", "Sami Kader too late"]
  expect screen.words().contains("takes 8m, and there's 7m before Hilarion's death.")
  expect screen.words().contains("It would take 1 more minute of hold.")
  expect running.press("{left}{left}+\r\r").rows()
    == ["Sami Kader 1 change", "Tomas Reyes dead end"]
  expect running.print("\r") == """
    Giselle, Friday evening
    CAST CHANGES

    From: Hilarion's death (after Albrecht's lilies)
    Curtain held: 8m
    Not dancing: Pavel Orlov

    ROLE      DANCED BY   IN PLACE OF  FIRST ON IN
    Hilarion  Sami Kader  Pavel Orlov  Hilarion's death

    Every other role is danced as billed.

    """
}

test "the explanation says so if no hold is long enough" {
  (time, needed) = each(
    ("65m", "60 more minutes of hold."),
    ("65m1s", "61 more minutes of hold, but the longest hold is 60m."),
  )
  file = "Solo\n[Casting]\nSwan:\n[Dancers]\nAda: Swan\n[Costume changes]\n{time}: Swan\n"
    + "[Running order]\nOverture (5m)\nLake (5m): Swan"
  var running = Running(file)
  running.choose_line("Overture")
  expect running.press("\r\r").words().contains("It would take {needed}")
}

test "the empty roles are counted for the new hold" {
  var running = giselle_from("Village morning", out: "Sami Kader")
  expect running.press("\r{"+".repeat(7)}").selection() == "Wilfred nobody free"
  expect running.press("+").selection() == "Wilfred 2 understudies"
}

test "+ in a role's list gives its understudies more time, and keeps the chain" {
  var running = opened_myrtha()
  short = running.press("+")
  expect short.words().contains("Curtain held: 1m ╭")
  expect short.rows() == ["Clara Voss too late", "Ines Duarte too late"]
  expect short.words().contains("there's 24m30s before The Wilis rise.")
  expect short.words().contains("It would take 1 more minute of hold.")

  enough = running.press("+")
  expect enough.rows() == ["Clara Voss 4 changes", "Ines Duarte 4 changes"]
  expect enough.panel_lines()[0].contains("││ Giselle: Yuki Tanaka ")
  expect running.print("\r".repeat(5)) == """
    Giselle, Friday evening
    CAST CHANGES

    From: Interval (after The mad scene)
    Curtain held: 2m
    Not dancing: Alina Moreau

    ROLE     DANCED BY    IN PLACE OF   FIRST ON IN
    Giselle  Yuki Tanaka  Alina Moreau  The Wilis rise
    Myrtha   Clara Voss   Yuki Tanaka   The Wilis rise
    Moyna    Noor Haddad  Clara Voss    The Wilis rise
    Wili 1   Elif Demir   Noor Haddad   The Wilis rise

    Every other role is danced as billed.

    """
}

test "each screen on the way back is for the new hold" {
  var running = opened_myrtha()
  expect running.press("++{left}").selection() == "Myrtha 2 understudies"
  screen = running.press(left)
  expect screen.rows() == ["Ruth Adeyemi 1 change", "Clara Voss 4 changes", "Yuki Tanaka 4 changes"]
  expect screen.selection() == "Yuki Tanaka 4 changes"
  expect running.press("{left}{left}").words().contains("Curtain held: 2m ╭ Who is out?")
}

test "the finished sheet has the new hold, on the screen and in print" {
  (keys, hold) = each(("-+++-", 2), ("+".repeat(61), 60))
  sheet = """
    Giselle, Friday evening
    CAST CHANGES

    From: Interval (after The mad scene)
    Curtain held: {hold}m
    Not dancing: Alina Moreau

    ROLE     DANCED BY     IN PLACE OF   FIRST ON IN
    Giselle  Ruth Adeyemi  Alina Moreau  The Wilis rise

    Every other role is danced as billed.
    """
  var running = giselle_from("Interval", out: "Alina Moreau")
  expect running.press("\r\r\r{keys}").sheet().join("\n") == sheet
  expect running.print("") == "{sheet}\n"
}

test "a key that follows p can't give the screen another hold than the sheet's" {
  var running = giselle_from("Interval", out: "Alina Moreau", hold: 2)
  _ = running.press("\r\r\rp" + each("+", "-"))
  expect running.app.cue?.hold == 2
  expect running.app.to_print?.sheet() is some(sheet) and sheet.contains("Curtain held: 2m")
}

test "- is refused while a dancer who has been chosen needs the whole hold" {
  var running = opened_myrtha()
  depth = each(1..=5)
  before = running.press("++" + "\r".repeat(depth))
  after = running.press("+--")
  expect after.words().contains("Curtain held: 2m {clara_needs_it} ╭")
  expect after.rows() == before.rows() and after.selection() == before.selection()

  // Once that choice is undone, Clara is only selected.
  screen = running.press(left.repeat(depth) + "-")
  expect screen.words().contains("Curtain held: 1m ╭")
  expect screen.selection() == "Clara Voss too late"
}

test "the reason for refusing - goes once she opens, goes back or holds longer" {
  var running = opened_myrtha()
  expect running.press("++\r\r-").words().contains(clara_needs_it)
  expect not running.press(each("\r", left, "+")).words().contains("needs this hold")
}

test "a refused - leaves the tree with the keys, and the finished sheet ready to print" {
  var running = opened_myrtha()
  _ = running.press("++\r\t-")
  expect running.session.focused_name() == "chain"
  sheet = running.print("\r\r\r\r-")
  expect sheet.contains("Curtain held: 2m\n") and sheet.contains("\nMyrtha   Clara Voss ")
}

test "+ and - work during a search, which goes on for the new hold" {
  set_time_limit(120s)
  var running = opened_swan_0(large_files.corps(48, reach: 8, spare_knows: "Swan 47"))
  dancer = running.press(down).selected_dancer()
  expect running.app.is_searching()
  expect running.press("-").rows().all(row => row.ends_with(" too late"))
  expect running.session.next_timeout() is none

  expect running.press("++").words().contains("or more?")
  screen = running.finish_search()
  expect screen.words().contains("Curtain held: 6m") and screen.rows()[0].ends_with(" 7 changes")
  expect screen.selected_dancer() == dancer
}

test "+ at 60 doesn't start a search again" {
  set_time_limit(120s)
  var running = opened_swan_0(large_files.corps(48, reach: 8, spare_knows: "Swan 47"))
  _ = running.press("{left}{"+".repeat(55)}\r")
  finished = running.finish_search()
  expect running.press("+").text() == finished.text() and not running.app.is_searching()
}

test "+ and - work while the tree is being scrolled, and leave it where it is" {
  var running = opened_swan_0(large_files.corps(20, reach: 1, spare_knows: "Swan 19"))
  scrolled = running.press("\t{end}")
  screen = running.press("++-")
  expect screen.words().contains("Curtain held: 6m") and screen.words().contains("Spare?")
  expect screen.panel_lines() == scrolled.panel_lines()
  expect running.session.focused_name() == "chain"
}

test "however the hold is changed, the choices stay, and the screen is as if it was set first" {
  set_time_limit(120s)
  keys = ["\r", "\r", "\r", "\r", down, up, left, "+", "-", "-"]
  var refusals = 0, deep_changes = 0
  for seed in 0..120 {
    var rng = random.new(u64(seed))
    whole = if seed % 4 == 0 {
      model.crowded_chain(u64(seed))
    } else {
      model.small_chain(u64(seed))
    }

    var evening = model.Evening { billed: whole.billed, out: whole.out, line: seed % 3, hold: 0 }
    var running = Running.of(evening.billed)
    for dancer in evening.out { running.mark_at(Int(dancer)) }
    running.choose_line_at(evening.line)
    _ = running.press("\r")

    for _ in 0..25 {
      (key, steps, depth) = (keys[rng.below(keys.size)], running.steps(), running.app.levels.size)
      _ = running.press(key)
      if key == "+" { evening.hold += 1 }
      if key == "-" and evening.hold > 0 {
        shorter = model.Evening { ..evening, hold: evening.hold - 1 }
        roles = running.app.levels.last()?.chain.cast.ballet.roles else []
        if steps.any(((role, _)) => shorter.is_too_late(evening.role_named(roles[role].name))) {
          refusals += 1
        } else {
          evening = shorter
        }
      }

      if key == "+" or key == "-" {
        expect running.steps() == steps and running.app.levels.size == depth
        deep_changes += Int(steps.size > 1)
      }

      expect running.app.cue?.hold == evening.hold
      if running.app.levels.is_empty() { continue }
      var again = running.started_again(evening)
      (screen, expected) = (running.finish_search(), again.finish_search())
      expect screen.selection() == expected.selection()
      if running.app.needs_hold is none { expect screen.text() == expected.text() }
      expect running.app.complete_plan()?.sheet() == again.app.complete_plan()?.sheet()
    }
  }

  expect refusals >= 10 and deep_changes >= 10
}
