// A Session runs the view with no terminal.
import random
import ./ballet_file
import ./model
import ./samples

const up = "\x1b[A"
const down = "\x1b[B"
const left = "\x1b[D"
const right = "\x1b[C"
const home = "\x1b[H"

// Returns the frame after these keys are typed.
fn frame_after(keys: Str, file: Str = samples.swan_lake) -> tui.Frame {
  var app = App.new(ballet_file.parse(file)), session = ui.Session.new((80, 24))
  session.send_keys(keys)
  session.render((edit provider) => with ui.View = edit provider { show(edit app) })
}

// Runs of spaces are left out, so that the tests don't depend on the widths of the columns.
fn words_on(frame: tui.Frame) -> Text { frame.text().words().list().join(" ") }

fn screen_after(keys: Str) -> Text { words_on(frame_after(keys)) }

fn selection_on(frame: tui.Frame) -> Text { ui.highlighted_text(frame).words().list().join(" ") }

// The lines below the top border of the first panel.
fn panel_lines(frame: tui.Frame) -> List<Text> {
  lines = frame.text().lines().map(line => copy line)
  top = lines.find_where(line => line.starts_with("╭")) else panic("there's no panel")
  copy lines[top + 1..]
}

// The rows of the list of replacements that are in view, without the scroll bar.
fn names_on(frame: tui.Frame) -> List<Text> {
  var rows = List<Text>()
  for line in panel_lines(frame).map(each => each.replace("┃", "│")) {
    (row, _) = (line.strip_prefix("│") else break).cut_text("│")
    if not row.is_blank() { rows.push(row.words().list().join(" ")) }
  }

  rows
}

test "a scene that's numbered as No. 3 counts" {
  file = "{samples.small_ballet}\nNo. 3 Lakeside (25m): Odette, Prince, Swan"
  expect names_on(frame_after("\r\r", file)) == ["Bea 2 changes"]
}

test "any other line that starts with # is a comment" {
  file = each(
    "{samples.small_ballet}\n# 3 minutes were cut here",
    "{samples.small_ballet}\n#Lakeside (25m): Odette, Swan",
    samples.small_ballet.replace("[Casting]", "[Casting]\n#1 cast"),
  )
  expect names_on(frame_after("\r\r", file)) == ["Bea 1 change"]
}

test "a scene that lists its roles may be named after one" {
  file = "{samples.small_ballet}\nOdette (25m): Odette, Prince, Swan"
  expect names_on(frame_after("\r\r", file)) == ["Bea 2 changes"]
}

test "an interval's name may mention a role" {
  name = each("Swan costumes are fetched", "Odette's variation")
  expect names_on(frame_after("\r\r", "{samples.small_ballet}\n{name} (2m)")) == ["Bea 1 change"]
}

// The lines inside the sheet's panel, down to the last that isn't blank.
fn sheet_on(frame: tui.Frame) -> List<Text> {
  var inside = ""
  for line in panel_lines(frame) {
    inside.add((line.strip_prefix("│ ") else break).trim_suffix("│").trim_end() + "\n")
  }

  inside.trim_end().lines().map(line => copy line)
}

// The program while it runs, for tests in which time passes between the keys.
type Running { app: App, session: ui.Session = ui.Session.new((80, 24)) }

fn Running.press(edit self, keys: Str) -> tui.Frame {
  @session.send_keys(keys)
  @session.render((edit provider) => with ui.View = edit provider { show(edit @app) })
}

// Lets one slice of a search go by.
fn Running.wait(edit self) -> tui.Frame {
  @session.advance(search_pause)
  @press("")
}

fn Running.finish_search(edit self) -> tui.Frame {
  while @app.is_searching() { _ = @wait() }
  @press("")
}

// The selected dancer, in a ballet whose dancers all have names like Woman 19.
fn dancer_on(frame: tui.Frame) -> Text { selection_on(frame).words().list()[..2].join(" ") }

// The keys that choose the line of this name.
fn from(name: Str, file: Str) -> Text {
  scenes = ballet_file.parse(file).ballet.scenes
  line = scenes.find_where(scene => scene.name == name) else panic("no line is called {name}")
  "r{home}{down.repeat(line + 1)}\r"
}

// The keys that mark this dancer as out.
fn without(name: Str, file: Str) -> Text {
  dancer = ballet_file.parse(file).ballet.dancers.find_where(each => each == name)
  "{home}{down.repeat(dancer else panic("nobody is called {name}"))} "
}

fn giselle_from(line: Str, out: Str, hold: Size = 0) -> Running {
  file = samples.giselle.utf8_lossy()
  var running = Running { app: App.new(ballet_file.parse(file)) }
  _ = running.press(without(out, file) + from(line, file) + "+".repeat(hold))
  running
}

// Presses these keys and then p, and returns what would be printed.
fn Running.print(edit self, keys: Str) -> Text {
  _ = @press("{keys}p")
  @app.to_print?.sheet() else panic("there's nothing to print")
}

test "a hold of two minutes gives Myrtha's understudy the time to dress" {
  (hold, third) = each((1, "Yuki Tanaka dead end"), (2, "Yuki Tanaka 4 changes"))
  var running = giselle_from("Interval", out: "Alina Moreau", hold)
  expect names_on(running.press("\r\r")) == ["Ruth Adeyemi 1 change", "Clara Voss 4 changes", third]
}

test "a role in the chosen line has only the hold, and exactly enough will do" {
  var running = giselle_from("Hilarion's death", out: "Pavel Orlov", hold: 7)
  frame = running.press("\r\r")
  expect names_on(frame) == ["Tomas Reyes too late", "Sami Kader too late"]
  expect words_on(frame).contains("takes 8m, and there's 7m before Hilarion's death.")
  expect words_on(frame).contains("It would take 1 more minute of hold.")
  expect names_on(running.press("{left}{left}+\r\r"))
    == ["Sami Kader 1 change", "Tomas Reyes dead end"]
  expect running.print("\r") == """
    Giselle, Friday evening
    CAST CHANGES

    From: Hilarion's death (after Albrecht's lilies)
    Curtain held: 8m
    Not dancing: Pavel Orlov

    ROLE      DANCED BY   IN PLACE OF  FIRST ON IN
    Hilarion  Sami Kader  Pavel Orlov  Hilarion's death

    Every other role is danced as billed.

    """
}

test "the hold is from 0 to 60, and lasts until a row is chosen" {
  var running = giselle_from("Interval", out: "Alina Moreau")
  line = "Out: Alina Moreau From: Interval (after The mad scene)"
  expect words_on(running.press("-")).contains("{line} ╭")
  expect words_on(running.press("+".repeat(61))).contains("{line} Curtain held: 60m ╭")
  expect words_on(running.press("-")).contains("{line} Curtain held: 59m ╭")
  expect words_on(running.press("+r{down}{left}"))
    .contains("{line} Curtain held: 60m ╭ Who is out?")
  expect words_on(running.press("r\r")).contains("{line} ╭ Who is out?")
  expect words_on(running.press("+r{home}\r+")).contains("Out: Alina Moreau ╭ Who is out?")

  expect names_on(running.press("\r\r"))
    == ["Yuki Tanaka 4 changes", "Clara Voss 8 changes", "Ruth Adeyemi dead end"]
  expect running.print("\r".repeat(7)) == """
    Giselle, Friday evening
    CAST CHANGES

    Not dancing: Alina Moreau

    ROLE     DANCED BY    IN PLACE OF   FIRST ON IN
    Giselle  Yuki Tanaka  Alina Moreau  Village morning
    Myrtha   Clara Voss   Yuki Tanaka   The Wilis rise
    Moyna    Noor Haddad  Clara Voss    The Wilis rise
    Wili 1   Elif Demir   Noor Haddad   The Wilis rise

    Every other role is danced as billed.

    """
}

test "the explanation says so if no hold is long enough" {
  (time, end) = each(
    ("65m", "60 more minutes of hold."),
    ("65m1s", "61 more minutes of hold, but the longest hold is 60m."),
  )
  file = "Solo\n[Casting]\nSwan:\n[Dancers]\nAda: Swan\n[Costume changes]\n{time}: Swan\n"
    + "[Running order]\nOverture (5m)\nLake (5m): Swan"
  expect words_on(frame_after("r{down}\r\r\r", file)).contains("It would take {end}")
}

fn help_on(frame: tui.Frame) -> Text { frame.text().lines().last()?.trim() else "" }

test "with a line chosen, + and - work and are offered at every depth" {
  (depth, help) = each(
    (0, "space out or in  r scenes  + hold  - less  enter this dancer is out  q quit"),
    (1, "+ hold  - less  enter open  left back  q quit"),
    (2, "+ hold  - less  enter open  left back  q quit"),
    (5, "+ hold  - less  p print and quit  left back  q quit"),
  )
  keys = "r{down}\r" + "\r".repeat(depth)
  expect help_on(frame_after(keys)) == help
  expect screen_after("{keys}+++-").contains("From: Palace Curtain held: 2m ╭")
}

test "+ and - do nothing, and aren't offered, in the running order or with no line chosen" {
  keys = each("", "r", "r{down}\r++r")
  expect screen_after(keys + each("+", "-")) == screen_after(keys)
  expect not screen_after(keys).contains("+ hold") and not screen_after(keys).contains("- less")
}

test "the line and the hold stay in view on every screen, however full it is" {
  (last, next) = ("Entrance of the Queen and all of her court", "The long interval with the drinks")
  file = samples.corps(30, reach: 1, spare_knows: "Swan 29")
    .replace("Corps", "Corps ".repeat(20))
    .replace("Lakeside", "{"Overture (1m)\n".repeat(30)}{last} (1m)\n{next} (5m)\nLakeside")
  var running = Running { app: App.new(ballet_file.parse(file)) }
  _ = running.press(from(next, file) + "+".repeat(12))
  for key in ["", "r", left] + List.filled(61, "\r") {
    (header, _) = words_on(running.press(key)).cut_text("╭")
    expect header.contains(" Curtain held: 12m")
    expect header.replace(" Curtain held: 12m", "").contains("From: {next} (after {last})")
  }

  expect running.app.complete_plan() is not none
}

// Chooses Yuki for Giselle after the interval, and opens Myrtha.
fn opened_myrtha() -> Running {
  var running = giselle_from("Interval", out: "Alina Moreau")
  expect words_on(running.press("\r\r{down}{down}\r\r")).contains("Who could dance Myrtha?")
  running
}

test "+ in a role's list gives its understudies more time, and keeps the chain" {
  var running = opened_myrtha()
  short = running.press("+")
  expect words_on(short).contains("Curtain held: 1m ╭")
  expect names_on(short) == ["Clara Voss too late", "Ines Duarte too late"]
  expect words_on(short).contains("there's 24m30s before The Wilis rise.")
  expect words_on(short).contains("It would take 1 more minute of hold.")

  enough = running.press("+")
  expect names_on(enough) == ["Clara Voss 4 changes", "Ines Duarte 4 changes"]
  expect panel_lines(enough)[0].contains("││ Giselle: Yuki Tanaka ")
  expect running.print("\r".repeat(5)) == """
    Giselle, Friday evening
    CAST CHANGES

    From: Interval (after The mad scene)
    Curtain held: 2m
    Not dancing: Alina Moreau

    ROLE     DANCED BY    IN PLACE OF   FIRST ON IN
    Giselle  Yuki Tanaka  Alina Moreau  The Wilis rise
    Myrtha   Clara Voss   Yuki Tanaka   The Wilis rise
    Moyna    Noor Haddad  Clara Voss    The Wilis rise
    Wili 1   Elif Demir   Noor Haddad   The Wilis rise

    Every other role is danced as billed.

    """
}

test "each screen on the way back is for the new hold" {
  var running = opened_myrtha()
  expect selection_on(running.press("++{left}")) == "Myrtha 2 understudies"
  frame = running.press(left)
  expect names_on(frame)
    == ["Ruth Adeyemi 1 change", "Clara Voss 4 changes", "Yuki Tanaka 4 changes"]
  expect selection_on(frame) == "Yuki Tanaka 4 changes"
  expect words_on(running.press("{left}{left}")).contains("Curtain held: 2m ╭ Who is out?")
}

test "the empty roles are counted for the new hold" {
  var running = giselle_from("Village morning", out: "Sami Kader")
  expect selection_on(running.press("\r{"+".repeat(7)}")) == "Wilfred nobody free"
  expect selection_on(running.press("+")) == "Wilfred 2 understudies"
}

test "the finished sheet has the new hold, on the screen and in print" {
  (keys, hold) = each(("-+++-", 2), ("+".repeat(61), 60))
  sheet = """
    Giselle, Friday evening
    CAST CHANGES

    From: Interval (after The mad scene)
    Curtain held: {hold}m
    Not dancing: Alina Moreau

    ROLE     DANCED BY     IN PLACE OF   FIRST ON IN
    Giselle  Ruth Adeyemi  Alina Moreau  The Wilis rise

    Every other role is danced as billed.
    """
  var running = giselle_from("Interval", out: "Alina Moreau")
  expect sheet_on(running.press("\r\r\r{keys}")).join("\n") == sheet
  expect running.print("") == "{sheet}\n"
}

test "before the curtain, + and - change nothing in a chain, and aren't offered" {
  keys = "\r".repeat(each(1, 2, 9))
  file = samples.giselle.utf8_lossy()
  frame = frame_after(keys, file)
  expect frame_after(keys + each("+", "-"), file).text() == frame.text()
  expect not help_on(frame).contains("+") and not help_on(frame).contains("-")
}

const clara_needs_it = "Clara Voss needs this hold to dress for Myrtha. For less, undo that choice."

test "- is refused while a dancer who has been chosen needs the whole hold" {
  var running = opened_myrtha()
  depth = each(1..=5)
  before = running.press("++" + "\r".repeat(depth))
  after = running.press("+--")
  expect words_on(after).contains("Curtain held: 2m {clara_needs_it} ╭")
  expect names_on(after) == names_on(before) and selection_on(after) == selection_on(before)

  // Once that choice is undone, Clara is only selected.
  frame = running.press(left.repeat(depth) + "-")
  expect words_on(frame).contains("Curtain held: 1m ╭")
  expect selection_on(frame) == "Clara Voss too late"
}

test "the reason for refusing - goes once she opens, goes back or holds longer" {
  var running = opened_myrtha()
  expect words_on(running.press("++\r\r-")).contains(clara_needs_it)
  expect not words_on(running.press(each("\r", left, "+"))).contains("needs this hold")
}

test "a refused - leaves the tree with the keys, and the finished sheet ready to print" {
  var running = opened_myrtha()
  _ = running.press("++\r\t-")
  expect running.session.focused_name() == "chain"
  sheet = running.print("\r\r\r\r-")
  expect sheet.contains("Curtain held: 2m\n") and sheet.contains("\nMyrtha   Clara Voss ")
}

test "a key that follows p can't give the screen another hold than the sheet's" {
  var running = giselle_from("Interval", out: "Alina Moreau", hold: 2)
  _ = running.press("\r\r\rp" + each("+", "-"))
  expect running.app.cue?.hold == 2
  expect running.app.to_print?.sheet() is some(sheet) and sheet.contains("Curtain held: 2m")
}

// Opens Swan 0 when Lakeside is about to start, with just the hold that a swan needs to dress.
fn opened_swan_0(corps: Str) -> Running {
  var running = Running { app: App.new(ballet_file.parse(corps)) }
  expect words_on(running.press("r{down}\r+++++\r\r")).contains("Who could dance Swan 0?")
  running
}

test "+ and - work during a search, which goes on for the new hold" {
  set_time_limit(120s)
  var running = opened_swan_0(samples.corps(48, reach: 8, spare_knows: "Swan 47"))
  dancer = dancer_on(running.press(down))
  expect running.app.is_searching()
  expect names_on(running.press("-")).all(row => row.ends_with(" too late"))
  expect running.session.next_timeout() is none

  expect words_on(running.press("++")).contains("or more?")
  frame = running.finish_search()
  expect words_on(frame).contains("Curtain held: 6m") and names_on(frame)[0].ends_with(" 7 changes")
  expect dancer_on(frame) == dancer
}

test "+ at 60 doesn't start a search again" {
  set_time_limit(120s)
  var running = opened_swan_0(samples.corps(48, reach: 8, spare_knows: "Swan 47"))
  _ = running.press("{left}{"+".repeat(55)}\r")
  finished = running.finish_search()
  expect running.press("+").text() == finished.text() and not running.app.is_searching()
}

test "+ and - work while the tree is being scrolled, and leave it where it is" {
  var running = opened_swan_0(samples.corps(20, reach: 1, spare_knows: "Swan 19"))
  scrolled = running.press("\t\x1b[F")
  frame = running.press("++-")
  expect words_on(frame).contains("Curtain held: 6m") and words_on(frame).contains("Spare?")
  expect panel_lines(frame) == panel_lines(scrolled) and running.session.focused_name() == "chain"
}

fn Running.steps(self) -> List<(RoleId, DancerId)> {
  level = @app.levels.last() else return []
  level.chain.steps.map(step => (step.role, step.dancer))
}

// Reaches the same place the long way, by setting the hold first and making each choice again.
fn Running.started_again(self, evening: model.Evening) -> Running {
  var again = Running { app: App.new(evening.billed) }
  _ = again.press("r{down.repeat(evening.line + 1)}\r{"+".repeat(evening.hold)}")
  for dancer in @app.out { _ = again.press("{home}{down.repeat(Int(dancer))} ") }
  _ = again.press("\r")

  last = @app.levels[@app.levels.size - 1]
  for (role, dancer) in @steps() {
    roles = again.app.levels[again.app.levels.size - 1].chain.cast.empty_roles()
    _ = again.press(down.repeat(roles.find(role) else panic("the role isn't empty")) + "\r")
    again.move_to(dancer)
    _ = again.press("\r")
  }

  _ = again.press(down.repeat(last.selected_role))
  if last.shortlist is some(opened) {
    _ = again.press("\r")
    if opened.is_touched { again.move_to(opened.candidates[opened.selected].dancer) }
  }

  again
}

fn Running.move_to(edit self, dancer: DancerId) {
  _ = @finish_search()
  listed = @app.levels.last()?.shortlist else panic("no list is open")
  row = listed.candidates.find_where(candidate => candidate.dancer == dancer)
  _ = @press(down.repeat(row else panic("the dancer isn't listed")))
}

test "however the hold is changed, the choices stay, and the screen is as if it was set first" {
  set_time_limit(120s)
  keys = ["\r", "\r", "\r", "\r", down, up, left, "+", "-", "-"]
  var refusals = 0, deep_changes = 0
  for seed in 0..120 {
    var rng = random.new(u64(seed))
    whole = if seed % 4 == 0 {
      model.crowded_chain(u64(seed))
    } else {
      model.random_chain(u64(seed))
    }

    var evening = model.Evening { billed: whole.billed, out: whole.out, line: seed % 3, hold: 0 }
    var running = Running { app: App.new(evening.billed) }
    for dancer in evening.out { _ = running.press("{home}{down.repeat(Int(dancer))} ") }
    _ = running.press("r{down.repeat(evening.line + 1)}\r\r")

    for _ in 0..25 {
      (key, steps, depth) = (keys[rng.below(keys.size)], running.steps(), running.app.levels.size)
      _ = running.press(key)
      if key == "+" { evening.hold += 1 }
      if key == "-" and evening.hold > 0 {
        shorter = model.Evening { ..evening, hold: evening.hold - 1 }
        roles = running.app.levels.last()?.chain.cast.ballet.roles else []
        if steps.any(((role, _)) => shorter.is_too_late(evening.role_named(roles[role].name))) {
          refusals += 1
        } else {
          evening = shorter
        }
      }

      if key == "+" or key == "-" {
        expect running.steps() == steps and running.app.levels.size == depth
        deep_changes += Int(steps.size > 1)
      }

      expect running.app.cue?.hold == evening.hold
      if running.app.levels.is_empty() { continue }
      var again = running.started_again(evening)
      (frame, expected) = (running.finish_search(), again.finish_search())
      expect selection_on(frame) == selection_on(expected)
      if running.app.needs_hold is none { expect frame.text() == expected.text() }
      expect running.app.complete_plan()?.sheet() == again.app.complete_plan()?.sheet()
    }
  }

  expect refusals >= 10 and deep_changes >= 10
}

test "any other line with a time counts, even if it mentions an act, and a comment doesn't" {
  (line, yuki) = each(
    ("# Act II (46m30s)", "dead end"),
    ("Prelude to Act II (2m)", "4 changes"),
    ("Action replay (2m)", "4 changes"),
    ("Act II opens (2m): Hilarion", "4 changes"),
  )
  file = samples.giselle.utf8_lossy().replace("At the grave", "{line}\nAt the grave")
  expect names_on(frame_after(from("Interval", file) + "\r\r", file))
    == ["Ruth Adeyemi 1 change", "Clara Voss 4 changes", "Yuki Tanaka {yuki}"]
}
