// Choosing the line that's about to start, and covering the rest of the evening from there.
import ../ballet_file
import ../model
import ../samples
import ./driver { Running, backspace, down, giselle_from, home, left, right }

type Action = choose(u8) | look(u8) | longer | shorter | mark(u8) | descend(u8)
type Actions = List<Action> where it.size <= 12

test "r lists every line with its length, and the current choice is selected" {
  var running = Running()
  screen = running.press("r")
  expect screen.rows() == ["Before the curtain", "Palace 10m", "Scene change 2m30s", "Lakeside 20m"]
  expect screen.selection() == "Before the curtain"
  expect running.press("{down}{down}{each("\r", right)}r").selection() == "Scene change 2m30s"
}

test "a line of 0s takes no time" {
  file = samples.giselle.utf8_lossy().replace("At the grave (3m30s)", "At the grave (0s)")
  expect Running(file).press("r").rows().has("At the grave no time")
}

test "choosing a line or going back returns to the dancers, and whoever is out stays out" {
  (key, line) = each(
    ("\r", "From: Scene change (after Palace)"),
    (right, "From: Scene change (after Palace)"),
    (left, "From: Palace"),
    (backspace, "From: Palace"),
  )
  var running = Running()
  running.mark("Gia")
  running.choose_line("Palace")
  screen = running.press("r{down} {key}")
  expect screen.words().starts_with("Swan Lake Out: Gia {line} ╭ Who is out?")
  expect screen.selection() == "OUT Gia Queen"
}

test "r works only in the list of dancers" {
  var running = Running()
  expect running.press("").words().contains("r scenes")
  deeper = running.press("\r".repeat(each(1..=5))).words()
  expect running.press("r").words() == deeper and not deeper.contains("r scenes")
}

test "after the mad scene, Ruth can finish Giselle with one change" {
  var running = giselle_from("Interval", out: "Alina Moreau")
  expect running.press("\r\r").rows()
    == ["Ruth Adeyemi 1 change", "Clara Voss 4 changes", "Yuki Tanaka dead end"]
  expect running.print("\r") == """
    Giselle, Friday evening
    CAST CHANGES

    From: Interval (after The mad scene)
    Not dancing: Alina Moreau

    ROLE     DANCED BY     IN PLACE OF   FIRST ON IN
    Giselle  Ruth Adeyemi  Alina Moreau  The Wilis rise

    Every other role is danced as billed.

    """
}

test "only the scenes still to come decide who can double, and who needs a rehearsal" {
  var running = Running(samples.second_act)
  running.choose_line("Interval")
  expect running.press("\r\r").rows() == ["Bea 1 change"]
  expect running.press("\r").sheet()[6..9]
    == ["ROLE    DANCED BY  IN PLACE OF  FIRST ON IN", "Odette  Bea        Ada          Lament", ""]
}

test "an explanation gives only the clash that's still to come" {
  (before, after, reason) = each(
    ("Search (5m)", "Search (4m59s)", "4m59s between Lament and Flight."),
    ("Prince\nFlight (4m): Swan", "Prince, Odette", "Bea hasn't rehearsed with Carl."),
  )
  var running = Running(samples.second_act.replace(before, after))
  running.choose_line("Interval")
  screen = running.press("\r\r")
  expect screen.rows() == ["Bea dead end"]
  explained = screen.words().cut_text("Bea as Odette").1 else panic("there's no explanation")
  expect explained.replace("│ ", "").contains(reason) and not explained.contains("Lakeside")
}

test "those who are too late can't be opened, and the explanation has the times" {
  var running = giselle_from("Interval", out: "Alina Moreau")
  expect running.press("\r\r{down}{down}\r").selection() == "Myrtha nobody free"
  screen = running.press("\r" + each("", down))
  expect screen.rows() == ["Clara Voss too late", "Ines Duarte too late"]
  expect screen.words()
    .contains("Dressing for Myrtha takes 25m, and there's 23m30s before The Wilis rise.")
  expect screen.words().contains("It would take 2 more minutes of hold.")
  expect running.press(each("\r", right)).text() == screen.text()
}

test "the first line isn't the same as before the curtain" {
  var running = giselle_from("Village morning", out: "Sami Kader")
  expect running.press("\r\r").rows() == ["Luca Ferri too late", "Jonah Weiss too late"]
  expect running.press("{left}{left}{"+".repeat(8)}\r\r").selection() == "Jonah Weiss 1 change"
  expect running.print("\r").contains("\n\nFrom: Village morning\nCurtain held: 8m\nNot dancing:")
}

test "with no hold, there's no time to dress for the chosen line" {
  expect giselle_from("Village morning", out: "Sami Kader")
    .press("\r\r")
    .words()
    .contains("Dressing for Wilfred takes 8m, and there's no time before Village morning.")
}

test "a role that was never cast needs its dressing time too" {
  var running = Running(samples.second_act.replace("Prince: Carl", "Prince:"))
  running.mark("Ada")
  running.choose_line("Search")
  expect running.press("\r").selection() == "Prince nobody free"
  for _ in 0..5 {
    expect running.press("\r").rows() == ["Carl too late"]
    _ = running.press("{left}{left}+\r")
  }

  expect running.print("\r\r").contains("\nPrince  Carl       (not cast)   Search\n")
}

// This follows README.md's advice for when a second dancer is hurt.
test "an earlier change can be put in the casting, if a role that it clashes with is left uncast" {
  changed = samples.giselle.utf8_lossy().replace("Giselle: Alina Moreau", "Giselle: Ruth Adeyemi")
  expect ballet_file.parse(changed) fails ballet_file.Mistake { .. }

  var running = Running(changed.replace("Berthe: Ruth Adeyemi", "Berthe:"))
  running.mark("Alina Moreau")
  running.mark("Sami Kader")
  running.choose_line("The Wilis rise")
  expect running.press("\r").rows() == ["Wilfred 2 understudies"]
}

test "whatever was chosen before, holding Enter prints the best sheet for the last line and hold" (
  seed: u64,
  actions: Actions,
) {
  set_time_limit(120s)
  billed = each(model.small_chain(seed), model.crowded_chain(seed)).billed
  var running = Running.of(billed)
  var evening = model.Evening { billed, out: [], line: 0, hold: 0 }
  rows = billed.ballet.scenes.size
  running.choose_line_at(0)
  for action in actions {
    match action {
      :choose(row) => {
        (evening.line, evening.hold) = (Int(row) % rows, 0)
        running.choose_line_at(evening.line)
      }
      :look(row) => _ = running.press("r{home}{down.repeat(Int(row) % rows)}{left}")
      :longer => {
        evening.hold += 1
        _ = running.press("+")
      }
      :shorter => {
        evening.hold = max(evening.hold - 1, 0)
        _ = running.press("-")
      }
      :mark(row) => running.mark_at(Int(row) % 8)
      :descend(depth) => _ = running.press("\r".repeat(Int(depth) % 8) + left.repeat(8))
    }
  }

  _ = running.press("\r".repeat(2 * billed.dancers.size + 1) + "p")
  evening.out = running.app.out
  fewest = evening.fewest_changes(Map())
  expect (running.app.to_print is none) == (fewest is none)
  sheet = running.app.to_print?.sheet() else return
  announced = evening.cast_on_sheet(sheet)
  expect evening.can_go_on(announced)
  expect announced.count((role, dancer) => billed.dancers[role] != dancer) == fewest
  expect sheet.contains("\nFrom: {billed.ballet.scenes[evening.line].name}")
  expect sheet.contains("\nCurtain held: {evening.hold}m\n") == (evening.hold > 0)
}
