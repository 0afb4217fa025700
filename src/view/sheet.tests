// The finished sheet: how it's shown, and what p prints.
import unicode
import /test/large_files
import ../ballet { DancerId }
import ../chain { Chain }
import ../model
import ../samples
import ./driver { Running, down, end, left, right, up }

test "the sheet is shown before it's printed, and the last step can still be undone" {
  var running = Running()
  expect running.press("\r\r\r\r\r").words().contains("Swan Eve Bea Lakeside")
  expect running.press("\r{left}").selection() == "Eve 2 changes"
}

test "a sheet with no changes has no table on the screen" {
  expect Running().press("{down}{down}\r").sheet()
    == ["Swan Lake", "CAST CHANGES", "", "Not dancing: Dot", "", "Every role is danced as billed."]
}

test "a row of the sheet that's too wide for the screen is cut" {
  expect Running(samples.giselle_with_long_names()).press("\r".repeat(10)).sheet() == [
    "Giselle, Friday evening",
    "CAST CHANGES",
    "",
    "Not dancing: Alexandra Ansanelli-Moreau",
    "",
    "ROLE     DANCED BY               IN PLACE OF                 FIRST ON IN",
    "Giselle  Marianela Nunez Tanaka  Alexandra Ansanelli-Moreau  Village morning",
    "Myrtha   Clara Voss              Marianela Nunez Tanaka      Entrance of My…",
    "Moyna    Noor Haddad             Clara Voss                  Entrance of My…",
    "Wili 1   Elif Demir              Noor Haddad                 Entrance of My…",
    "",
    "Every other role is danced as billed.",
  ]
}

test "the sheet's title wraps after 75 columns of 80" {
  title = "Swan ".repeat(14) + "Lakes"
  (mark, rest) = each(("", "CAST CHANGES"), ("!", "Lakes!"))
  file = samples.swan_lake.replace("Swan Lake", title + mark)
  expect Running(file).press("\r".repeat(5)).sheet()[1] == rest
}

test "a long sheet scrolls, and its wide rows are still cut" {
  corps =
    large_files.corps(20, reach: 1, spare_knows: "Swan 19").replace("Lakeside", "Lake".repeat(20))
  screen = Running(corps).press("\r".repeat(41) + end)
  expect screen.words().contains("Swan 19 Spare Dancer 19 LakeLake")
  expect screen.words().contains("Every other role") and not screen.words().contains("CAST")
  expect screen.text().lines().all(line => line.contains("│ Swan") == line.contains("…"))
}

test "at any width, each row of the table has one line, and the other lines lose no word" {
  file = samples.giselle_with_long_names().replace("Clara Voss", each("Clara Voss", "吉田 都 Zoë"))
  var running = Running(file)
  _ = running.press("\r".repeat(10))
  printed = running.app.complete_plan()?.sheet() else panic("everything is covered")
  [title, out, table, last] = printed.split_text("\n\n") else panic("a sheet has four paragraphs")

  for columns in 24..=100 {
    running.session.resize((columns, 40))
    shown = running.press("").sheet().join("\n").split_text("\n\n").map(text => copy text)
    expect shown.size == 4 and shown[2].lines().size == table.lines().size
    expect [shown[0], shown[1], shown[3]].map(text => text.words().list().join(""))
      == [title, out, last].map(text => text.words().list().join(""))

    room = columns - 4  // inside the border and the padding
    for at, row in table.lines() {
      line = shown[2].lines()[at]
      if unicode.display_width(row) <= room {
        expect line == row
      } else {
        expect line.strip_suffix("…") is some(start) and row.starts_with(start.trim_end())
        expect unicode.display_width(line) >= room - 1
      }
    }
  }
}

test "whatever keys are pressed, only a cast that can perform is printed" (
  seed: u64,
  presses: List<u8>,
) {
  keys = ["\r", "\r", "\r", right, down, down, up, left, " ", "\t", "p"]
  billed = each(model.small_chain(seed), model.crowded_chain(seed)).billed
  var running = Running.of(billed, size: each((80, 24), (12, 5)))
  for press in presses.first_items(60) + [0, 0, 0, 0, 0, 0, 0, 10] {
    _ = running.press(keys[press % keys.size])
    app = running.app
    expect running.session.has_quit() == (app.to_print is not none)
    if running.session.has_quit() {
      cast = app.levels[app.levels.size - 1].chain.cast
      dancers = cast.dancers.map(dancer => dancer else panic("a role is empty"))
      expect model.can_perform(cast.ballet, app.out, dancers)
      sheet = app.to_print?.sheet() else panic("there's nothing to print")
      expect model.cast_on_sheet(app.billed, sheet) == dancers
      return
    }
  }
}

test "holding Enter prints the fewest changes that any cast needs, unless there's no such cast" {
  set_time_limit(120s)
  var printed = 0
  for seed in 0..30 {
    billed = model.crowded_chain(u64(seed)).billed
    var running = Running.of(billed)
    _ = running.press(" " + "\r".repeat(2 * billed.dancers.size + 1) + "p")

    fewest = model.fewest_changes_by_backtracking(Chain.new(billed, [DancerId(0)]))
    expect (running.app.to_print is none) == (fewest is none)
    sheet = running.app.to_print?.sheet() else continue
    announced = model.cast_on_sheet(billed, sheet)
    var changes = 0
    for role, dancer in announced { changes += Int(billed.dancers[role] != dancer) }
    expect changes == fewest and model.can_perform(billed.ballet, [DancerId(0)], announced)
    expect sheet.starts_with("Crowded\nCAST CHANGES\n\nNot dancing: Dancer 0\n\n")
    printed += 1
  }

  expect 10 <= printed < 30
}
