// Roles with no scene left: they need no cover, and the screen names them above the sheet.
import /test/large_files
import ../model
import ../samples
import ./driver { Running, Snapshot, down, giselle_from, left }

// The lines that are above the sheet's title.
fn Snapshot.above_sheet(self) -> List<Text> {
  lines = @sheet()
  title = (lines.find("CAST CHANGES") else panic("the sheet isn't in view")) - 1
  lines[..title].filter(line => not line.is_empty())
}

test "a role that's over needs no cover" {
  expect giselle_from("Interval", out: "Ruth Adeyemi").print("\r") == """
    Giselle, Friday evening
    CAST CHANGES

    From: Interval (after The mad scene)
    Not dancing: Ruth Adeyemi

    Every role is danced as billed.

    """
}

// With nothing else to cover, the first Enter marks Ada as out.
test "a role that was never cast needs no cover once it's over" {
  var running = Running(samples.second_act.replace("Prince: Carl", "Prince:"))
  running.choose_line("Flight")
  screen = running.press(each("\r", " \r"))
  expect screen.above_sheet() == ["Odette is over (last on in Lament)"]
  expect screen.sheet()[5..]
    == ["From: Flight (after Search)", "Not dancing: Ada", "", "Every role is danced as billed."]
}

test "once every role is over, everything is covered" {
  var running = Running("{samples.second_act}\nBows (0s)")
  running.choose_line("Bows")
  expect running.press("\r").words().contains("Every role is danced as")
}

test "a role that has been on still counts until its last scene" {
  var running = giselle_from("At the grave", out: "Pavel Orlov", hold: 8)
  expect running.press("\r\r").rows()[0] == "Sami Kader 2 changes"
}

test "a lost scene shows, as a role that's over, but isn't printed" {
  var running = Running(samples.giselle.utf8_lossy().cut_text("Until dawn").0)
  running.mark("Alina Moreau")
  running.choose_line("Hilarion's death")
  expect running.press("\r").above_sheet() == ["Giselle is over (last on in Albrecht's lilies)"]
  expect running.print("") == """
    Giselle, Friday evening
    CAST CHANGES

    From: Hilarion's death (after Albrecht's lilies)
    Not dancing: Alina Moreau

    Every role is danced as billed.

    """
}

test "the roles that are over are those of whoever is out, in the order of the casting" {
  var running = giselle_from("Interval", out: "Ines Duarte")
  running.mark("Ruth Adeyemi")
  expect running.press("\r".repeat(20) + each("", "+")).above_sheet()
    == ["Berthe is over (last on in The mad scene)", "Bathilde is over (last on in The mad scene)"]
}

test "before the curtain, no role is over" {
  var running = Running(samples.giselle.utf8_lossy())
  running.mark("Ines Duarte")
  expect running.press("\r".repeat(20)).above_sheet() == []
}

test "whoever is out, each of their roles is on the sheet or said to be over" {
  set_time_limit(120s)
  var most_over = 0
  for seed in 0..150 {
    whole = if seed % 3 == 0 {
      model.crowded_chain(u64(seed))
    } else {
      model.small_chain(u64(seed))
    }

    (billed, ballet) = (whole.billed, whole.billed.ballet)
    var running = Running.of(billed, size: (80, 50))
    for dancer in whole.out { running.mark_at(Int(dancer)) }
    running.choose_line_at(seed % ballet.scenes.size)
    screen = running.press("++" + "\r".repeat(2 * ballet.roles.size + 1))
    sheet = running.app.complete_plan()?.sheet() else continue

    var notices = List<Text>()
    for role, holder in billed.dancers {
      name = ballet.roles[role].name
      if not whole.out.has(holder else continue) or sheet.contains("\n{name} ") { continue }
      scenes = ballet.scenes.filter(scene => scene.roles.has(role))
      notices.push("{name} is over (last on in {scenes[scenes.size - 1].name})")
    }

    expect screen.above_sheet() == notices and not sheet.contains(" is over")
    most_over = max(most_over, notices.size)
  }

  expect most_over >= 3
}

test "however many roles are over, they and the whole sheet can be read by scrolling" {
  lakeside = "The lakeside, on which the swans come on in a long line from the wings"
  file =
    large_files.corps(30, reach: 0, spare_knows: "").replace("Lakeside", lakeside) + "\nBows (1m)"
  var running = Running(file)
  for row in 0..30 { running.mark_at(row) }
  running.choose_line("Bows")
  var seen = running.press("\r").words()
  expect seen.contains("Swan 0 is over")
  for _ in 0..70 { seen.add(running.press(down).words()) }

  text = seen.replace("│", " ").replace("┃", " ").words().list().join(" ")
  for swan in 0..30 {
    expect text.contains("Swan {swan} is over (last on in {lakeside})")
  }

  expect text.contains("Corps CAST CHANGES") and text.contains("Every role is danced as billed.")

  // The next sheet starts from the top.
  expect running.press("{left}\r").words().contains("Swan 0 is over")
}
