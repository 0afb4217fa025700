// These tests run the real main on a fake terminal. Time is simulated, so waiting takes no time.
import sockets { FakeSignals }
import system { FakeDisk, FakeEnv, FakeLog, FakeStdin, FakeStdout }
import unix { FakeTerminal }
import ./samples

fn disk_with_ballet() -> FakeDisk {
  var disk = FakeDisk.new()
  disk.files["ballet.txt"] = copy samples.swan_lake.bytes
  disk
}

with Env = FakeEnv { vars: Map(), arguments: ["ballet.txt"] },
  Fs, Disk = disk_with_ballet(),
  Log = FakeLog.new(),
  Signals = FakeSignals.new(),
  Stdin = FakeStdin { input: [], stays_open: true },
  Stdout, Console = FakeStdout.new(),
  Terminal = FakeTerminal.new()

fn end_small_ballet_with(line: Str) {
  Fs.files["ballet.txt"] = concat([samples.small_ballet, "\n{line}\n"])
}

fn edit_ballet(before: Str, after: Str) {
  file = Fs.files["ballet.txt"].utf8_lossy()
  expect file.contains(before)
  Fs.files["ballet.txt"] = file.replace(before, after).into_bytes()
}

fn edit_giselle(before: Str, after: Str) {
  Fs.files["ballet.txt"] = copy samples.giselle
  edit_ballet(before, after)
}

// Expects the file to be refused, and returns the message.
fn refusal() -> Text {
  Stdin.after(1s, "q")
  expect main() == 1 and Stdout.out == "" and Log.lines.size == 1
  Log.lines[0]
}

test "q quits, and the terminal is put back" {
  // If the q were lost, the program would rightly keep running.
  run_as_written()
  Stdin.after(1s, " ")
  Stdin.after(2s, "q")
  expect main() == 0 and Terminal.mode is :normal
  expect Stdout.out.contains("Who is out?")
}

test "Ctrl-C isn't a success" {
  run_as_written()
  Stdin.after(1s, "\x03")
  expect main() == 130
}

test "the terminal is put back after SIGTERM" {
  run_as_written()  // If the signal were lost, the program would rightly keep running.
  Signals.after(1s, :term)
  _ = main()
  expect Terminal.mode is :normal and Signals.exit_signal == :term
}

test "it says so if there's no terminal" {
  Terminal.attached = false
  expect main() == 1 and Log.lines.any(line => line.contains("can't use the terminal"))
}

test "p prints the sheet, once the screen has closed" {
  run_as_written()
  Terminal.has_piped_output = each(false, true)
  Stdin.after(1s, "\r\r\r\r\rp")
  expect main() == 0 and Terminal.mode is :normal
  expect Stdout.out.ends_with("""
    Swan Lake
    CAST CHANGES

    Not dancing: Ada

    ROLE    DANCED BY  IN PLACE OF  FIRST ON IN
    Odette  Bea        Ada          Lakeside
    Swan    Eve        Bea          Lakeside

    Every other role is danced as billed.

    """)
}

test "rows that are too wide for the screen are printed whole" {
  run_as_written()
  Fs.files["ballet.txt"] = samples.giselle_with_long_names().into_bytes()
  Stdin.after(1s, "\r".repeat(10) + "p")
  expect main() == 0
  expect Stdout.out.ends_with("""
    Giselle  Marianela Nunez Tanaka  Alexandra Ansanelli-Moreau  Village morning
    Myrtha   Clara Voss              Marianela Nunez Tanaka      Entrance of Myrtha and the Wilis
    Moyna    Noor Haddad             Clara Voss                  Entrance of Myrtha and the Wilis
    Wili 1   Elif Demir              Noor Haddad                 Entrance of Myrtha and the Wilis

    Every other role is danced as billed.

    """)
}

test "nothing is printed while a role is empty, or after q" {
  run_as_written()
  Stdin.after(1s, each("p\rp\rp\rp\rp", "\r\r\r\r\r"))
  Stdin.after(2s, "q")
  expect main() == 0 and not Stdout.out.contains("danced as billed.\n")
}

test "a wrong command line exits with 2" {
  run_as_written()
  Env.arguments.clear()
  expect main() == 2
}

test "a sheet that can't be written isn't a success" {
  run_as_written()
  Terminal.has_piped_output = true
  Stdin.after(1s, "\r\r\r\r\rp")
  Stdout.lost = true
  expect main() == 1 and Log.lines.any(line => line.contains("can't print the changes"))
}

test "a missing file is reported" {
  run_as_written()
  Fs.files.clear()
  expect refusal() == `understudy: "ballet.txt": no such file or folder`
}

test "a mistake in the file is reported with its line" {
  run_as_written()
  Fs.files["ballet.txt"] = copy samples.swan_lake.replace("Swan: Bea", "Swan: Bee").bytes
  expect refusal() == "understudy: line 6: Bee isn't listed under [Dancers]"
}

test "a scene that's numbered with # is refused" {
  run_as_written()
  end_small_ballet_with("#3 Lakeside (25m): Odette, Prince, Swan")
  expect refusal()
    == "understudy: line 17: this could be a scene or a comment. "
      + "Number a scene as No. 3, or put a space after the # of a comment"
}

test "a scene that's named by its roles, and lists none, is refused" {
  run_as_written()
  (line, role) = each(
    ("Odette, Prince, Swan (25m)", "Odette"),
    ("odette & swan (25m)", "Odette"),
    ("Odette and the hunters (25m)", "Odette"),
    ("Swan (25m)", "Swan"),
    ("Swan (25m):", "Swan"),
  )
  end_small_ballet_with(line)
  expect refusal()
    == "understudy: line 17: {role} is a role, but this line lists no roles. "
      + "Put a scene's roles after its time, as in Lakeside (25m): {role}"
}

test "an act's heading in the running order is refused" {
  run_as_written()
  heading = each("Act II (46m30s)", "ACT 2 (46m30s)", "Act 2 - The forest (46m30s):", "Act II")
  edit_giselle("At the grave", "{heading}\nAt the grave")
  expect refusal()
    == "understudy: line 70: this line begins with Act, and lists no roles after a time. "
      + "Write a heading as a comment, as in # Act II"
}

test "a dancer who is listed again with other spacing is refused" {
  run_as_written()
  name = "Clara{each("\u{a0}", "  ", "\u{200b} ")}Voss"
  edit_giselle("Wilfred, Duke\n", "Wilfred, Duke\n{name}: Zulme\n")
  expect refusal() == "understudy: line 41: {name} is listed twice"
}

test "a file that has lost [Partnered roles] is refused at its first rehearsed pair" {
  run_as_written()
  edit_giselle("[Partnered roles]\nGiselle & Albrecht\nPeasant girl & Peasant boy\n", "")
  expect refusal()
    == "understudy: line 44: this pair has rehearsed, but there's no [Partnered roles] heading. "
      + "Add that heading, which may be left empty"
}

test "any other mistake is reported before a missing [Partnered roles]" {
  run_as_written()
  edit_giselle("[Partnered roles]\nGiselle & Albrecht\nPeasant girl & Peasant boy\n", "")
  edit_ballet("Until dawn (19m): Giselle", "Until dawn (19m): Gisele")
  expect refusal() == "understudy: line 71: Gisele isn't listed under [Casting]"
}

test "a name with & can only come second in a pair" {
  run_as_written()
  edit_giselle("Peasant boy", "Peasant & friend")
  if each(false, true) {
    edit_ballet("Peasant girl & Peasant & friend", "Peasant & friend & Peasant girl")
    expect refusal() == "understudy: line 44: Peasant isn't listed under [Casting]"
  } else {
    Stdin.after(1s, "q")
    expect main() == 0 and Stdout.out.contains("Peasant & friend")
  }
}

test "a file that isn't UTF-8 is refused" {
  run_as_written()
  file = samples.giselle.utf8_lossy().replace("Ines", "Inès")
  Fs.files["ballet.txt"] = file.char_list().map(char => u8(Int(char)))  // as Latin-1
  expect refusal() == `understudy: "ballet.txt": it isn't UTF-8 text`
}
