// Types into the built program, PROGRAM, on a terminal of its own, and checks what it draws.
import exec
import io
import net
import settings
import tasks
import extra/tui

const giselle: [u8] = embed "../examples/giselle.txt"
const long_evening: [u8] = embed "../examples/long-evening.txt"

const down = "\x1b[B"

// Plays the program's output on `screen`, which is a terminal emulator, until that shows `text`.
fn wait_for(terminal: net.Conn, edit screen: tui.Pane, text: Str) {
  while not screen.frame(0).text().contains(text) {
    output = tasks.limit_waits(30s, () => terminal.next()) catch _ { none }
    _ = screen.push(output else panic("it didn't show {text}, but {screen.frame(0).text()}"))
  }
}

// Runs the program on this ballet. Each step is the keys to press, and the text to wait for.
fn play(ballet: [u8], steps: [(Str, Str)]) {
  program = settings.program("PROGRAM") else panic("PROGRAM isn't set")
  options = exec.Start {
    input: :terminal,
    output: :terminal,
    rows: 24,
    columns: 80,
    input_permit: exec.any_input(),
  }

  io.save("ballet.txt", ballet)
  :started(child) = exec.start("{program} ballet.txt", options) else panic("it didn't start")
  terminal = Exec.stream(child, :input) else panic("it has no terminal")
  var screen = tui.Pane.new(80, 24, 0)
  for (keys, awaited) in steps {
    terminal.add(keys.bytes)
    wait_for(terminal, edit screen, awaited)
  }

  // Read to the end, since it can't end while the terminal's buffer is full.
  while tasks.limit_waits(30s, () => terminal.next()) is not none {}
  if not exec.wait_for_end(child) is :exited(0) { panic("it didn't end cleanly") }
}

// More swans than any stage holds. Each dancer knows the ten places on either side of her own, and
// the only spare dancer is at the far end.
fn huge_corps() -> Text {
  swans = List.filled_by(120, place => "Swan {place}")
  var ballet = "Corps\n[Dancers]\n"
  for place in 0..swans.size {
    known = swans[max(place - 10, 0)..min(place + 11, swans.size)]
    ballet.add("Dancer {place}: {known.join(", ")}\n")
  }

  ballet.add("Spare: Swan 119\n[Casting]\n")
  for place, swan in swans { ballet.add("{swan}: Dancer {place}\n") }
  ballet.add("[Costume changes]\n5m: {swans.join(", ")}\n")
  ballet + "[Running order]\nLakeside (20m): {swans.join(", ")}\n"
}

// Four cygnets in a line, and 24 swans. Ann can only be spared for the swans if Dot and Eve have
// rehearsed.
fn swan_lake(also_rehearsed: Str) -> Text {
  swans = List.filled_by(24, place => "Swan {place}").join(", ")
  cygnets = List.filled_by(4, place => "Cygnet {place}").join(", ")
  var ballet = "Swan Lake\n"
  for place in 0..24 {
    ballet.add("[Casting]\nSwan {place}: Woman {place}\n[Dancers]\nWoman {place}: {swans}\n")
  }

  ballet + """
    Ann: {cygnets}, {swans}
    {["Bea", "Cat", "Dot", "Eve", "Fay"].map(woman => "{woman}: {cygnets}").join("\n")}
    [Casting]
    Cygnet 0: Ann\nCygnet 1: Bea\nCygnet 2: Cat\nCygnet 3: Dot
    [Partnered roles]
    Cygnet 0 & Cygnet 1\nCygnet 1 & Cygnet 2\nCygnet 2 & Cygnet 3
    [Rehearsed]
    Ann & Bea\nBea & Cat\nCat & Dot\nEve & Fay\n{also_rehearsed}
    [Costume changes]
    5m: {swans}, {cygnets}
    [Running order]
    Lakeside (25m): {swans}, {cygnets}
    """
}

fn main() {
  play(giselle, [
    ("", "Who is out?"),
    ("\r\r", "4 changes"),
    ("\r\r\r\r\r\r\r", "Everything is covered"),
    ("p", "\nWili 1   Elif Demir   Noor Haddad   The Wilis rise"),
  ])
  play(huge_corps(), [("", "Who is out?"), ("\r\r", "13 changes"), ("q", "")])
  play(long_evening, [
    ("", "Who is out?"),
    ("{down.repeat(18)} \r\r", "Woman 1 as Swan 19"),
    ("q", ""),
  ])
  play(giselle, [
    ("", "Who is out?"),
    (" r{down.repeat(7)}\r++", "Curtain held: 2m"),
    ("\r\r", "1 change"),
    ("\r", "Everything is covered"),
    ("p", "\nGiselle  Ruth Adeyemi  Alina Moreau  The Wilis rise"),
  ])
  play(huge_corps(), [
    ("", "Who is out?"),
    ("r{down}\r\r\r", "too late"),
    ("\x7f\x7f{"+".repeat(61)}", "Curtain held: 60m"),
    ("\r\r", "13 changes"),
    ("q", ""),
  ])
  play(long_evening, [
    ("", "Who is out?"),
    ("{down.repeat(18)} r{down.repeat(8)}\r", "From: Scene 8 (after Scene 7)"),
    ("\r\r", "Woman 1 as Swan 19"),
    ("q", ""),
  ])
  play(giselle, [
    ("", "Who is out?"),
    (" r{down.repeat(7)}\r\r\r{down}{down}\r\r", "2 more minutes"),
    ("++", "4 changes"),
    ("\r\r\r\r\r-", "Clara Voss needs this hold"),
    ("p", "Curtain held: 2m\nNot dancing: Alina Moreau\n"),
  ])
  play(huge_corps(), [
    ("", "Who is out?"),
    ("r{down}\r\r\r", "too late"),
    ("+++++", "13 changes"),
    ("\r+", "Curtain held: 6m"),
    ("\x7f", "13 changes"),
    ("q", ""),
  ])
  play(swan_lake(""), [("", "Who is out?"), ("\r\r", "no way to cover everything"), ("q", "")])
  play(swan_lake("Dot & Eve"), [("", "Who is out?"), ("\r\r", "4 changes"), ("q", "")])
  play(giselle.utf8_lossy().cut_text("Until dawn").0, [
    ("", "Who is out?"),
    (" r{down.repeat(11)}\r\r", "Giselle is over (last on in Albrecht's lilies)"),
    ("p", "Not dancing: Alina Moreau\n\nEvery role is danced as billed."),
  ])
}
