// Types into the built program, PROGRAM, on a terminal of its own, and checks what it draws.
import exec
import io
import net
import settings
import tasks
import extra/tui
import ./large_files { long_evening }

const giselle: [u8] = embed "../examples/giselle.txt"

const down = "\x1b[B"

// Plays the program's output on `screen`, which is a terminal emulator, until that shows `text`.
fn wait_for(terminal: net.Conn, edit screen: tui.Pane, text: Str) {
  while not screen.frame(0).text().contains(text) {
    output = tasks.limit_waits(30s, () => terminal.next()) catch _ { none }
    _ = screen.push(output else panic("it didn't show {text}, but {screen.frame(0).text()}"))
  }
}

// Runs the program on this ballet. Each step is the keys to press, and the text to wait for.
fn play(ballet: [u8], steps: [(Str, Str)]) {
  program = settings.program("PROGRAM") else panic("PROGRAM isn't set")
  options = exec.Start {
    input: :terminal,
    output: :terminal,
    rows: 24,
    columns: 80,
    input_permit: exec.any_input(),
  }

  io.save("ballet.txt", ballet)
  :started(child) = exec.start("{program} ballet.txt", options) else panic("it didn't start")
  terminal = Exec.stream(child, :input) else panic("it has no terminal")
  var screen = tui.Pane.new(80, 24, 0)
  wait_for(terminal, edit screen, "Who is out?")
  for (keys, awaited) in steps {
    terminal.add(keys.bytes)
    wait_for(terminal, edit screen, awaited)
  }

  // Read to the end, since it can't end while the terminal's buffer is full.
  while tasks.limit_waits(30s, () => terminal.next()) is not none {}
  if not exec.wait_for_end(child) is :exited(0) { panic("it didn't end cleanly") }
}

// More swans than any stage holds, and the only spare dancer is at the far end.
fn huge_corps() -> Text { large_files.corps(120, reach: 10, spare_knows: "Swan 119") }

// Four cygnets in a line, and 24 swans. Ann can only be spared for the swans if Dot and Eve have
// rehearsed.
fn swan_lake(also_rehearsed: [Str]) -> Text {
  rehearsed = ["Ann & Bea", "Bea & Cat", "Cat & Dot", "Eve & Fay"] + also_rehearsed
  large_files.cygnets(4, "", rehearsed, swan_count: 24)
}

fn main() {
  // README.md's first example: holding Enter follows the shortest chain, and p prints it.
  play(giselle, [
    ("\r\r", "4 changes"),
    ("\r\r\r\r\r\r\r", "Everything is covered"),
    ("p", "\nWili 1   Elif Demir   Noor Haddad   The Wilis rise"),
  ])

  // From the interval, a role that's over frees its dancer.
  play(giselle, [
    (" r{down.repeat(7)}\r++", "Curtain held: 2m"),
    ("\r\r", "1 change"),
    ("\r", "Everything is covered"),
    ("p", "\nGiselle  Ruth Adeyemi  Alina Moreau  The Wilis rise"),
  ])

  // A hold that's added partway down a chain lets it be finished, and then can't be shortened.
  play(giselle, [
    (" r{down.repeat(7)}\r\r\r{down}{down}\r\r", "2 more minutes"),
    ("++", "4 changes"),
    ("\r\r\r\r\r-", "Clara Voss needs this hold"),
    ("p", "Curtain held: 2m\nNot dancing: Alina Moreau\n"),
  ])

  // A file that has lost its last scene shows that as a role that's over.
  play(giselle.utf8_lossy().cut_text("Until dawn").0, [
    (" r{down.repeat(11)}\r\r", "Giselle is over (last on in Albrecht's lilies)"),
    ("p", "Not dancing: Alina Moreau\n\nEvery role is danced as billed."),
  ])

  // The largest corps is searched in time.
  play(huge_corps(), [("\r\r", "13 changes"), ("q", "")])

  // So it is from a chosen line, with the longest hold.
  play(huge_corps(), [
    ("r{down}\r\r\r", "too late"),
    ("\x7f\x7f{"+".repeat(61)}", "Curtain held: 60m"),
    ("\r\r", "13 changes"),
    ("q", ""),
  ])

  // And when its list is made again for a new hold, both on the screen and on the way back.
  play(huge_corps(), [
    ("r{down}\r\r\r", "too late"),
    ("+++++", "13 changes"),
    ("\r+", "Curtain held: 6m"),
    ("\x7f", "13 changes"),
    ("q", ""),
  ])

  // A long search goes on with no key pressed, until the shortest chain is selected.
  play(long_evening, [("{down.repeat(18)} \r\r", "Woman 1 as Swan 19"), ("q", "")])

  // So it does from partway through the evening.
  play(long_evening, [
    ("{down.repeat(18)} r{down.repeat(8)}\r", "From: Scene 8 (after Scene 7)"),
    ("\r\r", "Woman 1 as Swan 19"),
    ("q", ""),
  ])

  // Beside a partnered group, a dead end is found without trying every order of the corps.
  play(swan_lake([]), [("\r\r", "no way to cover everything"), ("q", "")])

  // So is the chain, if the group can spare a dancer.
  play(swan_lake(["Dot & Eve"]), [("\r\r", "4 changes"), ("q", "")])
}
