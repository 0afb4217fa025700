// Runs the view with no terminal, and reads what it shows. The screen's tests are beside this file,
// one subject to a file, and they all drive it through a `Running`.
import extra/term_ui as ui
import extra/tui
import ../app { App }
import ../ballet { Hold }
import ../ballet_file
import ../cast { Cast }
import ../samples
import ../view

// What a terminal sends for these keys. Enter is "\r".
pub const up = "\x1b[A"
pub const down = "\x1b[B"
pub const left = "\x1b[D"
pub const right = "\x1b[C"
pub const home = "\x1b[H"
pub const end = "\x1b[F"
pub const escape = "\x1b"  // It has to be the last of its keys, or it means Alt.
pub const backspace = "\x7f"

pub data Running { app: App, session: ui.Session }

pub fn Running.new(file: Str = samples.swan_lake) -> Running { Running.of(ballet_file.parse(file)) }

pub fn Running.of(take billed: Cast, size: (Int, Int) = (80, 24)) -> Running {
  Running { app: App.new(billed), session: ui.Session.new(size) }
}

// Returns the Giselle example, still on the list of dancers, with a dancer out and a line chosen.
pub fn giselle_from(line: Str, out: Str, hold: Hold = 0) -> Running {
  var running = Running(samples.giselle.utf8_lossy())
  running.mark(out)
  running.choose_line(line)
  _ = running.press("+".repeat(hold))
  running
}

// Types these keys, and returns what's on the screen after the last.
pub fn Running.press(edit self, keys: Str) -> Snapshot {
  @session.send_keys(keys)
  frame = @session.render((edit provider) => with ui.View = edit provider { view.show(edit @app) })
  Snapshot { frame }
}

// In the list of dancers, moves to this one and presses Space.
pub fn Running.mark(edit self, name: Str) {
  dancers = @app.billed.ballet.dancers
  @mark_at(dancers.find_where(each => each == name) else panic("nobody is called {name}"))
}

pub fn Running.mark_at(edit self, row: Size) { _ = @press("{home}{down.repeat(row)} ") }

// From the list of dancers, opens the running order and chooses this line.
pub fn Running.choose_line(edit self, name: Str) {
  scenes = @app.billed.ballet.scenes
  @choose_line_at(scenes.find_where(scene => scene.name == name) else panic("no line is {name}"))
}

pub fn Running.choose_line_at(edit self, line: Size) {
  _ = @press("r{home}{down.repeat(line + 1)}\r")
}

// Lets one slice of a search go by, if there is one.
pub fn Running.wait(edit self) -> Snapshot {
  if @session.next_timeout() is some(pause) { @session.advance(pause) }
  @press("")
}

pub fn Running.finish_search(edit self) -> Snapshot {
  while @session.next_timeout() is not none { _ = @wait() }
  expect not @app.is_searching()
  @press("")
}

// Types these keys and then p, and returns what would be printed.
pub fn Running.print(edit self, keys: Str) -> Text {
  _ = @press("{keys}p")
  @app.to_print?.sheet() else panic("there's nothing to print")
}

// What was on the screen at one moment.
pub type Snapshot { frame: tui.Frame }

pub fn Snapshot.text(self) -> Text { @frame.text() }

// Runs of spaces are left out, so that the tests don't depend on the widths of the columns.
pub fn Snapshot.words(self) -> Text { single_spaced(@text()) }

pub fn Snapshot.selection(self) -> Text { single_spaced(ui.highlighted_text(@frame)) }

// The selected dancer, in a ballet whose dancers all have names like Woman 19.
pub fn Snapshot.selected_dancer(self) -> Text { @selection().words().list()[..2].join(" ") }

pub fn Snapshot.help(self) -> Text { @text().lines().last()?.trim() else "" }

// The lines below the top border of the first panel.
pub fn Snapshot.panel_lines(self) -> List<Text> {
  lines = @text().lines().map(line => copy line)
  top = lines.find_where(line => line.starts_with("╭")) else panic("there's no panel")
  copy lines[top + 1..]
}

// The rows of the first panel's list that are in view, without the scroll bar.
pub fn Snapshot.rows(self) -> List<Text> {
  var rows = List<Text>()
  for line in @panel_lines().map(each => each.replace("┃", "│")) {
    (row, _) = (line.strip_prefix("│") else break).cut_text("│")
    if not row.is_blank() { rows.push(single_spaced(row)) }
  }

  rows
}

// The lines inside the sheet's panel, down to the last that isn't blank.
pub fn Snapshot.sheet(self) -> List<Text> {
  var inside = ""
  for line in @panel_lines() {
    inside.add((line.strip_prefix("│ ") else break).trim_suffix("│").trim_end() + "\n")
  }

  inside.trim_end().lines().map(line => copy line)
}

fn single_spaced(text: Str) -> Text { text.words().list().join(" ") }
