// A Session runs the view with no terminal.
import ./ballet_file
import ./samples

const up = "\x1b[A"
const down = "\x1b[B"
const left = "\x1b[D"
const right = "\x1b[C"
const home = "\x1b[H"

// Returns the frame after these keys are typed.
fn frame_after(keys: Str, file: Str = samples.swan_lake) -> tui.Frame {
  var app = App.new(ballet_file.parse(file)), session = ui.Session.new((80, 24))
  session.send_keys(keys)
  session.render((edit provider) => with ui.View = edit provider { show(edit app) })
}

// The lines below the top border of the first panel.
fn panel_lines(frame: tui.Frame) -> List<Text> {
  lines = frame.text().lines().map(line => copy line)
  top = lines.find_where(line => line.starts_with("╭")) else panic("there's no panel")
  copy lines[top + 1..]
}

// The rows of the list of replacements that are in view, without the scroll bar.
fn names_on(frame: tui.Frame) -> List<Text> {
  var rows = List<Text>()
  for line in panel_lines(frame).map(each => each.replace("┃", "│")) {
    (row, _) = (line.strip_prefix("│") else break).cut_text("│")
    if not row.is_blank() { rows.push(row.words().list().join(" ")) }
  }

  rows
}

test "a scene that's numbered as No. 3 counts" {
  file = "{samples.small_ballet}\nNo. 3 Lakeside (25m): Odette, Prince, Swan"
  expect names_on(frame_after("\r\r", file)) == ["Bea 2 changes"]
}

test "any other line that starts with # is a comment" {
  file = each(
    "{samples.small_ballet}\n# 3 minutes were cut here",
    "{samples.small_ballet}\n#Lakeside (25m): Odette, Swan",
    samples.small_ballet.replace("[Casting]", "[Casting]\n#1 cast"),
  )
  expect names_on(frame_after("\r\r", file)) == ["Bea 1 change"]
}

test "a scene that lists its roles may be named after one" {
  file = "{samples.small_ballet}\nOdette (25m): Odette, Prince, Swan"
  expect names_on(frame_after("\r\r", file)) == ["Bea 2 changes"]
}

test "an interval's name may mention a role" {
  name = each("Swan costumes are fetched", "Odette's variation")
  expect names_on(frame_after("\r\r", "{samples.small_ballet}\n{name} (2m)")) == ["Bea 1 change"]
}

// The keys that choose the line of this name.
fn from(name: Str, file: Str) -> Text {
  scenes = ballet_file.parse(file).ballet.scenes
  line = scenes.find_where(scene => scene.name == name) else panic("no line is called {name}")
  "r{home}{down.repeat(line + 1)}\r"
}

test "any other line with a time counts, even if it mentions an act, and a comment doesn't" {
  (line, yuki) = each(
    ("# Act II (46m30s)", "dead end"),
    ("Prelude to Act II (2m)", "4 changes"),
    ("Action replay (2m)", "4 changes"),
    ("Act II opens (2m): Hilarion", "4 changes"),
  )
  file = samples.giselle.utf8_lossy().replace("At the grave", "{line}\nAt the grave")
  expect names_on(frame_after(from("Interval", file) + "\r\r", file))
    == ["Ruth Adeyemi 1 change", "Clara Voss 4 changes", "Yuki Tanaka {yuki}"]
}
