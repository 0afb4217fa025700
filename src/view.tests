// A Session runs the view with no terminal.
import ./ballet_file
import ./samples

const down = "\x1b[B"

// Returns the frame after these keys are typed.
fn frame_after(keys: Str, file: Str = samples.swan_lake) -> tui.Frame {
  var app = App.new(ballet_file.parse(file)), session = ui.Session.new((80, 24))
  session.send_keys(keys)
  session.render((edit provider) => with ui.View = edit provider { show(edit app) })
}

fn screen_after(keys: Str) -> Text { frame_after(keys).text() }

test "the company is listed with their roles" {
  screen = screen_after("")
  expect screen.contains("Swan Lake") and screen.contains("Ada    Odette")
}

test "Space marks a dancer as out, or back in" {
  expect screen_after(" {down} ").contains("Out: Ada, Gia")
  expect screen_after(" ").contains("OUT Ada")
  expect not screen_after("  ").contains("Out:")
}
