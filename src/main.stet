// understudy FILE
//
// Opens a ballet's cast into chains of understudies, and prints the changes for the stage door.
import cli
import io
import screen_io { ScreenIo }
import system
import terminal
import extra/term_ui as ui
import ./app { App }
import ./ballet_file
import ./plan { Plan }
import ./view

// Finds who can step in when a dancer is out. FILE has the casting, the roles that each dancer
// knows, the rehearsed partnerships and the running order.
data Options { file: cli.File }

Options is cli.Cli { file as "FILE" }

// How long the program has to finish after a signal such as SIGTERM.
const time_to_stop = 5s

// Takes over the terminal, runs the view until it ends, and then puts the terminal back.
fn run_on_screen(edit app: App) -> ui.Ending {
  (ending, received) = terminal.full_screen(time_to_stop, screen => with ScreenIo = screen.io() {
    ui.run(edit app, (edit draft, edit provider) => with ui.View = edit provider {
      view.show(edit draft)
    })
  })

  // If a signal stopped the program, it exits by that signal once main has returned.
  if received is some(signal) { Signals.exit_with_signal(signal) }
  ending
}

fn print_sheet(chosen: Plan) {
  claim if succeeds { io.printed() == chosen.sheet().bytes }

  io.write_stdout(chosen.sheet())
}

fn main() -> u8 {
  // Apart from --help and the screen, all that's printed is one plan's sheet.
  claim never uses Stdout except [cli.read, cli.report, run_on_screen, print_sheet]
  claim print_sheet.calls.size <= 1

  options = cli.read<Options>("understudy") catch e { return cli.report(e) }
  text = io.read_text(options.file.path()) catch e { return io.report(1, "understudy: {e}") }
  billed = ballet_file.parse(text) catch e {
    return io.report(1, "understudy: line {e.line_number}: {system.unquoted_line(e.message)}")
  }

  var app = App.new(billed)

  // The screen is drawn on the terminal even if the sheet is going to a file or a printer.
  ending = terminal.take_over_output(() => run_on_screen(edit app)) catch e {
    return io.report(1, "understudy: can't use the terminal: {e}")
  }

  if ending is :interrupted { return 130 }  // as a shell reports Ctrl-C

  chosen = app.to_print else return 0
  print_sheet(chosen) catch e {
    return io.report(1, "understudy: can't print the changes: {e}")
  }

  0
}
