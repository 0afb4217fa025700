// What the screen shows, and what each key does.
import extra/term_ui as ui
import extra/tui { Style }
import ./app { App }
import ./ballet { DancerId }
import ./wording

const alarm = Style { color: :red, bold: true }

// This runs again after every key or timer, so it changes the state only inside a handler.
pub fn show(edit app: App) {
  ballet = app.billed.ballet
  ui.row(gap: 2, padding: (1, 0), () => {
    ui.label(ballet.title, style: Style { bold: true })
    out = if app.out.is_empty() { "" } else { "Out: {wording.dancer_names(ballet, app.out)}" }
    ui.label(out, style: alarm, align: :right, width: :fill)
  })

  show_company(edit app)
  if ui.is_pressed(:char('q'), help: "quit") { ui.quit() }
  ui.row(padding: (1, 0), () => ui.key_help())
}

fn show_company(edit app: App) {
  ballet = app.billed.ballet
  columns = [
    ui.TableColumn { title: "", width: :fixed(3) },
    ui.TableColumn { title: "Dancer", width: :fit },
    ui.TableColumn { title: "Cast as" },
  ]

  ui.panel("Who is out?", padding: (1, 0), () => {
    count = ballet.dancers.size
    app.selected_dancer = ui.table_list(
      "company",
      columns,
      count,
      app.selected_dancer,
      (row, column) => {
        dancer = DancerId(row)
        match column {
          0 => ui.label(if app.out.has(dancer) { "OUT" } else { "" }, style: alarm)
          1 => ui.label(ballet.dancers[dancer])
          else => ui.label(wording.role_names(ballet, app.billed.roles_of(dancer)))
        }
      },
    )
  })

  if ui.is_pressed(:char(' '), help: "out or in") { app.toggle_out() }
}
