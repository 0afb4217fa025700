// What the screen shows, and what each key does.
import extra/term_ui as ui
import extra/tui { Run, Style }
import ./app { App }
import ./ballet { Ballet, Cue, DancerId, RoleId }
import ./chain { Chain }
import ./outline
import ./plan { SheetParts }
import ./shortlist { Candidate, Shortlist }
import ./wording

const alarm = Style { color: :red, bold: true }
const good = Style { color: :green }
const waiting = Style { color: :yellow }
const muted = Style { dim: true }

const list_width = ui.Length.percent(48)

// The pause between slices of a long search, in which keys are read.
const search_pause = 10ms

// This runs again after every key or timer, so it changes the state only inside a handler.
pub fn show(edit app: App) {
  if app.is_searching() and ui.every("search", search_pause) { app.search_more() }

  show_header(app)
  match app.screen() {
    :company => {
      app.selected_dancer = show_company(app)
      handle_company_keys(edit app)
    }
    :running_order(row) => {
      app.order_row = show_running_order(app.billed.ballet, row)
      handle_running_order_keys(edit app)
    }
    :empty_roles(chain, row) => {
      app.select(show_empty_roles(chain, row))
      handle_descent_keys(edit app)
    }
    :shortlist(chain, opened) => {
      app.select(show_shortlist(chain, opened))
      handle_descent_keys(edit app)
    }
    :sheet(plan) => {
      show_sheet(app.billed.ballet, app.roles_over(), plan.sheet_parts())
      handle_sheet_keys(edit app)
    }
  }

  if ui.is_pressed(:char('q'), help: "quit") { ui.quit() }
  ui.row(padding: (1, 0), () => ui.key_help())
}

// The help line lists a screen's keys in the order that they're handled here.
fn handle_company_keys(edit app: App) {
  if ui.is_pressed(:char(' '), help: "out or in") { app.toggle_out() }
  if ui.is_pressed(:char('r'), help: "scenes") { app.open_running_order() }
  handle_hold_keys(edit app)
  help = if app.is_as_billed() { "this dancer is out" } else { "find cover" }
  if is_open_pressed(help) { app.open() }
}

fn handle_running_order_keys(edit app: App) {
  if is_open_pressed("choose") { app.choose_row() }
  if is_back_pressed() { app.order_row = none }
}

fn handle_descent_keys(edit app: App) {
  handle_hold_keys(edit app)
  if is_open_pressed("open") { app.open() }
  if is_back_pressed() { app.go_back() }
}

fn handle_sheet_keys(edit app: App) {
  handle_hold_keys(edit app)
  if ui.is_pressed(:char('p'), help: "print and quit") {
    app.choose_plan()
    ui.quit()
  }

  if is_back_pressed() { app.go_back() }
}

fn handle_hold_keys(edit app: App) {
  if app.cue is none { return }
  if ui.is_pressed(:char('+'), help: "hold") { app.add_to_hold(1) }
  if ui.is_pressed(:char('-'), help: "less") { app.add_to_hold(-1) }
}

fn is_open_pressed(help: Str) -> Bool { ui.is_pressed(:enter, help: help) or ui.is_pressed(:right) }

fn is_back_pressed() -> Bool {
  ui.is_pressed(:left, help: "back") or ui.is_pressed(:escape) or ui.is_pressed(:backspace)
}

fn show_header(app: App) {
  ballet = app.billed.ballet
  ui.row(gap: 2, padding: (1, 0), () => {
    ui.label(ballet.title, style: Style { bold: true })
    out = if app.out.is_empty() { "" } else { "Out: {wording.dancer_names(ballet, app.out)}" }
    ui.label(out, style: alarm, align: :right, width: :fill)
  })

  if app.cue is some(cue) { show_cue(cue) }
  if app.needs_hold is some(step) and app.levels.last() is some(level) {
    why = wording.why_hold_stays(level.chain.cast.ballet, step)
    ui.column(padding: (1, 0), () => ui.text(why, style: alarm))
  }
}

// A long name wraps, since its end may be all that tells two intervals apart.
fn show_cue(cue: Cue) {
  ui.row(height: :at_most(3), gap: 2, padding: (1, 0), () => {
    ui.text(wording.next_line(cue), style: waiting, width: :fill)
    if wording.hold(cue) is some(held) { ui.label(held, style: alarm) }
  })
}

// Returns the row that's selected now, as each screen with a list does.
fn show_company(app: App) -> Size {
  ballet = app.billed.ballet
  columns = [
    ui.TableColumn { title: "", width: :fixed(3) },
    ui.TableColumn { title: "Dancer", width: :fit },
    ui.TableColumn { title: "Cast as" },
  ]

  var selected = app.selected_dancer
  ui.panel("Who is out?", padding: (1, 0), () => {
    selected = ui.table_list("company", columns, ballet.dancers.size, selected, (row, column) => {
      dancer = DancerId(row)
      match column {
        0 => ui.label(if app.out.has(dancer) { "OUT" } else { "" }, style: alarm)
        1 => ui.label(ballet.dancers[dancer])
        else => ui.label(wording.role_names(ballet, app.billed.roles_of(dancer)))
      }
    })
  })

  selected
}

fn show_running_order(ballet: Ballet, was_selected: Size) -> Size {
  var selected = was_selected
  ui.panel("What is about to start?", padding: (1, 0), () => {
    selected = ui.list("running order", ballet.scenes.size + 1, selected, row => {
      scene = ballet.scenes.get(row - 1) else return ui.label("Before the curtain")
      list_row(scene.name, wording.duration(scene.length), Style {})
    })
  })

  selected
}

// The panel has no padding, so that the table can reach as far as the scroll bar's column.
fn show_sheet(whole: Ballet, roles_over: [RoleId], sheet: SheetParts) {
  notices = roles_over.map(role => wording.role_over(whole, role))
  ui.panel("Everything is covered", border_style: good, () => {
    ui.scroll("sheet", () => {
      ui.column(gap: 1, padding: (1, 0), () => {
        if not notices.is_empty() { ui.text(notices.join("\n"), style: waiting) }
        ui.text(sheet.heading)
      })

      // A row that's too wide is cut, since on a line of its own its end could pass for a change.
      for row in sheet.table.lines() { ui.label(" {row}") }
      ui.column(padding: (1, 0), () => ui.text(sheet.closing))
    })
  })
}

fn show_empty_roles(chain: Chain, was_selected: Size) -> Size {
  roles = chain.cast.empty_roles()
  var selected = was_selected
  ui.row(() => {
    ui.panel("Left empty", width: list_width, padding: (1, 0), () => {
      selected = ui.list("roles", roles.size, selected, row => empty_role_row(chain, roles[row]))
      ui.autofocus("roles")
    })

    show_tree(chain, chain.steps.size, roles[selected])
  })

  role = roles[selected]
  explanation(chain.cast.ballet.roles[role].name, wording.why_empty(chain, role))
  selected
}

fn empty_role_row(chain: Chain, role: RoleId) {
  name = chain.cast.ballet.roles[role].name
  count = chain.understudies(role).count(dancer => chain.obstacle(role, dancer) is none)
  if count == 0 or chain.is_too_late(role) { return list_row(name, "nobody free", alarm) }
  list_row(name, count.with_noun("understudy", "understudies"), Style {})
}

fn show_shortlist(chain: Chain, opened: Shortlist) -> Size {
  var selected = opened.selected
  ballet = chain.cast.ballet
  role_name = ballet.roles[opened.role].name
  ui.row(height: :fill, () => {
    ui.panel("Who could dance {role_name}?", width: list_width, padding: (1, 0), () => {
      if opened.candidates.is_empty() { return ui.label("Nobody.", style: alarm) }
      selected = ui.list("candidates", opened.candidates.size, selected, row => {
        (summary, style) = summarize(opened.candidates[row])
        list_row(ballet.dancers[opened.candidates[row].dancer], summary, style)
      })

      ui.autofocus("candidates")
    })

    show_tree(preview(chain, opened, selected), chain.steps.size, opened.role)
  })

  if opened.candidates.get(selected) is some(candidate) {
    title = "{ballet.dancers[candidate.dancer]} as {role_name}"
    explanation(title, consequences(chain, opened.role, candidate))
  } else {
    why = wording.why_empty(chain, opened.role)
    explanation(role_name, "{why}\nNo other dancer here knows the role.")
  }

  selected
}

// The chain as it would go on from the selected candidate, as far as that's known.
fn preview(chain: Chain, opened: Shortlist, selected: Size) -> Chain {
  :open(search) = (opened.candidates.get(selected) else return chain).prospect else return chain
  if search.outlook is :shortest(found) { found } else { search.start }
}

// The first `taken` steps are the user's own, and the rest are suggestions.
fn show_tree(chain: Chain, taken: Size, current: RoleId) {
  ballet = chain.cast.ballet
  rows = outline.rows(chain)
  title = if taken < chain.steps.size { "The chain (? is a suggestion)" } else { "The chain" }
  ui.panel(title, width: :fill, padding: (1, 0), () => {
    ui.scroll_list("chain", rows.size, at => {
      row = rows[at]
      name = Run { text: ballet.roles[row.role].name, style: Style { bold: row.role == current } }
      filling = match row.step {
        none => Run { text: "empty", style: alarm }
        some(step) if step < taken => Run {
          text: ballet.dancers[chain.steps[step].dancer],
          style: good,
        }
        some(step) => Run { text: "{ballet.dancers[chain.steps[step].dancer]}?", style: waiting }
      }

      runs: List<Run> = [Run { text: row.guide, style: muted }, name, Run { text: ": " }, filling]
      ui.styled_text(runs)
    })
  })
}

fn summarize(candidate: Candidate) -> (Text, Style) {
  match candidate.prospect {
    :too_late => ("too late", alarm)
    :blocked(_) => ("ruled out", muted)
    :open(search) => match search.outlook {
      :shortest(chain) => (chain.steps.size.with_noun("change", "changes"), good)
      :at_least(length) => ("{length} or more?", waiting)
      :dead_end => ("dead end", alarm)
    }
  }
}

fn consequences(chain: Chain, role: RoleId, candidate: Candidate) -> Text {
  match candidate.prospect {
    :too_late => wording.why_too_late(chain, role)
    :blocked(filled) => wording.why_blocked(chain.cast, filled, role, candidate.dancer)
    :open(search) => {
      emptied = search.start.steps[chain.steps.size].emptied
      var lines = emptied.map(other => wording.why_empty(search.start, other))
      if emptied.is_empty() { lines.push("This leaves no other role empty.") }
      match search.outlook {
        :shortest(_) => {}
        :at_least(_) => lines.insert(0, "Still looking for a way to cover everything.")
        :dead_end => lines.insert(0, "There's no way to cover everything from here.")
      }

      lines.join("\n")
    }
  }
}

fn list_row(name: Str, note: Str, note_style: Style) {
  ui.row(gap: 1, () => {
    ui.label(name, width: :fill)
    ui.label(note, style: note_style)
  })
}

fn explanation(title: Str, text: Str) {
  ui.panel(title, height: :percent(34), padding: (1, 0), () => ui.text(text))
}
