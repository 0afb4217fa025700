// Where the selection goes when a list is sorted again, by a search or for a new hold.
import /test/large_files
import ./driver { Running, down, end, giselle_from, home, left, up }

type Move = wait | wait_longer | up | down | home | end | scroll_tree | open_name | open_afresh
type Moves = List<Move> where it.size <= 8

// Marks Woman 19 as out, and opens Swan 19.
fn opened_swan_19() -> Running {
  var running = Running(large_files.long_evening.utf8_lossy())
  running.mark("Woman 19")
  screen = running.press("\r\r").words()
  expect screen.contains("Out: Woman 19") and screen.contains("Who could dance Swan 19?")
  expect screen.contains("or more?")
  running
}

test "a selection that hasn't been touched ends on the shortest chain" {
  set_time_limit(120s)
  var running = opened_swan_19()
  screen = running.finish_search()
  expect screen.selection() == "Woman 1 4 changes" and screen.rows()[0] == screen.selection()
  expect screen.words().contains("Woman 1 as Swan 19")
  expect screen.words().contains("Swan 19: Woman 1?")
  expect running.press("\r").words().contains("Swan 19: Woman 1 │")
}

test "a selection that was moved back to the first row, or opened, stays with its dancer" {
  set_time_limit(120s)
  var running = opened_swan_19()
  before = running.press(each("{down}{up}", "\r{left}"))
  expect running.app.is_searching() and before.rows()[0] == before.selection()
  after = running.finish_search()
  expect after.selected_dancer() == before.selected_dancer()
  expect after.selected_dancer() != "Woman 1"
}

test "the selection is on the first name until it's touched, and then keeps its dancer" (
  moves: Moves,
) {
  set_time_limit(120s)
  var running = opened_swan_19(), kept: Text? = none
  var screen = running.press("")
  for move in moves + [Move.wait_longer] {
    before = screen.selected_dancer()
    screen = match move {
      :wait => running.wait()
      :wait_longer => running.finish_search()
      :up => running.press(up)
      :down => running.press(down)
      :home => running.press(home)
      :end => running.press(end)
      :scroll_tree => running.press("\t{down}\t")
      :open_name => running.press("\r{left}")
      :open_afresh => running.press("{left}\r")
    }

    dancer = screen.selected_dancer()
    if move is :up | :down | :home | :end and dancer != before { kept = dancer }
    if move is :open_name { kept = before }
    if move is :open_afresh { kept = none }

    listed = running.app.levels[0].shortlist else panic("the list is on the screen")
    first = running.app.billed.ballet.dancers[listed.candidates[0].dancer]
    expect dancer == (kept else first)
    if kept is none { expect screen.rows()[0] == screen.selection() }
    expect screen.words().contains("{dancer} as Swan 19")
    expect screen.words().contains("Swan 19: {dancer}?")
  }
}

test "after a new hold, an untouched selection is first, and a moved one has its dancer" {
  var running = giselle_from("Hilarion's death", out: "Pavel Orlov", hold: 7)
  first = running.press("\r\r")
  expect first.rows() == ["Tomas Reyes too late", "Sami Kader too late"]
  expect first.selection() == "Tomas Reyes too late"

  longer = running.press("+")
  expect longer.rows() == ["Sami Kader 1 change", "Tomas Reyes dead end"]
  expect longer.selection() == "Sami Kader 1 change"

  again = running.press("-")
  expect again.text() == first.text() and again.selection() == first.selection()

  moved = running.press("{down}{up}+")
  expect moved.rows() == longer.rows() and moved.selection() == "Tomas Reyes dead end"
}

test "among the empty roles, the selection stays on its role" {
  var running = giselle_from("Village morning", out: "Clara Voss")
  expect running.press("\r{down}").selection() == "Moyna 2 understudies"
  expect running.press(each("+", "++-")).selection() == "Moyna 2 understudies"
}
