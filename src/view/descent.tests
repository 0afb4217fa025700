// Going down a chain and back: the empty roles, a role's list, the explanations and the tree.
import /test/large_files
import ../samples
import ./driver { Running, down, end, escape, left }

test "opening a role lists its replacements, shortest chain first" {
  var running = Running()
  expect running.press("\r\r").selection() == "Bea 2 changes"
  expect running.press(down).selection() == "Dot 3 changes"
  expect running.press(down).selection() == "Gia dead end"
}

test "a replacement comes with the reasons for the roles it leaves empty" {
  (row, reason) = each(
    (0, "Bea can't keep Swan: Odette and Swan share the stage in"),
    (1, "Carl can't keep Prince: Dot hasn't rehearsed with Carl."),
    (2, "Gia can't keep Queen: changing into Odette takes 5m"),
  )
  expect Running().press("\r\r{down.repeat(row)}").words().contains(reason)
}

test "opening a replacement shows those roles, until everything is covered" {
  var running = Running()
  expect running.press("\r\r\r").selection() == "Swan 1 understudy"
  expect running.press("\r").selection() == "Eve 2 changes"
  expect running.press("\r").words().contains("Everything is covered")
}

test "of several empty roles, the selected one is explained and opened" {
  var running = Running()
  running.mark("Ada")
  running.mark("Bea")
  screen = running.press("\r{down}")
  expect screen.selection() == "Swan 1 understudy" and screen.words().contains("Bea is out.")
  expect running.press("\r").words().contains("Who could dance Swan?")
  expect running.press(left).selection() == "Swan 1 understudy"
}

test "a dead end can be opened, to see where it ends" {
  var running = Running()
  expect running.press("\r\r{down}{down}\r").selection() == "Queen nobody free"
  expect running.press("\r\r").words().contains("No other dancer here knows the role.")
}

test "someone who would undo an earlier step can't be opened" {
  file = samples.swan_lake.replace("Dot: Odette", "Dot: Odette, Prince")
  screen = Running(file).press("\r\r{down}\r\r{down}\r").words()
  expect screen.contains("Dot ruled out") and screen.contains("would undo the choice for Odette")
}

test "going back undoes one opening, and keeps the selection" {
  expect Running().press("\r\r{down}\r\r{left}").selection() == "Prince 1 understudy"
  expect Running().press("\r\r{down}\r\r{left}{left}").selection() == "Dot 3 changes"
  expect Running().press("\r\r{left}{left}{left}").selection() == "OUT Ada Odette"
}

test "Esc goes back as far as the list of dancers, and doesn't quit" {
  var running = Running(samples.giselle.utf8_lossy())
  expect running.press("\r\r\r").rows() == ["Myrtha 2 understudies"]
  expect running.press(escape).words().contains("Who could dance Giselle?")
  expect running.press(escape).rows() == ["Giselle 3 understudies"]

  company = running.press(escape)
  expect company.words().contains("Out: Alina Moreau ╭ Who is out?")
  expect running.press(escape).text() == company.text() and not running.session.has_quit()
}

test "a long search goes on while the list is showing" {
  var running = Running(large_files.corps(48, reach: 8, spare_knows: "Swan 47"))
  expect running.press("\r\r").words().contains("Dancer 8 7 or more?")
  screen = running.finish_search().text()
  expect screen.contains("7 changes") and not screen.contains("or more?")
}

test "the tree suggests the shortest way on from the selected replacement" {
  screen = Running().press("\r\r{down}").words()
  expect screen.contains("Odette: Dot?") and screen.contains("└ Prince: Finn?")
  expect screen.contains("└ Jester: Carl?")
}

test "the tree shows the steps that have been taken, and what's still empty" {
  screen = Running().press("\r\r{down}\r").words()
  expect screen.contains("Odette: Dot │") and screen.contains("└ Prince: empty")
}

test "Tab scrolls a long tree, and the next list has the keys again" {
  var running = Running(large_files.corps(20, reach: 1, spare_knows: "Swan 19"))
  expect not running.press("\r\r").words().contains("Spare?")
  expect running.press("\t{end}").words().contains("Spare?")
  expect Running().press("\r\t\r{down}").selection() == "Dot 3 changes"
}
