// The list of dancers, in which they're marked as out.
import ../samples
import ./driver { Running, down }

test "the company is listed with their roles" {
  screen = Running().press("").words()
  expect screen.contains("Swan Lake") and screen.contains("Ada Odette")
}

test "Space marks a dancer as out, or back in" {
  expect Running().press(" {down} ").words().contains("Out: Ada, Gia")
  expect Running().press(" ").words().contains("OUT Ada")
  expect not Running().press("  ").words().contains("Out:")
}

test "those who are out are named in the order that they were marked" {
  var running = Running(samples.giselle.utf8_lossy())
  running.mark("Jonah Weiss")
  running.mark("Elif Demir")
  expect running.press("").words().contains("Out: Jonah Weiss, Elif Demir ╭")

  running.mark("Jonah Weiss")
  running.mark("Jonah Weiss")
  expect running.press("").words().contains("Out: Elif Demir, Jonah Weiss ╭")
  expect running.print("\r") == """
    Giselle, Friday evening
    CAST CHANGES

    Not dancing: Elif Demir, Jonah Weiss

    Every role is danced as billed.

    """
}

test "Enter marks the first dancer out, and shows the roles that leaves" {
  screen = Running().press("\r")
  expect screen.selection() == "Odette 3 understudies" and screen.words().contains("Ada is out.")
}

test "once someone is marked, Enter doesn't mark whoever the cursor is on" {
  expect not Running().press(" {down}\r").words().contains("Gia")
}

test "if a role was never cast, Enter finds cover for it, and marks nobody as out" {
  var running = Running(samples.giselle.utf8_lossy().replace("Duke: Henrik Lund", "Duke:"))
  expect running.press("").help().contains("enter find cover")

  roles = running.press("\r")
  expect running.app.out.is_empty() and roles.rows() == ["Duke 3 understudies"]
  expect roles.words().contains("Nobody was cast as Duke.")

  names = running.press("\r")
  expect names.rows() == ["Henrik Lund 1 change", "Jonah Weiss 1 change", "Pavel Orlov 3 changes"]
  expect names.words().contains("Henrik Lund as Duke")
  expect names.words().contains("This leaves no other role empty.")
}

test "a ballet with no dancers shows that nobody is free" {
  file = "Solo\n[Casting]\nSwan:\n[Costume changes]\n1m: Swan\n[Running order]\nLake (5m): Swan"
  expect Running(file).press(" \r").words().contains("Swan nobody free")
}
