// The list of dancers, in which they're marked as out.
import ./driver { Running, down }

test "the company is listed with their roles" {
  screen = Running().press("").words()
  expect screen.contains("Swan Lake") and screen.contains("Ada Odette")
}

test "Space marks a dancer as out, or back in" {
  expect Running().press(" {down} ").words().contains("Out: Ada, Gia")
  expect Running().press(" ").words().contains("OUT Ada")
  expect not Running().press("  ").words().contains("Out:")
}

test "Enter marks the first dancer out, and shows the roles that leaves" {
  screen = Running().press("\r")
  expect screen.selection() == "Odette 3 understudies" and screen.words().contains("Ada is out.")
}

test "once someone is marked, Enter doesn't mark whoever the cursor is on" {
  expect not Running().press(" {down}\r").words().contains("Gia")
}

test "a ballet with no dancers shows that nobody is free" {
  file = "Solo\n[Casting]\nSwan:\n[Costume changes]\n1m: Swan\n[Running order]\nLake (5m): Swan"
  expect Running(file).press(" \r").words().contains("Swan nobody free")
}
