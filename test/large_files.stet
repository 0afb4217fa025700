// The large ballets that both run.stet and the tests use. A script can't import src/samples.tests,
// which has the others.

// A ballet of 100 roles. With Woman 19 out, the list for Swan 19 takes several slices of searching,
// and the name that ends up first doesn't start there.
pub const long_evening: [u8] = embed "long-evening.txt"

// Such as Swan 1, Swan 2 and Swan 3.
pub fn numbered(name: Str, count: Size) -> List<Text> {
  List.filled_by(count, at => "{name} {at + 1}")
}

// One scene of swans, numbered from 0. Each dancer knows the places up to `reach` away from her
// own, and one more dancer has no role.
pub fn corps(size: Size, reach: Size, spare_knows: Str) -> Text {
  swans = List.filled_by(size, place => "Swan {place}")
  var casting = "", dancers = ""
  for place, name in swans {
    known = swans[max(place - reach, 0)..min(place + reach + 1, size)]
    casting.add("{name}: Dancer {place}\n")
    dancers.add("Dancer {place}: {known.join(", ")}\n")
  }

  """
    Corps
    [Casting]
    {casting}
    [Dancers]
    {dancers}
    Spare: {spare_knows}
    [Costume changes]
    5m: {swans.join(", ")}
    [Running order]
    Lakeside (20m): {swans.join(", ")}
    """
}

// One scene of swans and some cygnets, who are each partnered with the next. Ann is the only
// cygnet who knows the swans.
pub fn cygnets(count: Size, also_partnered: Str, rehearsed: [Str], swan_count: Size = 16) -> Text {
  women = ["Ann", "Bea", "Cat", "Dot", "Eve", "Fay"]
  (swans, little) = (numbered("Swan", swan_count).join(", "), numbered("Cygnet", count).join(", "))
  """
    Swan Lake
    [Casting]
    {List.filled_by(swan_count, at => "Swan {at + 1}: Woman {at + 1}").join("\n")}
    {List.filled_by(count, at => "Cygnet {at + 1}: {women[at]}").join("\n")}
    [Dancers]
    {numbered("Woman", swan_count).map(woman => "{woman}: {swans}").join("\n")}
    Ann: {little}, {swans}
    {women[1..].map(woman => "{woman}: {little}").join("\n")}
    [Partnered roles]
    {List.filled_by(count - 1, at => "Cygnet {at + 1} & Cygnet {at + 2}").join("\n")}
    {also_partnered}
    [Rehearsed]
    {rehearsed.join("\n")}
    [Costume changes]
    5m: {swans}, {little}
    [Running order]
    Lakeside (25m): {swans}, {little}
    """
}
