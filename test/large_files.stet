// Ballets' files that are hard to search. They're here, and not in src/samples.tests, so that
// run.stet can use them as well as the tests.

// A ballet of 100 roles. With Woman 19 out, the list for Swan 19 takes several slices of searching,
// and the name that ends up first doesn't start there.
pub const long_evening: [u8] = embed "long-evening.txt"

// Such as Swan 1, Swan 2 and Swan 3.
pub fn numbered(name: Str, count: Size) -> List<Text> {
  List.filled_by(count, at => "{name} {at + 1}")
}

// One scene of swans, numbered from 0. Each dancer knows the places up to `reach` away from her
// own, and one more dancer has no role.
pub fn corps(size: Size, reach: Size, spare_knows: Str) -> Text {
  swans = List.filled_by(size, place => "Swan {place}")
  var casting = "", dancers = ""
  for place, name in swans {
    known = swans[max(place - reach, 0)..min(place + reach + 1, size)]
    casting.add("{name}: Dancer {place}\n")
    dancers.add("Dancer {place}: {known.join(", ")}\n")
  }

  """
    Corps
    [Casting]
    {casting}
    [Dancers]
    {dancers}
    Spare: {spare_knows}
    [Costume changes]
    5m: {swans.join(", ")}
    [Running order]
    Lakeside (20m): {swans.join(", ")}
    """
}

// One scene of couples, numbered from 0. Every woman knows every lady's place, and every man every
// lord's. Each has rehearsed only with their own partner, apart from the `also_rehearsed` lines.
// One more woman and one more man have no role.
pub fn waltz(couples: Size, also_rehearsed: Str) -> Text {
  ladies = List.filled_by(couples, place => "Lady {place}").join(", ")
  lords = List.filled_by(couples, place => "Lord {place}").join(", ")
  var file = "Waltz\n"
  for place in 0..couples {
    file.add("""
      [Casting]
      Lady {place}: Woman {place}
      Lord {place}: Man {place}
      [Dancers]
      Woman {place}: {ladies}
      Man {place}: {lords}
      [Partnered roles]
      Lady {place} & Lord {place}
      [Rehearsed]
      Woman {place} & Man {place}

      """)
  }

  file + """
    {also_rehearsed}
    [Dancers]
    Spare woman: {ladies}
    Spare man: {lords}
    [Costume changes]
    5m: {ladies}, {lords}
    [Running order]
    Waltz (8m): {ladies}, {lords}
    """
}

// Aurora needs four men who have rehearsed with her. Without Carl, Ada has three and Bea has two.
pub fn rose_adagio(also_rehearsed: Str) -> Text {
  men = ["Carl", "Dan", "Ed", "Finn", "Ian", "Jon", "Kit", "Leo", "Max", "Ned", "Gus", "Hal"]
  (guards, princes) = (numbered("Guard", 10).join(", "), numbered("Prince", 4).join(", "))
  """
    The Sleeping Beauty
    [Casting]
    Aurora: Ada
    {List.filled_by(4, at => "Prince {at + 1}: {men[at]}").join("\n")}
    {List.filled_by(10, at => "Guard {at + 1}: {men[at]}").join("\n")}
    [Dancers]
    {men.map(man => "{man}: {princes}, {guards}").join("\n")}
    Ada: Aurora
    Bea: Aurora
    [Partnered roles]
    {numbered("Aurora & Prince", 4).join("\n")}
    [Rehearsed]
    {men[..4].map(man => "Ada & {man}").join("\n")}
    Bea & Gus
    Bea & Hal
    {also_rehearsed}
    [Costume changes]
    5m: Aurora, {princes}, {guards}
    [Running order]
    Prologue (25m): {guards}
    Interval (20m)
    Rose Adagio (8m): Aurora, {princes}
    """
}

// One scene of swans and some cygnets, who are each partnered with the next. Ann is the only
// cygnet who knows the swans.
pub fn cygnets(count: Size, also_partnered: Str, rehearsed: [Str], swan_count: Size = 16) -> Text {
  women = ["Ann", "Bea", "Cat", "Dot", "Eve", "Fay"]
  (swans, little) = (numbered("Swan", swan_count).join(", "), numbered("Cygnet", count).join(", "))
  """
    Swan Lake
    [Casting]
    {List.filled_by(swan_count, at => "Swan {at + 1}: Woman {at + 1}").join("\n")}
    {List.filled_by(count, at => "Cygnet {at + 1}: {women[at]}").join("\n")}
    [Dancers]
    {numbered("Woman", swan_count).map(woman => "{woman}: {swans}").join("\n")}
    Ann: {little}, {swans}
    {women[1..].map(woman => "{woman}: {little}").join("\n")}
    [Partnered roles]
    {List.filled_by(count - 1, at => "Cygnet {at + 1} & Cygnet {at + 2}").join("\n")}
    {also_partnered}
    [Rehearsed]
    {rehearsed.join("\n")}
    [Costume changes]
    5m: {swans}, {little}
    [Running order]
    Lakeside (25m): {swans}, {little}
    """
}
