// Ballets that several modules' tests share.
import /test/large_files { numbered }
import ./ballet { DancerId, Hold }
import ./ballet_file
import ./cast { Cast }
import ./chain { Chain }

// If Ada is out, Bea can dance Odette and hand the Swan to Eve. Dot can too, but only with Finn,
// who has to hand on the Jester. Gia is the only Queen.
pub const swan_lake = """
  Swan Lake

  [Casting]
  Odette: Ada
  Prince: Carl
  Swan: Bea
  Jester: Finn
  Queen: Gia

  [Dancers]
  Ada: Odette
  Gia: Queen, Odette
  Dot: Odette
  Bea: Swan, Odette
  Carl: Prince, Jester
  Eve: Swan
  Finn: Jester, Prince

  [Partnered roles]
  Odette & Prince

  [Rehearsed]
  Ada & Carl
  Bea & Carl
  Carl & Gia
  Dot & Finn

  [Costume changes]
  5m: Odette, Queen
  90s: Prince, Swan, Jester

  [Running order]
  Palace (10m): Prince, Jester, Queen
  Scene change (2m30s)
  Lakeside (20m): Odette, Prince, Swan
  """

pub const odette = 0
pub const prince = 1
pub const swan = 2
pub const jester = 3
pub const queen = 4

pub const ada = DancerId(0)
pub const gia = DancerId(1)
pub const dot = DancerId(2)
pub const bea = DancerId(3)
pub const carl = DancerId(4)
pub const eve = DancerId(5)
pub const finn = DancerId(6)

pub fn swan_lake_without(out: [DancerId]) -> Chain { Chain.new(ballet_file.parse(swan_lake), out) }

// The same, when the Palace is about to start. Only Odette and the Swan have time to dress unaided.
pub fn swan_lake_from_palace(out: [DancerId], hold: Hold, file: Str = swan_lake) -> Chain {
  chain_from(ballet_file.parse(file), out, line: 0, hold)
}

pub fn chain_from(billed: Cast, out: [DancerId], line: Size, hold: Hold) -> Chain {
  Chain.new(billed.rest_from(line), out, billed.ballet.cue(line, hold))
}

pub fn first_dancer_out(file: Str) -> Chain { Chain.new(ballet_file.parse(file), [DancerId(0)]) }

// If Ada is out, Bea can dance Odette and keep the Swan, unless a 17th line puts both on stage.
pub const small_ballet = """
  Swan Lake
  [Casting]
  Odette: Ada
  Prince: Carl
  Swan: Bea
  [Dancers]
  Ada: Odette
  Bea: Swan, Odette
  Carl: Prince
  Eve: Swan
  [Costume changes]
  5m: Odette, Prince, Swan
  [Running order]
  Flight (4m): Swan
  Interval (20m)
  Meeting (6m): Odette, Prince
  """

// If Ada is out after Lakeside, Bea has just the time to change from Odette to the Swan.
pub const second_act = """
  Swan Lake
  [Casting]
  Odette: Ada
  Prince: Carl
  Swan: Bea
  [Dancers]
  Ada: Odette
  Bea: Swan, Odette
  Carl: Prince
  [Partnered roles]
  Odette & Prince
  [Rehearsed]
  Ada & Carl
  [Costume changes]
  5m: Odette, Prince, Swan
  [Running order]
  Lakeside (10m): Odette, Prince, Swan
  Interval (5m)
  Lament (3m): Odette
  Search (5m): Prince
  Flight (4m): Swan
  """

pub const giselle: [u8] = embed "../examples/giselle.txt"

// If Alexandra is out, the sheet is more than 80 columns wide.
pub fn giselle_with_long_names() -> Text {
  giselle.utf8_lossy()
    .replace("Alina Moreau", "Alexandra Ansanelli-Moreau")
    .replace("Yuki Tanaka", "Marianela Nunez Tanaka")
    .replace("The Wilis rise", "Entrance of Myrtha and the Wilis")
}

// One scene of couples, numbered from 0. Every woman knows every lady's place, and every man every
// lord's. Each has rehearsed only with their own partner, apart from the `also_rehearsed` lines.
// One more woman and one more man have no role.
pub fn waltz(couples: Size, also_rehearsed: Str) -> Text {
  ladies = List.filled_by(couples, place => "Lady {place}").join(", ")
  lords = List.filled_by(couples, place => "Lord {place}").join(", ")
  var file = "Waltz\n"
  for place in 0..couples {
    file.add("""
      [Casting]
      Lady {place}: Woman {place}
      Lord {place}: Man {place}
      [Dancers]
      Woman {place}: {ladies}
      Man {place}: {lords}
      [Partnered roles]
      Lady {place} & Lord {place}
      [Rehearsed]
      Woman {place} & Man {place}

      """)
  }

  file + """
    {also_rehearsed}
    [Dancers]
    Spare woman: {ladies}
    Spare man: {lords}
    [Costume changes]
    5m: {ladies}, {lords}
    [Running order]
    Waltz (8m): {ladies}, {lords}
    """
}

// Aurora needs four men who have rehearsed with her. Without Carl, Ada has three and Bea has two.
pub fn rose_adagio(also_rehearsed: Str) -> Text {
  men = ["Carl", "Dan", "Ed", "Finn", "Ian", "Jon", "Kit", "Leo", "Max", "Ned", "Gus", "Hal"]
  (guards, princes) = (numbered("Guard", 10).join(", "), numbered("Prince", 4).join(", "))
  """
    The Sleeping Beauty
    [Casting]
    Aurora: Ada
    {List.filled_by(4, at => "Prince {at + 1}: {men[at]}").join("\n")}
    {List.filled_by(10, at => "Guard {at + 1}: {men[at]}").join("\n")}
    [Dancers]
    {men.map(man => "{man}: {princes}, {guards}").join("\n")}
    Ada: Aurora
    Bea: Aurora
    [Partnered roles]
    {numbered("Aurora & Prince", 4).join("\n")}
    [Rehearsed]
    {men[..4].map(man => "Ada & {man}").join("\n")}
    Bea & Gus
    Bea & Hal
    {also_rehearsed}
    [Costume changes]
    5m: Aurora, {princes}, {guards}
    [Running order]
    Prologue (25m): {guards}
    Interval (20m)
    Rose Adagio (8m): Aurora, {princes}
    """
}
