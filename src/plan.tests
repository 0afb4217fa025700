import ./ballet_file
import ./model
import ./search
import ./samples { ada, carl, dot, eve, finn, jester, odette, prince, swan }

fn plan_after(take start: Chain, steps: [(RoleId, DancerId)]) -> Plan? {
  var chain = start
  for (role, dancer) in steps {
    chain = chain.step_in(role, dancer) else panic("step refused")
  }

  Plan.of(chain)
}

test "there's no plan while a role is empty" {
  steps: List<(RoleId, DancerId)> = [(odette, dot), (prince, finn)]
  expect plan_after(samples.swan_lake_without([ada]), steps[..each(0..=2)]) is none
}

test "the sheet lists the changes in order of first entrance" {
  steps: List<(RoleId, DancerId)> = [(odette, dot), (prince, finn), (jester, carl)]
  expect plan_after(samples.swan_lake_without([ada]), steps)?.sheet() == """
    Swan Lake
    CAST CHANGES

    Not dancing: Ada

    ROLE    DANCED BY  IN PLACE OF  FIRST ON IN
    Prince  Finn       Carl         Palace
    Jester  Carl       Finn         Palace
    Odette  Dot        Ada          Lakeside

    Every other role is danced as billed.

    """
}

test "nothing changes if whoever is out had no role" {
  expect plan_after(samples.swan_lake_without([dot, eve]), [])?.sheet()
    == "Swan Lake\nCAST CHANGES\n\nNot dancing: Dot, Eve\n\nEvery role is danced as billed.\n"
}

test "a role that was billed with no dancer has to be covered too" {
  chain = Chain.new(ballet_file.parse(samples.swan_lake.replace("Swan: Bea", "Swan:")), [])
  expect plan_after(chain, []) is none
  sheet = plan_after(chain, [(swan, eve)])?.sheet() else panic("no plan")
  expect sheet.contains("Swan  Eve        (not cast)   Lakeside") and not sheet.contains("Not danc")
}

test "from a chosen line, the sheet says where it starts, and goes by each role's next scene" {
  file = samples.swan_lake + "\nInterval (20m)\nFlight (4m): Odette\nDawn (2m): Prince, Odette"
  start = samples.chain_from(ballet_file.parse(file), [ada], line: 3, hold: 2)
  expect plan_after(start, [(odette, dot), (prince, finn)])?.sheet() == """
    Swan Lake
    CAST CHANGES

    From: Interval (after Lakeside)
    Curtain held: 2m
    Not dancing: Ada

    ROLE    DANCED BY  IN PLACE OF  FIRST ON IN
    Odette  Dot        Ada          Flight
    Prince  Finn       Carl         Dawn

    Every other role is danced as billed.

    """
}

test "the line is on the sheet even if nobody is out, and a hold only if there is one" {
  (line, hold, notices) = each(
    (0, 0, "From: Palace"),
    (0, 60, "From: Palace\nCurtain held: 60m"),
    (2, 0, "From: Lakeside (after Scene change)"),
  )
  start = samples.chain_from(ballet_file.parse(samples.swan_lake), [], line, hold)
  expect plan_after(start, [])?.sheet()
    == "Swan Lake\nCAST CHANGES\n\n{notices}\n\nEvery role is danced as billed.\n"
}

test "whoever follows the printed sheet gets the plan's cast" {
  var longest = 0
  for seed in 0..150 {
    for start in [model.small_chain(u64(seed)), model.crowded_chain(u64(seed))] {
      :shortest(chain) = search.outlook_of(start) else continue
      sheet = Plan.of(chain)?.sheet() else panic("a finished chain is a plan")
      announced = model.cast_on_sheet(start.billed, sheet)
      expect announced == chain.cast.dancers.filter_map(dancer => dancer)
      expect model.can_perform(start.billed.ballet, start.out, announced)
      longest = max(longest, chain.steps.size)
    }
  }

  expect longest >= 8
}
