import ./ballet_file
import ./samples { ada, bea, dot, eve, finn, jester, odette, prince, swan }

test "each role is under the step that emptied it" {
  // Dot is the Swan here, so as Odette she leaves that empty as well as the Prince.
  file =
    samples.swan_lake.replace("Swan: Bea", "Swan: Dot").replace("Dot: Odette", "Dot: Odette, Swan")
  start = Chain.new(ballet_file.parse(file), [ada])
  chain = start.step_in(odette, dot)?.step_in(prince, finn) else panic("a step was refused")
  expect rows(chain) == [
    Row { guide: "", role: odette, step: 0 },
    Row { guide: "├ ", role: prince, step: 1 },
    Row { guide: "│ └ ", role: jester, step: none },
    Row { guide: "└ ", role: swan, step: none },
  ]
}

test "each role of a dancer who is out starts a tree" {
  chain = samples.swan_lake_without([bea, ada]).step_in(swan, eve) else panic("it was refused")
  expect rows(chain)
    == [Row { guide: "", role: odette, step: none }, Row { guide: "", role: swan, step: 0 }]
}
