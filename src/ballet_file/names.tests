// The helpers in ../ballet_file.tests can be used here too.

import random
import ../model
import ../samples { swan_lake }
import ../scribe

test "a name with other spacing is the same name, and keeps the spelling that it's listed with" {
  file = samples.giselle.utf8_lossy()
  (before, after) = each(
    ("Clara Voss & Luca Ferri", "Clara\u{a0}Voss & Luca Ferri"),
    ("Wili 1, Wili 2, Wili 3, Giselle", "Wili  1, Wili 2, Wili 3, Giselle"),
  )
  expect file.contains(before)
  (spaced, plain) = (parse(file.replace(before, after)), parse(file))
  expect spaced.ballet.value == plain.ballet.value and spaced.dancers == plain.dancers
}

test "however it's spaced, a dancer or a role that's listed again is refused" (seed: u64) {
  var rng = random.new(seed)
  ballet = scribe.embellished(model.crowded_chain(seed).billed.ballet.value, edit rng)
  file = scribe.file_for(ballet, random_billing(ballet, edit rng), edit rng).trim_end()
  (heading, name) = each(
    ("[Dancers]", ballet.dancers[rng.below(ballet.dancers.size)]),
    ("[Casting]", ballet.roles[rng.below(ballet.roles.size)].name),
  )
  longer = "{file}\n{heading}\n{scribe.mention(name, edit rng)}:"
  expect parse(longer) fails Mistake { line_number, message }
    and line_number == longer.lines().size
    and message.ends_with(" is listed twice")
}

test "a name that can't be seen is no name" {
  unseen = each("\u{200b}", "\u{ad}\u{a0}\u{200b}")
  expect mistake_with("Eve: Swan", "{unseen}: Swan") == "16: a name is missing"
  expect mistake_with("Eve: Swan", "Eve: Swan,{unseen}") == "16: a name is missing"
  expect parse(swan_lake.replace("Swan: Bea", "Swan: {unseen}")).empty_roles() == [2]
  expect parse(swan_lake.replace("(2m30s)", "(2m30s): {unseen}")).ballet.scenes[1].roles == []
  expect mistake_with("Scene change (2m30s)", "{unseen}Act II (5m): {unseen}").ends_with("# Act II")
}
