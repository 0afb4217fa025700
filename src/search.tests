import ./ballet_file
import ./evenings
import ./model
import ./samples { ada, bea, eve, gia, odette, swan }

fn search_to_end(take start: Chain) -> Outlook {
  links = Frozen.of(Links.new(start.cast.ballet))
  var search = Search.new(start, links)
  while not search.is_finished() { search.advance() }
  search.outlook
}

test "the shortest way is found" {
  :shortest(found) = search_to_end(samples.swan_lake_without([ada])) else panic("none was found")
  expect found.steps.map(step => (step.role, step.dancer)) == [(odette, bea), (swan, eve)]
}

test "a longer way is found when the short one is closed" {
  expect search_to_end(samples.swan_lake_without([ada, eve])) is :shortest(found)
    and found.steps.size == 3
}

test "a role that nobody else knows is a dead end" {
  expect search_to_end(samples.swan_lake_without([gia])) is :dead_end
}

// Compares the search with the model, and returns the length that they agree on.
fn checked_length(start: Chain, fewest_changes: fn(Chain) -> Int?) -> Int? {
  expected = fewest_changes(start)
  var search = Search.new(start, Frozen.of(Links.new(start.cast.ballet)))
  while search.outlook is :at_least(least) {
    expect least <= (expected else least)
    search.advance()
  }

  if search.outlook is :shortest(found) {
    dancers = found.cast.dancers.map(dancer => dancer else panic("a role is empty"))
    expect model.can_perform(start.cast.ballet, start.out, dancers)
    expect found.steps[..start.steps.size] == start.steps and expected == found.steps.size
  } else {
    expect expected is none
  }

  expected
}

// Returns the chain itself, and the chain after each first step.
fn with_first_steps(start: Chain) -> List<Chain> {
  var chains: List<Chain> = [start]
  for role in start.cast.empty_roles() {
    for dancer in start.understudies(role) {
      chains.push(start.step_in(role, dancer) else panic("a first step is free"))
    }
  }

  chains
}

test "the search agrees with trying every cast, from the start and after any first step" {
  set_time_limit(120s)
  var lengths = Set<Int?>()
  for seed in 0..1500 {
    for chain in with_first_steps(model.random_chain(u64(seed))) {
      lengths.add(checked_length(chain, model.fewest_changes))
    }
  }

  // The random ballets do include dead ends and long chains.
  expect lengths.has(none) and lengths.has(0) and lengths.has(5)
}

test "the search agrees with backtracking where several crowds overlap" {
  set_time_limit(120s)
  var lengths = Set<Int?>()
  for seed in 0..300 {
    for chain in with_first_steps(model.crowded_chain(u64(seed))) {
      lengths.add(checked_length(chain, model.fewest_changes_by_backtracking))
    }
  }

  expect lengths.has(none) and lengths.has(10)
}

test "the search agrees with backtracking, whatever the shape of a partnered group" {
  set_time_limit(120s)
  var lengths = Set<Int?>()
  for seed in 0..300 {
    for chain in with_first_steps(evenings.corps_with_group(u64(seed), 2)) {
      lengths.add(checked_length(chain, model.fewest_changes_by_backtracking))
    }
  }

  expect lengths.has(none) and lengths.has(1) and lengths.has(7)
}

// Returns the outlook after this many branches, with the first dancer of a corps out.
fn corps_outlook(ballet: Str, branches: Int) -> Outlook {
  start = Chain.new(ballet_file.parse(ballet), [DancerId(0)])
  var search = Search.new(start, Frozen.of(Links.new(start.cast.ballet)))
  for _ in 0..branches { search.advance() }
  search.outlook
}

test "a corps with nobody to spare is a dead end, without trying every order" {
  expect corps_outlook(samples.corps(32, reach: 32, spare_knows: ""), 1) is :dead_end
}

test "so is a scene with more roles than the company has dancers" {
  file = samples.corps(32, reach: 32, spare_knows: "")
    .replace("Spare: \n", "")
    .replace("Swan 31: Dancer 31", "Swan 31:")
    .replace("Dancer 31:", "# Dancer 31:")
  expect ballet_file.parse(file).ballet.dancers.size == 31
  expect corps_outlook(file, 1) is :dead_end
}

test "a long chain through a corps is found, without trying every order" {
  outlook = corps_outlook(samples.corps(32, reach: 3, spare_knows: "Swan 31"), 500)
  expect outlook is :shortest(found) and found.steps.size == 12
}

// In the second, each spare dancer has a partner, but only by taking someone else's.
test "a waltz that's a couple short is a dead end, without trying every order" {
  file = samples.waltz(12, also_rehearsed: each("", "Spare woman & Man 1\nSpare man & Woman 2"))
  expect corps_outlook(file, 500) is :dead_end
}

// Only a bound that passes the number of roles shows a dead end, and a round may add just one.
test "a full company's dead end doesn't take a round for each of its roles" {
  set_time_limit(120s)
  start = evenings.chain_with_group(each(98, 294, 405))
  var search = Search.new(start, Frozen.of(Links.new(start.cast.ballet)))
  for _ in 0..90 { search.advance() }
  expect search.outlook is :dead_end
}
