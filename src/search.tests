import /test/large_files
import ./ballet_file
import ./companies
import ./model
import ./samples { ada, bea, eve, gia, odette, swan }

fn started(take start: Chain) -> Search {
  links = Frozen.of(Links.new(start.cast.ballet))
  Search.new(start, links)
}

// Searches until it has the answer, or has tried this many branches.
pub fn outlook_of(take start: Chain, branches: Int = Int.max_value()) -> Outlook {
  var search = started(start)
  for _ in 0..branches {
    if search.is_finished() { break }
    search.advance()
  }

  search.outlook
}

test "the shortest way is found" {
  :shortest(found) = outlook_of(samples.swan_lake_without([ada])) else panic("none was found")
  expect found.steps.map(step => (step.role, step.dancer)) == [(odette, bea), (swan, eve)]
}

test "a longer way is found when the short one is closed" {
  expect outlook_of(samples.swan_lake_without([ada, eve])) is :shortest(found)
    and found.steps.size == 3
}

test "a role that nobody else knows is a dead end" {
  expect outlook_of(samples.swan_lake_without([gia])) is :dead_end
}

// Compares the search with the model, and returns the length that they agree on.
fn checked_length(start: Chain, fewest_changes: fn(Chain) -> Int?) -> Int? {
  expected = fewest_changes(start)
  var search = started(start)
  while search.outlook is :at_least(least) {
    expect least <= (expected else least)
    search.advance()
  }

  if search.outlook is :shortest(found) {
    dancers = found.cast.dancers.map(dancer => dancer else panic("a role is empty"))
    expect model.can_perform(start.cast.ballet, start.out, dancers)
    expect found.steps[..start.steps.size] == start.steps and expected == found.steps.size
  } else {
    expect expected is none
  }

  expected
}

// Returns the chain itself, and the chain after each first step.
fn with_first_steps(start: Chain) -> List<Chain> {
  var chains: List<Chain> = [start]
  for role in start.cast.empty_roles() {
    for dancer in start.understudies(role) {
      chains.push(start.step_in(role, dancer) else panic("a first step is free"))
    }
  }

  chains
}

// Compares the search with the model on this many random ballets, from the start and after any
// first step. Returns the lengths that came up, so that a test can see that it had dead ends and
// long chains.
fn agreed_lengths(
  count: Size,
  chain_for: fn(u64) -> Chain,
  fewest_changes: fn(Chain) -> Int?,
) -> Set<Int?> {
  var lengths = Set<Int?>()
  for seed in 0..count {
    for chain in with_first_steps(chain_for(u64(seed))) {
      lengths.add(checked_length(chain, fewest_changes))
    }
  }

  lengths
}

test "the search agrees with trying every cast, from the start and after any first step" {
  set_time_limit(120s)
  lengths = agreed_lengths(1500, model.small_chain, model.fewest_changes)
  expect lengths.has(none) and lengths.has(0) and lengths.has(5)
}

test "the search agrees with backtracking where several crowds overlap" {
  set_time_limit(120s)
  lengths = agreed_lengths(300, model.crowded_chain, model.fewest_changes_by_backtracking)
  expect lengths.has(none) and lengths.has(10)
}

test "the search agrees with backtracking, whatever the shape of a partnered group" {
  set_time_limit(120s)
  lengths = agreed_lengths(
    300,
    seed => companies.corps_with_group(seed, 2),
    model.fewest_changes_by_backtracking,
  )
  expect lengths.has(none) and lengths.has(1) and lengths.has(7)
}

test "a corps with nobody to spare is a dead end, without trying every order" {
  file = large_files.corps(32, reach: 32, spare_knows: "")
  expect outlook_of(samples.first_dancer_out(file), branches: 1) is :dead_end
}

test "so is a scene with more roles than the company has dancers" {
  file = large_files.corps(32, reach: 32, spare_knows: "")
    .replace("Spare: \n", "")
    .replace("Swan 31: Dancer 31", "Swan 31:")
    .replace("Dancer 31:", "# Dancer 31:")
  expect ballet_file.parse(file).ballet.dancers.size == 31
  expect outlook_of(samples.first_dancer_out(file), branches: 1) is :dead_end
}

test "a long chain through a corps is found, without trying every order" {
  file = large_files.corps(32, reach: 3, spare_knows: "Swan 31")
  outlook = outlook_of(samples.first_dancer_out(file), branches: 500)
  expect outlook is :shortest(found) and found.steps.size == 12
}

// In the second, each spare dancer has a partner, but only by taking someone else's.
test "a waltz that's a couple short is a dead end, without trying every order" {
  file = samples.waltz(12, also_rehearsed: each("", "Spare woman & Man 1\nSpare man & Woman 2"))
  expect outlook_of(samples.first_dancer_out(file), branches: 500) is :dead_end
}

// Only a bound that passes the number of roles shows a dead end, and a round may add just one.
test "a full company's dead end doesn't take a round for each of its roles" {
  set_time_limit(120s)
  expect outlook_of(companies.full_chain_with_group(each(98, 294, 405)), branches: 90) is :dead_end
}
