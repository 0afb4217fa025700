import random
import /test/large_files
import ./ballet_file
import ./companies
import ./model
import ./samples { ada, bea, dot, finn, gia, odette, prince, swan }

fn opened(chain: Chain, role: RoleId) -> Shortlist {
  Shortlist.new(chain, role, Frozen.of(Links.new(chain.cast.ballet)))
}

fn Candidate.length(self) -> Int? {
  :open(search) = @prospect else return none
  if search.outlook is :shortest(found) { found.steps.size } else { none }
}

fn Candidate.label(self) -> Text {
  match @prospect {
    :too_late => "too late"
    :blocked(_) => "ruled out"
    :open(_) => if @length() is some(length) { "{length}" } else { "dead end" }
  }
}

// Returns the role's list, if it's final within this many more slices of searching. Each chain that
// it offers has to be one that can be performed.
fn final_list(chain: Chain, role: RoleId, slices: Int = Int.max_value()) -> Shortlist? {
  var shortlist = opened(chain, role)
  for _ in 0..slices {
    if not shortlist.is_searching() { break }
    shortlist.search_more()
  }

  for found in shortlist.offered_chains() {
    dancers = found.cast.dancers.filter_map(dancer => dancer)
    expect model.can_perform(chain.cast.ballet, chain.out, dancers)
  }

  if shortlist.is_searching() { none } else { shortlist }
}

fn Shortlist.offered_chains(self) -> List<Chain> {
  @candidates.filter_map(candidate => {
    :open(search) = candidate.prospect else return none
    if search.outlook is :shortest(found) { copy found } else { none }
  })
}

// Returns the seeds for which the first empty role's list isn't final within this many slices.
fn slow_seeds(seeds: [u64], slices: Int, chain_for: fn(u64) -> Chain) -> List<u64> {
  seeds.filter(seed => {
    chain = chain_for(seed)
    final_list(chain, chain.cast.empty_roles()[0], slices) is none
  })
}

// Takes the first dancer out, and returns the rows of the role's list, which has to be final soon.
fn final_rows(file: Str, role_name: Str) -> List<Text> {
  chain = samples.first_dancer_out(file)
  ballet = chain.cast.ballet
  role = ballet.roles.find_where(each => each.name == role_name) else panic("no such role")
  shortlist = final_list(chain, role, slices: 10) else panic("the list isn't final")
  shortlist.candidates.map(candidate => "{ballet.dancers[candidate.dancer]}: {candidate.label()}")
}

fn labeled(names: [Text], label: Str) -> List<Text> { names.map(name => "{name}: {label}") }

test "short chains come first, and dead ends last" {
  shortlist = opened(samples.swan_lake_without([ada]), odette)
  expect shortlist.candidates.map(candidate => (candidate.dancer, candidate.length()))
    == [(bea, 2), (dot, 3), (gia, none)]
  expect shortlist.selected == 0 and not shortlist.is_searching()
}

test "someone who would undo an earlier step is listed at the end" {
  ballet = ballet_file.parse(samples.swan_lake.replace("Dot: Odette", "Dot: Odette, Swan"))
  chain = Chain.new(ballet, [ada, bea]).step_in(odette, dot) else panic("Dot can step in")
  [first, last] = opened(chain, swan).candidates else panic("Dot and Eve know the Swan")
  expect first.length() == 4 and last.dancer == dot and last.prospect is :blocked(0)
}

test "a selection that's been moved keeps its dancer as the order changes" {
  corps = ballet_file.parse(large_files.corps(48, reach: 8, spare_knows: "Swan 47"))
  var shortlist = opened(Chain.new(corps, [DancerId(20)]), 20)
  shortlist.select(1)
  dancer = shortlist.candidates[1].dancer

  // The searches finish at different times, so the dancer moves about on the way.
  var rows = Set<Size>()
  while shortlist.is_searching() {
    shortlist.search_more()
    expect shortlist.candidates[shortlist.selected].dancer == dancer
    rows.add(shortlist.selected)
  }

  expect rows.size > 1
}

test "always taking the first name ends in as few changes as any cast could" (seed: u64) {
  var chain = model.small_chain(seed)
  fewest = model.fewest_changes(chain) else return
  while chain.cast.empty_roles().last() is some(role) {
    shortlist = opened(chain, role)
    lengths = shortlist.candidates.map(candidate => candidate.length() else Int.max_value())
    expect lengths.is_sorted() and lengths[0] == fewest
    chain = chain.step_in(role, shortlist.candidates[0].dancer) else panic("the first is blocked")
  }

  expect chain.steps.size == fewest
}

test "in a crowded ballet, each understudy is listed once, with the length of their chain" {
  set_time_limit(120s)
  for seed in 300..400 {
    chain = model.crowded_chain(u64(seed))
    role = chain.cast.empty_roles()[0]
    shortlist = final_list(chain, role) else panic("the search has no limit")

    var expected = List<(DancerId, Int?)>()
    for dancer in chain.cast.ballet.roles[role].known_by {
      next = chain.step_in(role, dancer) else continue
      expected.push((dancer, model.fewest_changes_by_backtracking(next)))
    }

    expect shortlist.candidates.map(candidate => (candidate.dancer, candidate.length()))
      == expected.sorted_by(((_, length)) => length else Int.max_value())
  }
}

test "a full company's list is soon final, whether or not the evening can be saved" {
  set_time_limit(120s)
  var lengths = Set<Int?>()
  for seed in 0..30 {
    chain = companies.full_chain(u64(seed))
    shortlist =
      final_list(chain, chain.cast.empty_roles()[0], slices: 50) else panic("seed {seed} is slow")
    lengths.extend(shortlist.candidates.map(candidate => candidate.length()))
  }

  expect lengths.has(none) and lengths.any(length => (length else 0) >= 15)
}

test "a chain that needs someone who would be too late is a dead end" {
  (hold, length) = each((1, none), (2, some(3)))
  expect opened(samples.swan_lake_from_palace([ada], hold), odette).candidates
    .map(candidate => (candidate.dancer, candidate.length()))
    .has((dot, length))
}

test "someone who would undo an earlier step, and is too late as well, is listed as too late" {
  file = samples.swan_lake.replace("Dot: Odette", "Dot: Odette, Prince")
  chain = samples.swan_lake_from_palace([ada], hold: 1, file).step_in(odette, dot)
    else panic("Dot has time")
  candidates = opened(chain, prince).candidates
  expect candidates.map(candidate => candidate.dancer) == [dot, finn]
  expect candidates.all(candidate => candidate.prospect is :too_late)
}

// Follows a random chain as far as it goes, and compares each list on the way with the model's.
// Returns the labels that it saw.
fn checked_labels(evening: model.Evening, edit rng: random.Rng) -> Set<Text> {
  var chain = samples.chain_from(evening.billed, evening.out, evening.line, evening.hold)
  var labels = Set<Text>(), chosen = Map<RoleId, DancerId>()
  in_file = chain.cast.ballet.roles.map(role => evening.role_named(role.name))
  while rng.choice(chain.cast.empty_roles()) is some(role) {
    shortlist = final_list(chain, role) else panic("the search has no limit")
    expected = list_by_model(evening, chosen, in_file[role])
    expect shortlist.candidates.map(candidate => (candidate.dancer, candidate.label())) == expected
    labels.extend(expected.map(((_, label)) => copy label))

    free = shortlist.candidates.filter(candidate => candidate.prospect is :open(_))
    dancer = rng.choice(free.map(candidate => candidate.dancer)) else return labels
    chain = chain.step_in(role, dancer) else panic("the step was refused")
    chosen[in_file[role]] = dancer
  }

  dancers = dancers_in_file(evening, chain.cast)
  expect evening.can_go_on(dancers)
  for role in 0..evening.billed.dancers.size { expect dancers.has(role) != evening.is_over(role) }
  labels
}

// Returns a complete cast's dancers, by the positions that their roles have in the whole evening.
fn dancers_in_file(evening: model.Evening, cast: Cast) -> Map<RoleId, DancerId> {
  var dancers = Map<RoleId, DancerId>()
  for role, dancer in cast.dancers {
    dancers[evening.role_named(cast.ballet.roles[role].name)] = dancer else panic("a role is empty")
  }

  dancers
}

fn list_by_model(
  evening: model.Evening,
  chosen: Map<RoleId, DancerId>,
  role: RoleId,
) -> List<(DancerId, Text)> {
  var rows = List<((Int, Int), DancerId, Text)>()
  for dancer in evening.billed.ballet.roles[role].known_by.sorted() {
    if evening.out.has(dancer) or evening.billed.dancers[role] == dancer { continue }
    var more = copy chosen
    more[role] = dancer
    rows.push(
      if evening.is_too_late(role) {
        ((2, 0), dancer, "too late")
      } else if not evening.can_go_on(more) {
        ((2, 0), dancer, "ruled out")
      } else if evening.fewest_changes(more) is some(length) {
        ((0, length), dancer, "{length}")
      } else {
        ((1, 0), dancer, "dead end")
      }
    )
  }

  rows.sorted_by(row => row.0).map(((_, dancer, label)) => (dancer, copy label))
}

test "from any line, with any hold, each list is the one that the model gives" {
  set_time_limit(120s)
  (is_crowded, count) = each((false, 600), (true, 60))
  var labels = Set<Text>()
  for seed in 0..count {
    var rng = random.new(u64(seed))
    whole = if is_crowded { model.crowded_chain(u64(seed)) } else { model.small_chain(u64(seed)) }
    for line in 0..whole.billed.ballet.scenes.size {
      evening = model.Evening { billed: whole.billed, out: whole.out, line, hold: rng.below(3) }
      labels.add_all(checked_labels(evening, edit rng))
    }
  }

  expect ["1", "4", "dead end", "ruled out", "too late"].all(label => labels.has(label))
}

test "so it is in Giselle, whoever is hurt and whenever" {
  set_time_limit(120s)
  billed = ballet_file.parse(samples.giselle.utf8_lossy())
  var rng = random.new(0)
  for line in 0..billed.ballet.scenes.size {
    for dancer in 0..billed.ballet.dancers.size {
      for hold in [0, 2, 8, 60] {
        _ = checked_labels(model.Evening { billed, out: [DancerId(dancer)], line, hold }, edit rng)
      }
    }
  }
}

test "a full company's list is soon final from partway through the evening too" {
  set_time_limit(120s)
  var labels = Set<Text>()
  for seed in 0..30 {
    whole = companies.full_chain(u64(seed))
    evening = model.Evening { billed: whole.billed, out: whole.out, line: seed % 20, hold: 0 }
    chain = samples.chain_from(evening.billed, evening.out, evening.line, evening.hold)
    role = chain.cast.empty_roles().last() else continue
    shortlist = final_list(chain, role, slices: 50) else panic("seed {seed} is slow")
    labels.extend(shortlist.candidates.map(candidate => candidate.label()))
    for found in shortlist.offered_chains() {
      expect evening.can_go_on(dancers_in_file(evening, found.cast))
    }
  }

  expect ["1", "8", "dead end", "too late"].all(label => labels.has(label))
}

test "a list is soon final beside the Rose Adagio" {
  guards: List<Text> = ["Dan", "Ed", "Finn", "Ian", "Jon", "Kit", "Leo", "Max", "Ned"]
  spares: List<Text> = ["Gus", "Hal"]
  expect final_rows(samples.rose_adagio(""), "Guard 1") == labeled(guards + spares, "dead end")
  expect final_rows(samples.rose_adagio("Ada & Gus"), "Guard 1")
    == labeled(spares, "2") + labeled(guards, "3")
}

test "a list is soon final beside four cygnets in a line" {
  women = large_files.numbered("Woman", 16)[1..]
  rehearsed = ["Ann & Bea", "Bea & Cat", "Cat & Dot", "Eve & Fay"]
  expect final_rows(large_files.cygnets(4, "", rehearsed), "Swan 1")
    == labeled(women + ["Ann"], "dead end")
  expect final_rows(large_files.cygnets(4, "", rehearsed + ["Dot & Eve"]), "Swan 1")
    == labeled(["Ann"], "4") + labeled(women, "5")
}

test "a list is soon final beside three who all partner each other" {
  women = large_files.numbered("Woman", 16)[1..]
  rehearsed = ["Ann & Bea", "Bea & Cat", "Ann & Cat", "Bea & Dot", "Cat & Eve"]
  expect final_rows(large_files.cygnets(3, "Cygnet 1 & Cygnet 3", rehearsed), "Swan 1")
    == labeled(women + ["Ann"], "dead end")
  expect final_rows(
    large_files.cygnets(3, "Cygnet 1 & Cygnet 3", rehearsed + ["Cat & Dot"]),
    "Swan 1",
  ) == labeled(["Ann"], "2") + labeled(women, "3")
}

test "a full company's list is soon final, whatever the shape of a partnered group" {
  set_time_limit(120s)
  seeds = List.filled_by(30, seed => u64(seed))
  expect slow_seeds(seeds, slices: 10, companies.full_chain_with_group) == []
}

// The last four are rare ones, in which a mixture of lineups would do, but no one lineup does.
test "so it is when a corps needs the group's dancers" {
  set_time_limit(120s)
  seeds = List.filled_by(100, seed => u64(seed)) + [1694, 2148, 2491, 2716]
  expect slow_seeds(seeds, slices: 3, seed => companies.corps_with_group(seed, 12)) == []
}

// The Fairies are a ring of five who clash with their neighbors, and two dancers can't share such
// a ring. That's soon found, unless every lineup of the cygnets is tried first.
test "a group with many lineups doesn't hold up a dead end that's elsewhere" {
  (women, cygnets) =
    (large_files.numbered("Woman", 12), large_files.numbered("Cygnet", 4).join(", "))
  fairies = large_files.numbered("Fairy", 5)
  var file = """
    Gala
    [Casting]
    {List.filled_by(4, at => "Cygnet {at + 1}:").join("\n")}
    {fairies.map(fairy => "{fairy}:").join("\n")}
    [Dancers]
    {women.map(woman => "{woman}: {cygnets}").join("\n")}
    Ada: {fairies.join(", ")}
    Bea: {fairies.join(", ")}
    [Partnered roles]
    {List.filled_by(3, at => "Cygnet {at + 1} & Cygnet {at + 2}").join("\n")}
    [Costume changes]
    0s: {cygnets}, {fairies.join(", ")}
    [Running order]
    Lakeside (5m): {cygnets}
    {List.filled_by(5, at => "Duet (5m): {fairies[at]}, {fairies[(at + 1) % 5]}").join("\n")}
    [Rehearsed]
    """
  for at, woman in women {
    for other in women[..at] { file.add("\n{woman} & {other}") }
  }

  expect final_rows(file, "Cygnet 1") == labeled(women[1..], "dead end")
}

// Nine nymphs in a line. Everyone knows them all, and the billed dancers have rehearsed in order.
fn nymphs(also_rehearsed: Str) -> Text {
  roles = large_files.numbered("Nymph", 9).join(", ")
  """
    Nymphs
    [Casting]
    {List.filled_by(9, at => "Nymph {at + 1}: Dancer {at + 1}").join("\n")}
    [Dancers]
    {large_files.numbered("Dancer", 11).map(dancer => "{dancer}: {roles}").join("\n")}
    [Partnered roles]
    {List.filled_by(8, at => "Nymph {at + 1} & Nymph {at + 2}").join("\n")}
    [Rehearsed]
    {List.filled_by(8, at => "Dancer {at + 1} & Dancer {at + 2}").join("\n")}
    {also_rehearsed}
    [Costume changes]
    5m: {roles}
    [Running order]
    Glade (10m): {roles}
    """
}

test "a group that's too large to cast as a whole still gets the right list" {
  dancers = large_files.numbered("Dancer", 11)
  expect final_rows(nymphs(""), "Nymph 1") == labeled(dancers[1..], "dead end")
  expect final_rows(nymphs("Dancer 9 & Dancer 10"), "Nymph 1")
    == labeled(["Dancer 2", "Dancer 10"], "9") + labeled(dancers[2..9] + ["Dancer 11"], "dead end")

  shortest: List<Text> = ["Dancer 11: 1", "Dancer 9: 8", "Dancer 2: 9", "Dancer 10: 9"]
  expect final_rows(nymphs("Dancer 9 & Dancer 10\nDancer 2 & Dancer 11"), "Nymph 1")
    == shortest + labeled(dancers[2..8], "dead end")
}
