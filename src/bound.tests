import ./ballet { DancerId, Scene }
import ./chain { Chain }
import ./model
import ./prices { opening_prices }
import ./samples

fn bound_at_start(chain: Chain) -> Size? {
  links = Links.new(chain.cast.ballet)
  choices = try Choices.new(chain, links)
  var prices = Frozen.of(opening_prices(choices, chain.cast, links))
  changes_at_least(choices, chain.cast, links, edit prices, limit: 0, tries: 1)
}

// Ada is out of Dawn and Dusk, which are in different scenes. Only Bea and Cat know them, and they
// are the Swans and the Wilis. Dawn is on with the Swans, and Dusk with `beside_dusk`.
fn two_crowds(beside_dusk: Str) -> Chain {
  file = """
    Two crowds
    [Casting]
    Dawn: Ada
    Dusk: Ada
    Swan 1: Bea
    Swan 2: Cat
    Wili 1: Bea
    Wili 2: Cat
    [Dancers]
    Ada: Dawn, Dusk
    Bea: Dawn, Dusk, Swan 1, Wili 1
    Cat: Dawn, Dusk, Swan 2, Wili 2
    Spare: Swan 1, Swan 2, Wili 1, Wili 2
    [Costume changes]
    0s: Dawn, Dusk, Swan 1, Swan 2, Wili 1, Wili 2
    [Running order]
    Morning (5m): Dawn, Swan 1, Swan 2
    Evening (5m): Dusk, {beside_dusk}
    Night (5m): Wili 1, Wili 2
    """
  samples.first_dancer_out(file)
}

test "the knock-on changes of separate crowds add up" {
  chain = two_crowds("Wili 1, Wili 2")
  expect bound_at_start(chain) == 4 and model.fewest_changes(chain) == 4
}

test "one change that serves two crowds is counted once" {
  chain = two_crowds("Swan 1, Swan 2")
  expect bound_at_start(chain) == 3 and model.fewest_changes(chain) == 3
}

// A bound that's too high doesn't always change the search's answer, so it's checked by itself.
test "the bound is never above the fewest changes, and its crowds often make it exact" {
  set_time_limit(120s)
  var made_exact = 0
  for seed in 0..500 {
    chain = model.crowded_chain(u64(seed))
    fewest = model.fewest_changes_by_backtracking(chain) else continue
    links = Links.new(chain.cast.ballet)
    choices = Choices.new(chain, links) else panic("a false dead end")
    least = bound_at_start(chain) else panic("a false dead end")
    expect least <= fewest

    var forced = 0
    for role in 0..chain.cast.dancers.size { forced += Int(choices.must_change(role, chain.cast)) }
    if forced < least == fewest { made_exact += 1 }
  }

  expect made_exact >= 20
}

// The proof holds for any prices, but poor ones would leave the search too slow for a corps.
test "the bound is exact for a ballet that's one crowd" (seed: u64) {
  chain = model.crowded_chain(seed)
  var ballet = copy chain.billed.ballet.value
  ballet.roles.truncate(5)
  ballet.scenes = [Scene { name: "Finale", length: 60, roles: [0, 1, 2, 3, 4] }]
  ballet.partnered.clear()

  var billed = Cast.empty(Frozen.of(ballet))
  for role in 0..5 { billed = billed.with_dancer(role, DancerId(role)) }
  start = Chain.new(billed, [DancerId(each(0..5)), DancerId(each(0, 5))])
  expect bound_at_start(start) == model.fewest_changes(start)
}

test "the bound counts the partner that a replacement has to bring" {
  file = samples.waltz(4, also_rehearsed: "Spare woman & Spare man")
  chain = samples.first_dancer_out(file)
  expect bound_at_start(chain) == 2 and model.fewest_changes_by_backtracking(chain) == 2
}

test "a pas de trois needs two partners who have rehearsed with its lead" {
  file = """
    Pas de trois
    [Casting]
    Benno: Carl
    Left: Ada
    Right: Bea
    [Dancers]
    Carl: Benno
    Finn: Benno
    Ada: Left, Right
    Bea: Left, Right
    Hal: Benno
    [Partnered roles]
    Benno & Left
    Benno & Right
    [Rehearsed]
    Carl & Ada
    Carl & Bea
    Finn & Ada
    Hal & Bea
    [Costume changes]
    5m: Benno, Left, Right
    [Running order]
    Park (5m): Benno, Left, Right
    """
  chain = samples.first_dancer_out(file)
  expect bound_at_start(chain) is none and model.fewest_changes(chain) is none
}
