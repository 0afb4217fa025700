// Finds the shortest way to finish a chain, a branch at a time, so that keys can be read in
// between.
//
// This is iterative deepening. Each round tries every way that could stay within `limit` more
// changes, so the first that works is a shortest one. The answer is made by `Chain.step_in`, which
// can't break a rule.
import ./ballet { DancerId, RoleId }
import ./bound
import ./cast { Cast }
import ./chain { Chain }
import ./choices { Choices }
import ./links { Links }
import ./prices { Prices, opening_prices, points_per_change, price_of }

// `at_least` counts the whole chain's steps, including those that were taken before the search.
pub type Outlook = shortest(Chain) | at_least(Size) | dead_end

// How many sets of prices the bound may try. A round's first bound can save it from branching at
// all, and a branch starts from prices that are already good.
const tries_per_round = 400
const tries_per_branch = 40

// A role with so few choices is quick to settle, so it needn't wait for a group.
const few_choices = 3

type Branch { choices: Frozen<Choices>, prices: Frozen<Prices>, role: RoleId, dancer: DancerId }

type Round {
  limit: Size,
  // The least that was needed by a branch that this round has put off.
  next_limit: Size? = none,
  untried: List<Branch> = [],
}

pub type Search {
  pub readonly start: Chain,
  pub readonly outlook: Outlook,
  links: Frozen<Links>,
  round: Round,
  // The best that have been found for the start.
  prices: Frozen<Prices>,
}
  // A dead end can't be finished in any way.
  claim if @outlook is :dead_end {
    every tonight: Cast { not @start.can_end_with(tonight) }
  }
  // A chain that's offered goes on from the start, and covers everything.
  claim if @outlook is :shortest(found) { found.finishes(@start) }
  // No way to finish has fewer changes than it does.
  claim if @outlook is :shortest(found) { @start.needs_at_least(found.steps.size) }
  // Nor fewer than the number that's shown meanwhile.
  claim if @outlook is :at_least(length) { @start.needs_at_least(length) }
  // The rest say why: until the search ends, its round still leads to every way to finish.
  claim identical(@links.ballet, @start.cast.ballet)
  claim if @outlook is :at_least(length) {
    length == @start.steps.size + @round.limit and @round.fits(@start)
  }
  claim if @outlook is :at_least(_) {
    every tonight: Cast {
      if @start.can_end_with(tonight) { @round.will_reach(tonight, @start) }
    }
  }

pub fn Search.new(take start: Chain, take links: Frozen<Links>) -> Search {
  proved require identical(links.ballet, start.cast.ballet)
  claim identical(result.start, start)

  reached = Choices.new(start, links)
  var prices = Frozen.of(reached.map(choices => opening_prices(choices, start.cast, links)) else [])
  var round = Round { limit: 0 }
  outlook: Outlook = match round.explore(reached, edit prices, tries_per_round, start, links) {
    some(found) => :shortest(found)
    none => :at_least(start.steps.size)
  }

  Search { start, outlook, links, round, prices }
}

pub fn Search.is_finished(self) -> Bool { @outlook is not :at_least(_) }

// Tries one more branch.
pub fn Search.advance(edit self) {
  claim identical(@start, old @start)

  if @is_finished() { return }
  var finished: Chain? = none
  if @round.untried.pop() is some(branch) {
    reached = branch.choices.choose(branch.role, branch.dancer, @start, @links)
    var prices = bound.prices_after_settling(
      branch.role, reached, @start.cast, @links, branch.prices, @round.limit,
    )
    finished = @round.explore(reached, edit prices, tries_per_branch, @start, @links)
  } else if @round.next_limit is some(limit) {
    prove every tonight: Cast {
      if @start.can_end_with(tonight) {
        @start.steps.size + limit <= tonight.changes_from(@start.billed)
      }
    } by {
      @start.changes_add_up(tonight)
    }

    @round = Round { limit }
    @outlook = :at_least(@start.steps.size + limit)
    reached = Choices.new(@start, @links)
    finished = @round.explore(reached, edit @prices, tries_per_round, @start, @links)
  } else {
    @outlook = :dead_end
    return
  }

  if finished is some(found) {
    @outlook = :shortest(found)
    @round.untried.clear()
  }
}

// Returns a finished chain if `reached` is one that's within the limit. Otherwise it's split into
// branches, put off to a later round, or dropped if nothing can come of it.
fn Round.explore(
  edit self,
  take reached: Choices?,
  edit prices: Frozen<Prices>,
  tries: Size,
  start: Chain,
  links: Links,
) -> Chain? {
  proved require identical(links.ballet, start.cast.ballet) and @fits(start)
  proved require if reached is some(choices) { choices.fits(start) }
  claim @limit == old @limit and @fits(start)
  claim if result is some(found) {
    found.finishes(start) and found.steps.size <= start.steps.size + @limit
  }

  claim every tonight: Cast {
    is_reached = old reached is some(choices) and choices.admits(tonight)
    if result is none
        and start.can_end_with(tonight)
        and (is_reached or (old self).will_reach(tonight, start)) {
      @will_reach(tonight, start)
    }
  }

  choices = Frozen.of(try reached)
  needed = try bound.changes_at_least(choices, start.cast, links, edit prices, @limit, tries)
  if needed > @limit {
    @next_limit = min(needed, @next_limit else needed)
  } else if choices.hardest_open_role(start.cast) is some(hardest) {
    role = role_to_settle(hardest, choices, prices, start.cast, links)

    // The last is tried first, so ties go to whoever is earlier in the file.
    for at, dancer in reverse choices.dancers_for(role) {
      invariant every tonight: Cast {
        is_listed = choices.admits(tonight)
          and tonight.dancers[role] is some(chosen)
          and choices.possible[role][at..].has(chosen)
        if is_listed or (old self).will_reach(tonight, start) { @will_reach(tonight, start) }
      }

      @untried.push(Branch { choices, prices, role, dancer })
    }
  } else {
    return finish(start, choices)
  }

  none
}

// The bound can count on half of one lineup and half of another, and so spare the corps a dancer
// that no one lineup would. So a group that might change is settled first, or the search would try
// every order of the corps before it found that out.
fn role_to_settle(
  hardest: RoleId,
  choices: Choices,
  prices: Prices,
  cast: Cast,
  links: Links,
) -> RoleId {
  proved require hardest < choices.possible.size
  claim result < choices.possible.size

  if choices.dancers_for(hardest).size <= few_choices { return hardest }
  for group in links.groups {
    open = group.filter(role => choices.dancers_for(role).size > 1)

    // At a whole change, another lineup could be as cheap. Haggling only gets near that.
    is_wanted = open.sum(role => price_of(role, cast, prices, links)) >= points_per_change / 2
    if is_wanted or open.any(role => choices.must_change(role, cast)) {
      return open.min_by(role => choices.dancers_for(role).size) else panic("a role is open")
    }
  }

  hardest
}

// Fills each empty role with the one dancer that `choices` has left for it.
fn finish(start: Chain, choices: Choices) -> Chain {
  proved require choices.fits(start)
  proved require every role in 0..choices.possible.size {
    choices.possible[role].size == 1 or not choices.is_forced(role, start.cast)
  }

  claim result.finishes(start)
  claim result.steps.size <= start.steps.size + choices.forced_changes(start.cast)

  var chain = copy start
  while chain.cast.empty_roles().first() is some(role) {
    invariant chain.goes_on_from(start)
    invariant every step in chain.steps { choices.possible[step.role].has(step.dancer) }
    invariant every each in 0..choices.possible.size {
      if choices.is_forced(each, start.cast) {
        chain.cast.dancers[each] == start.cast.dancers[each]
          or chain.cast.dancers[each] is none
          or chain.cast.dancers[each] == choices.possible[each][0]
      } else {
        chain.cast.dancers[each] == start.cast.dancers[each]
      }
    }

    dancer = choices.dancers_for(role)[0]

    // This rules out the panic below, which the claims alone would let pass.
    prove chain.allows(role, dancer)
    chain = chain.step_in(role, dancer) else panic("the search proposed a step that isn't allowed")
  }

  proof start.changes_add_up(chain.cast)
  prove every role in 0..choices.possible.size {
    choices.is_forced(role, start.cast) or not chain.cast.has_new_dancer(start.cast, role)
  }

  prove chain.cast.changes_from(start.cast) <= choices.forced_changes(start.cast)
  chain
}

spec fn Branch.fits(self, start: Chain) -> Bool {
  @choices.fits(start) and @role < @choices.possible.size and @choices.possible[@role].has(@dancer)
}

spec fn Round.fits(self, start: Chain) -> Bool {
  every branch in @untried { branch.fits(start) }
}

// The search hasn't lost this cast. It's in an untried branch, or within a later round's reach.
spec fn Round.will_reach(self, tonight: Cast, start: Chain) -> Bool {
  (@next_limit is some(limit) and limit <= tonight.changes_from(start.cast))
    or any branch in @untried {
      branch.choices.admits(tonight)
        and tonight.dancers.get(branch.role) == some(some(branch.dancer))
    }
}
