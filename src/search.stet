// Finds the shortest way to finish a chain, a little at a time so that the screen never waits.
//
// This is iterative deepening. Each round tries every way that could stay within `limit` more
// changes, so the first that works is a shortest one. The search only proposes a cast. The answer
// is made by `Chain.step_in`, which can't break a rule.
import ./ballet { DancerId, RoleId }
import ./bound
import ./chain { Chain }
import ./choices { Choices }
import ./links { Links }

// `at_least` counts the whole chain's steps, including those that were taken before the search.
pub type Outlook = shortest(Chain) | at_least(Size) | dead_end

type Branch { choices: Frozen<Choices>, role: RoleId, dancer: DancerId }

pub type Search {
  pub readonly start: Chain,
  pub readonly outlook: Outlook,
  links: Frozen<Links>,
  limit: Size = 0,
  // The least that was needed by a branch that this round has put off.
  next_limit: Size? = none,
  untried: List<Branch> = [],
}

pub fn Search.new(take start: Chain, take links: Frozen<Links>) -> Search {
  outlook = Outlook.at_least(start.steps.size)
  var search = Search { start, outlook, links }
  search.begin_round(0)
  search
}

pub fn Search.is_finished(self) -> Bool { @outlook is not :at_least(_) }

// Tries one more branch.
pub fn Search.advance(edit self) {
  if @is_finished() { return }
  if @untried.pop() is some(branch) {
    @explore(branch.choices.choose(branch.role, branch.dancer, @start, @links))
  } else if @next_limit is some(limit) {
    @begin_round(limit)
  } else {
    @outlook = :dead_end
  }
}

fn Search.begin_round(edit self, limit: Size) {
  (@limit, @next_limit) = (limit, none)
  @outlook = :at_least(@start.steps.size + limit)
  @explore(Choices.new(@start, @links))
}

fn Search.explore(edit self, take reached: Choices?) {
  choices = Frozen.of(reached else return)
  needed = bound.fewest_changes(choices, @start.cast, @links) else return
  if needed > @limit {
    @next_limit = min(needed, @next_limit else needed)
  } else if choices.hardest_open_role(@start.cast) is some(role) {
    // The last is tried first, so ties go to whoever is earlier in the file.
    for dancer in reverse choices.dancers_for(role) {
      @untried.push(Branch { choices, role, dancer })
    }
  } else {
    @outlook = :shortest(finish(@start, choices))
    @untried.clear()
  }
}

// Fills each empty role with the one dancer that `choices` has left for it.
fn finish(start: Chain, choices: Choices) -> Chain {
  var chain = copy start
  while chain.cast.empty_roles().first() is some(role) {
    dancer = choices.dancers_for(role)[0]
    chain = chain.step_in(role, dancer) else panic("the search proposed a step that isn't allowed")
  }

  chain
}
