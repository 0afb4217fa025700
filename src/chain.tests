import ./samples { ada, bea, carl, dot, eve, finn, gia, jester, odette, prince, queen, swan }

fn Chain.after(self, role: RoleId, dancer: DancerId) -> Chain {
  @step_in(role, dancer) else panic("the step was refused")
}

test "each step says which roles it has left empty" {
  chain = samples.swan_lake_without([ada])
  expect chain.cast.empty_roles() == [odette]
  expect chain.understudies(odette) == [gia, dot, bea]
  expect chain.after(odette, bea).steps == [Step { role: odette, dancer: bea, emptied: [swan] }]
  expect chain.after(odette, gia).steps[0].emptied == [queen]
  expect chain.after(odette, dot).steps[0].emptied == [prince]
}

test "a role that was already empty isn't blamed on a step" {
  expect samples.swan_lake_without([ada, gia]).after(odette, bea).steps[0].emptied == [swan]
}

test "a partner who is displaced can take another role" {
  chain = samples.swan_lake_without([ada]).after(odette, dot).after(prince, finn)
  expect chain.understudies(jester) == [carl]
  expect chain.after(jester, carl).cast.dancers == [dot, finn, bea, carl, gia]
}

test "a step can't undo an earlier one" {
  chain = samples.swan_lake_without([ada]).after(odette, bea)
  expect chain.obstacle(swan, bea) == odette and chain.step_in(swan, bea) is none
  expect chain.obstacle(swan, eve) is none
}

test "nobody steps in who is out or doesn't know the role, or where the role is taken" {
  chain = samples.swan_lake_without([ada, bea])
  expect chain.understudies(odette) == [gia, dot]
  expect chain.step_in(odette, each(ada, bea, eve)) is none
  expect chain.step_in(jester, carl) is none
}

test "nobody steps in without time to dress, but a billed dancer is ready" {
  rushed = samples.swan_lake_from_palace([finn], hold: 1)
  expect rushed.is_too_late(jester) and rushed.step_in(jester, carl) is none
  expect rushed.available(jester) == [] and rushed.available(prince) == [carl]
  expect samples.swan_lake_from_palace([finn], hold: 2).step_in(jester, carl) is not none
}

test "a new hold keeps the steps, and decides who is too late from there on" {
  var chain = samples.swan_lake_from_palace([ada], hold: 0).after(odette, dot)
  steps = copy chain.steps
  for (hold, is_too_late) in [(1, true), (2, false), (0, true)] {
    chain.set_hold(hold)
    expect chain.steps == steps and chain.is_too_late(prince) == is_too_late
  }
}

test "of the steps that a shorter hold would make too late, the first is found" {
  chain = samples.swan_lake_from_palace([ada], hold: 5)
    .after(odette, dot)
    .after(prince, finn)
    .after(jester, carl)
  expect chain.first_late_step(2) is none and chain.first_late_step(1)?.role == prince
}
