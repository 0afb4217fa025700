import ./model

test "any two roles that clash are together in some crowd" (seed: u64) {
  links = Links.new(each(model.small_chain(seed), model.crowded_chain(seed)).billed.ballet)
  for a, others in links.clashing {
    expect others.all(b => links.crowds.any(crowd => crowd.has(a) and crowd.has(b)))
  }
}
