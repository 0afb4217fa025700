// The state of the interface, and what the user can do to it.
import ./ballet { DancerId }
import ./cast { Cast }
import ./chain { Chain }
import ./links { Links }
import ./plan { Plan }
import ./shortlist { Shortlist }

// One depth of the descent. It shows the chain's empty roles, until one is opened as a shortlist.
pub data Level { chain: Chain, selected_role: Size = 0, shortlist: Shortlist? = none }

pub type App {
  pub readonly billed: Cast,
  pub readonly out: List<DancerId> = [],
  pub selected_dancer: Size = 0,
  // The last is on the screen. While there are none, the company is.
  pub levels: List<Level> = [],
  // The plan that the user has chosen, to be printed once the screen has closed.
  pub to_print: Plan? = none,
  links: Frozen<Links>,
}

pub fn App.new(take billed: Cast) -> App {
  links = Frozen.of(Links.new(billed.ballet))
  App { billed, links }
}

// Marks the selected dancer as out, or as back in.
pub fn App.toggle_out(edit self) {
  require @levels.is_empty()

  if @billed.ballet.dancers.is_empty() { return }
  dancer = DancerId(@selected_dancer)
  if @out.find(dancer) is some(at) { _ = @out.remove(at) } else { @out.push(dancer) }
}

// Whether every role has its dancer, so that there would be nothing to open.
pub fn App.is_as_billed(self) -> Bool { @out.is_empty() and @billed.empty_roles().is_empty() }

// Goes one step down, into whatever is selected. If nobody is out yet, the selected dancer is.
pub fn App.open(edit self) {
  if @levels.is_empty() {
    if @is_as_billed() { @toggle_out() }
    return @levels.push(Level { chain: Chain.new(@billed, @out) })
  }

  edit level = @levels[@levels.size - 1]
  if level.shortlist is some(opened) {
    :open(search) = (opened.selected_candidate() else return).prospect else return
    @levels.push(Level { chain: search.start })
  } else if level.chain.cast.empty_roles().get(level.selected_role) is some(role) {
    level.shortlist = Shortlist.new(level.chain, role, @links)
  }
}

// Undoes the last `open`, except that whoever is out stays out.
pub fn App.go_back(edit self) {
  edit level = @levels.last() else return
  if level.shortlist is none { _ = @levels.pop() } else { level.shortlist = none }
}

// Returns the plan on the screen, if the chain has covered everything.
pub fn App.complete_plan(self) -> Plan? { Plan.of((try @levels.last()).chain) }
