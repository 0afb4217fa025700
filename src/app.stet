// The state of the interface, and what the user can do to it.
import ./ballet { Cue, DancerId, Hold, RoleId, longest_hold }
import ./cast { Cast }
import ./chain { Chain, Step }
import ./links { Links }
import ./plan { Plan }
import ./shortlist { Shortlist }

part proofs/app

// What's showing. `App.screen` is the one place that decides it.
pub type Screen =
  | company
  | running_order(selected_row: Size)
  | empty_roles(read Chain, selected_row: Size)
  | shortlist(read Chain, read Shortlist)
  | sheet(Plan)

// One depth of the descent. It shows the chain's empty roles, until one is opened as a shortlist.
// A list that's out of sight is dropped if the hold changes, and made again on the way back.
pub data Level { chain: Chain, selected_role: Size = 0, shortlist: Shortlist? = none }

// The chain of `next` came from opening a name here, and the list is still on that name.
spec fn Level.leads_to(self, next: Level) -> Bool {
  step = next.chain.steps.last() else return false
  next.chain.is_one_step_on(@chain, step.role, step.dancer)
    and @chain.cast.dancers.get(step.role) == some(none)
    and (@shortlist is none or @has_open(step.role, step.dancer))
}

// This role's list is open, and its selection stays with `kept`, or else is untouched.
spec fn Level.has_open(self, role: RoleId, kept: DancerId?) -> Bool {
  opened = @shortlist else return false
  opened.role == role
    and opened.is_touched == (kept is not none)
    and (kept is none or opened.selected_candidate()?.dancer == kept)
}

spec fn Level.has_choices_of(self, was: Level) -> Bool {
  @chain.steps == was.chain.steps
    and identical(@chain.cast, was.chain.cast)
    and @selected_role == was.selected_role
}

// Returns what `reopen` would need to bring back the list that's open, if there is one.
fn Level.bookmark(self) -> (RoleId, DancerId?)? {
  opened = try @shortlist
  (opened.role, if opened.is_touched { opened.selected_candidate()?.dancer } else { none })
}

// Makes the role's list afresh, with the selection on `kept`, or else untouched.
fn Level.reopen(edit self, role: RoleId, kept: DancerId?, links: Frozen<Links>) {
  proved require identical(links.ballet, @chain.cast.ballet)
  claim identical(self, Level { ..old self, shortlist: @shortlist }) and @has_open(role, kept)
  claim @shortlist is some(opened) and identical(opened.chain, @chain)

  var opened = Shortlist.new(@chain, role, links)
  if kept is some(dancer) { opened.select_dancer(dancer) }
  @shortlist = opened
}

pub type App {
  pub readonly billed: Cast,
  pub readonly out: List<DancerId> = [],
  // It's none before the curtain.
  pub readonly cue: Cue? = none,
  pub selected_dancer: Size = 0,
  // The selected row of the running order, while that's open. Row 0 is before the curtain.
  pub order_row: Size? = none,
  // The descent so far, of which only the last level can be on the screen.
  pub readonly levels: List<Level> = [],
  // The choice for which a shorter hold was refused, until she opens, goes back or holds longer.
  pub readonly needs_hold: Step? = none,
  // The plan that the user has chosen, to be printed once the screen has closed.
  pub readonly to_print: Plan? = none,
  // The billing for the scenes that are still to come.
  remaining: Cast,
  links: Frozen<Links>,
}
  claim if @cue is some(cue) {
    @remaining.is_rest_of(@billed, cue.line)
  } else {
    identical(@remaining, @billed)
  }
  claim identical(@links.ballet, @remaining.ballet)
  // Every chain starts from that billing, with the chosen line and hold, and leaves out just those
  // who are marked as out.
  claim every level in @levels {
    identical(level.chain.billed, @remaining)
      and level.chain.out == @out
      and level.chain.cue == @cue
  }
  // A list is never stale: it's for an empty role of the chain that it's shown with.
  claim every level in @levels {
    if level.shortlist is some(opened) {
      identical(opened.chain, level.chain)
        and level.chain.cast.dancers.get(opened.role) == some(none)
    }
  }
  // Each level is one choice on from the one before, and the first has none.
  claim if @levels.first() is some(level) { level.chain.steps.is_empty() }
  claim every at in 1..@levels.size { @levels[at - 1].leads_to(@levels[at]) }
  claim every later in 0..@levels.size {
    every earlier in 0..later {
      @levels[earlier].chain.steps.is_prefix_of(@levels[later].chain.steps)
    }
  }

pub fn App.new(take billed: Cast) -> App {
  claim identical(result.billed, billed) and result.out.is_empty() and result.to_print is none
  claim result.cue is none

  links = Frozen.of(Links.new(billed.ballet))
  App { billed, remaining: billed, links }
}

pub fn App.screen(self) -> Screen {
  if @order_row is some(row) { return :running_order(row) }
  level = @levels.last() else return :company
  if @complete_plan() is some(plan) { return :sheet(plan) }
  opened = level.shortlist else return :empty_roles(level.chain, level.selected_role)
  :shortlist(level.chain, opened)
}

pub fn App.open_running_order(edit self) {
  @order_row = if @cue is some(cue) { cue.line + 1 } else { 0 }
}

// Chooses the selected row of the running order, with no hold, and goes back to the company.
pub fn App.choose_row(edit self) {
  require @levels.is_empty()

  row = @order_row.take() else return
  if row == 0 {
    (@cue, @remaining) = (none, copy @billed)
  } else {
    (@cue, @remaining) = (@billed.ballet.cue(row - 1), @billed.rest_from(row - 1))
  }

  @links = Frozen.of(Links.new(@remaining.ballet))
}

// Makes the hold longer or shorter, unless no line is chosen, that would be out of range, or a
// dancer who has been chosen would be too late.
pub fn App.add_to_hold(edit self, minutes: Int) {
  // The hold changes whenever it can, and otherwise no list or chain does.
  claim if old @cue is some(was)
      and 0 <= was.hold + minutes <= longest_hold
      and every level in old @levels { level.chain.can_have_hold(was.hold + minutes) } {
    @cue == Cue { ..was, hold: was.hold + minutes }
  } else {
    @cue == old @cue and identical(@levels, old @levels)
  }

  // No choice is lost or altered, and nor is the selection among the empty roles.
  claim @out == old @out and @levels.size == old @levels.size
  claim every at, level in @levels { level.has_choices_of((old @levels)[at]) }

  // The same list is on the screen. An untouched selection stays so, and another keeps its dancer.
  claim if (old @levels).last() is some(was) and @levels.last() is some(now) {
    if was.shortlist is some(listed) {
      now.shortlist is some(opened)
        and opened.role == listed.role
        and if not listed.is_touched {
          not opened.is_touched
        } else if listed.selected_candidate() is some(candidate) {
          now.has_open(listed.role, candidate.dancer)
        }
    } else {
      now.shortlist is none
    }
  }

  cue = @cue else return
  hold = Hold.of(cue.hold + minutes) else return
  @needs_hold = @levels.last()?.chain.first_late_step(hold)
  if @needs_hold is not none { return }

  bookmark = @levels.last()?.bookmark()
  @set_hold(hold)
  if bookmark is some((role, kept)) { @levels[@levels.size - 1].reopen(role, kept, @links) }
}

// Gives the cue and every chain this hold, and drops the lists, which were for the old one.
fn App.set_hold(edit self, hold: Hold) {
  proved require every level in @levels { level.chain.can_have_hold(hold) }
  claim identical(self, App {
    ..old self,
    cue: (old @cue).map(cue => Cue { ..cue, hold }),
    levels: @levels,
  })

  claim @levels.size == old @levels.size
  claim every at, level in @levels {
    level.has_choices_of((old @levels)[at]) and level.shortlist is none
  }

  if edit @cue is some(cue) { cue.hold = hold }
  for at, edit level in @levels {
    invariant every each in 0..@levels.size {
      was = (old @levels)[each]
      if each < at {
        @levels[each].has_choices_of(was)
          and identical(@levels[each].chain.billed, was.chain.billed)
          and @levels[each].chain.out == was.chain.out
          and @levels[each].chain.cue == @cue
          and @levels[each].shortlist is none
      } else {
        identical(@levels[each], was)
      }
    }

    level.chain.set_hold(hold)
    level.shortlist = none
  }
}

// Marks the selected dancer as out, or as back in.
pub fn App.toggle_out(edit self) {
  require @levels.is_empty()

  if @billed.ballet.dancers.is_empty() { return }
  dancer = DancerId(@selected_dancer)
  if @out.find(dancer) is some(at) { _ = @out.remove(at) } else { @out.push(dancer) }
}

// Whether every role that's left has its dancer, so that there would be nothing to open.
pub fn App.is_as_billed(self) -> Bool { @out.is_empty() and @remaining.empty_roles().is_empty() }

// Returns the roles of those who are out that no chain covers, because they're over. Unlike a
// chain's roles, they have the file's positions.
pub fn App.roles_over(self) -> List<RoleId> {
  claim every role: RoleId {
    result.has(role)
      == (@billed.dancers.get(role) is some(some(dancer))
        and @out.has(dancer)
        and @cue is some(cue)
        and not @billed.ballet.is_still_on(role, cue.line))
  }

  cue = @cue else return []
  left = @billed.ballet.roles_left(cue.line)
  var over = List<RoleId>()
  for role, holder in @billed.dancers {
    if holder is some(dancer) and @out.has(dancer) and not left.has(role) { over.push(role) }
  }

  over
}

// Goes one step down, into whatever is selected. If nobody is out yet, the selected dancer is.
pub fn App.open(edit self) {
  // Opening a replacement takes that dancer's step, and no other.
  claim if (old @levels).last() is some(was) and was.shortlist is some(opened) {
    if opened.selected_candidate() is some(candidate)
        and was.chain.allows(opened.role, candidate.dancer) {
      @levels.last() is some(now)
        and now.chain.is_one_step_on(was.chain, opened.role, candidate.dancer)
    }
  }

  // The list that it was opened from keeps that dancer selected, for when the user comes back.
  claim if (old @levels).last()?.shortlist is some(was) and @levels.size > old @levels.size {
    @levels[@levels.size - 2].shortlist is some(now)
      and now.is_touched
      and now.selected_candidate()?.dancer == was.selected_candidate()?.dancer
  }

  @needs_hold = none
  if @levels.is_empty() {
    if @is_as_billed() { @toggle_out() }
    return @levels.push(Level { chain: Chain.new(@remaining, @out, @cue) })
  }

  edit level = @levels[@levels.size - 1]
  if edit level.shortlist is some(opened) {
    :open(search) = (opened.selected_candidate() else return).prospect else return
    next = Level { chain: search.start }
    opened.touch()
    @levels.push(next)
  } else if level.chain.cast.empty_roles().get(level.selected_role) is some(role) {
    level.shortlist = Shortlist.new(level.chain, role, @links)
  }
}

// Undoes the last `open`, except that whoever is out stays out.
pub fn App.go_back(edit self) {
  // Undoing a choice shows the list that it was made in, with that dancer selected.
  claim if (old @levels).last() is some(was)
      and was.shortlist is none
      and was.chain.steps.last() is some(undone) {
    @levels.size == old @levels.size - 1
      and @levels.last() is some(now)
      and now.has_open(undone.role, undone.dancer)
  }

  @needs_hold = none
  edit level = @levels.last() else return
  if level.shortlist.take() is not none { return }

  undone = @levels.pop()?.chain.steps.last() else return
  edit earlier = @levels[@levels.size - 1]
  if earlier.shortlist is none { earlier.reopen(undone.role, undone.dancer, @links) }
}

// Moves the selection in whichever list of roles or replacements is on the screen.
pub fn App.select(edit self, row: Size) {
  edit level = @levels.last() else return
  if edit level.shortlist is some(opened) { opened.select(row) } else { level.selected_role = row }
}

pub fn App.search_more(edit self) {
  edit level = @levels.last() else return
  if edit level.shortlist is some(opened) { opened.search_more() }
}

pub fn App.is_searching(self) -> Bool {
  @levels.last() is some(level) and level.shortlist is some(opened) and opened.is_searching()
}

// Chooses the plan on the screen as the one to print.
pub fn App.choose_plan(edit self) {
  claim identical(@to_print, (old self).complete_plan())

  @to_print = @complete_plan()
}

// Returns the plan on the screen, if the chain has covered everything.
pub fn App.complete_plan(self) -> Plan? { Plan.of((try @levels.last()).chain) }
