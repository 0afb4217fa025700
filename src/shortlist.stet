// Everyone who might step into one empty role, with short chains first.
import ./ballet { DancerId, RoleId }
import ./cast { Cast }
import ./chain { Chain }
import ./links { Links }
import ./search { Search }

// A dancer is `blocked` if stepping in would empty a role that the chain has already filled, and
// `too_late` if there's no time to dress, whether or not they're blocked as well.
pub type Prospect = open(Search) | blocked(RoleId) | too_late

pub data Candidate { dancer: DancerId, prospect: Prospect }

pub type Shortlist {
  pub readonly chain: ProofOnly<Chain>,
  pub readonly role: RoleId,
  pub readonly candidates: List<Candidate>,
  pub readonly selected: Size = 0,
  // Whether the user has moved the selection or opened a name.
  pub readonly is_touched: Bool = false,
}
  // A selection that hasn't been touched is on the first name.
  claim @is_touched or @selected == 0
  // Everyone who could step in is listed.
  claim every dancer: DancerId {
    if @chain.allows(@role, dancer) {
      any candidate in @candidates { candidate.dancer == dancer }
    }
  }
  claim every candidate in @candidates { candidate.is_for(@chain, @role) }
  claim every later in 0..@candidates.size {
    every earlier in 0..later { @candidates[earlier].can_precede(@candidates[later]) }
  }

// A dancer is only ruled out if they can't step in, and otherwise the search starts from their
// step. They're too late exactly when there's no time to dress.
spec fn Candidate.is_for(self, chain: Chain, role: RoleId) -> Bool {
  match @prospect {
    :open(search) => chain.has_time_for(role) and search.start.is_one_step_on(chain, role, @dancer)
    :blocked(_) => chain.has_time_for(role) and not chain.allows(role, @dancer)
    :too_late => not chain.has_time_for(role)
  }
}

// Short chains are first, then those still being searched, then dead ends, then those ruled out.
spec fn Candidate.can_precede(self, later: Candidate) -> Bool {
  :open(other) = later.prospect else return true
  :open(own) = @prospect else return false
  match other.outlook {
    :shortest(longer) => own.outlook is :shortest(found) and found.steps.size <= longer.steps.size
    :at_least(_) => own.outlook is not :dead_end
    :dead_end => true
  }
}

// If the evening can be saved at all, then once the searches have ended, the first name on the list
// saves it in as few changes as any cast could.
pub proof fn first_is_best(list: Shortlist, tonight: Cast) {
  require list.chain.cast.dancers.get(list.role) == some(none), list.chain.can_end_with(tonight)
  require not list.is_searching()
  claim list.candidates.first()?.prospect is some(:open(search))
    and search.outlook is :shortest(found)
    and found.finishes(list.chain)
    and found.steps.size <= tonight.changes_from(list.chain.billed)

  if tonight.dancers[list.role] is some(dancer) {
    prove list.chain.allows(list.role, dancer)
    if list.candidates.find_where(candidate => candidate.dancer == dancer) is some(at) {
      prove list.candidates[at].prospect is :open(own) and own.start.can_end_with(tonight)
      prove list.candidates[at].prospect is :open(own)
        and own.outlook is :shortest(best)
        and best.steps.size <= tonight.changes_from(list.chain.billed)
      prove list.candidates[0].can_precede(list.candidates[at])
    }
  }
}

// How much searching is done between two keys. For a full company that's usually well under a
// second, but in a hard search a key can wait for two.
const branches_per_slice = 400

// Most lists are in their final order after this one call. `search_more` finishes the others.
pub fn Shortlist.new(chain: Chain, role: RoleId, links: Frozen<Links>) -> Shortlist {
  proved require identical(links.ballet, chain.cast.ballet)
  claim identical(result.chain, chain) and result.role == role and not result.is_touched

  var candidates = chain.understudies(role).map(dancer => candidate_for(chain, role, dancer, links))
  search_and_sort(edit candidates)
  Shortlist { chain: proof_only(chain), role, candidates }
}

fn candidate_for(chain: Chain, role: RoleId, dancer: DancerId, links: Frozen<Links>) -> Candidate {
  proved require identical(links.ballet, chain.cast.ballet)
  claim result.dancer == dancer and result.is_for(chain, role)

  if chain.is_too_late(role) { return Candidate { dancer, prospect: :too_late } }
  if chain.obstacle(role, dancer) is some(filled) {
    return Candidate { dancer, prospect: :blocked(filled) }
  }

  next = chain.step_in(role, dancer) else panic("an understudy with no obstacle can step in")
  Candidate { dancer, prospect: :open(Search.new(next, links)) }
}

pub fn Shortlist.selected_candidate(self) -> read Candidate? { @candidates.get(@selected) }

// Selecting the row that's already selected doesn't count as touching it.
pub fn Shortlist.select(edit self, row: Size) {
  claim identical(self, Shortlist {
    ..old self,
    selected: row,
    is_touched: old @is_touched or row != old @selected,
  })

  if row != @selected { @touch() }
  @selected = row
}

pub fn Shortlist.touch(edit self) {
  claim identical(self, Shortlist { ..old self, is_touched: true })

  @is_touched = true
}

// Touches the selection, and puts it on a dancer who is on the list.
pub fn Shortlist.select_dancer(edit self, dancer: DancerId) {
  claim identical(self, Shortlist { ..old self, selected: @selected, is_touched: true })
  claim @selected_candidate()?.dancer == dancer

  @touch()
  @selected = @candidates.find_where(candidate => candidate.dancer == dancer)
    else panic("the dancer is one of the role's understudies")
}

pub fn Shortlist.is_searching(self) -> Bool {
  @candidates.any(candidate => candidate.is_searching())
}

// A selection that the user has touched stays with its dancer, so a key that's on its way can't
// choose someone else. Any other stays on the first row, where the shortest chain will be.
pub fn Shortlist.search_more(edit self) {
  claim identical(@chain, old @chain) and @role == old @role and @is_touched == old @is_touched
  claim if @is_touched and (old self).selected_candidate() is some(was) {
    @selected_candidate()?.dancer == was.dancer
  }

  dancer = @selected_candidate()?.dancer
  search_and_sort(edit @candidates)
  if @is_touched {
    @selected = @candidates.find_where(candidate => candidate.dancer == dancer) else 0
  }
}

// Shares a slice of work among the searches that haven't finished, and sorts the list again.
fn search_and_sort(edit candidates: List<Candidate>) {
  claim every was in old candidates {
    any now in candidates { now.dancer == was.dancer }
  }

  claim every now in candidates {
    any was in old candidates { now.is_later_state_of(was) }
  }

  claim every later in 0..candidates.size {
    every earlier in 0..later { candidates[earlier].can_precede(candidates[later]) }
  }

  var branches = 0
  while branches < branches_per_slice and candidates.any(candidate => candidate.is_searching()) {
    invariant candidates.size == old candidates.size
    invariant every at, now in candidates { now.is_later_state_of((old candidates)[at]) }

    for edit candidate in candidates {
      invariant candidates.size == old candidates.size
      invariant every at, now in candidates { now.is_later_state_of((old candidates)[at]) }

      if edit candidate.prospect is :open(search) and not search.is_finished() {
        search.advance()
        branches += 1
      }
    }
  }

  candidates.sort_by(candidate => candidate.rank())
}

spec fn Candidate.is_later_state_of(self, was: Candidate) -> Bool {
  @dancer == was.dancer and match @prospect {
    :open(search) => was.prospect is :open(earlier) and identical(search.start, earlier.start)
    :blocked(_) => was.prospect is :blocked(_)
    :too_late => was.prospect is :too_late
  }
}

fn Candidate.is_searching(self) -> Bool { @prospect is :open(search) and not search.is_finished() }

// Ties go to whoever is earlier in the file.
fn Candidate.rank(self) -> (Int, Int, Int) {
  :open(search) = @prospect else return (3, 0, Int(@dancer))
  match search.outlook {
    :shortest(chain) => (0, chain.steps.size, Int(@dancer))
    :at_least(length) => (1, length, Int(@dancer))
    :dead_end => (2, 0, Int(@dancer))
  }
}
