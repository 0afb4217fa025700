// Everyone who might step into one empty role, with short chains first.
import ./ballet { DancerId, RoleId }
import ./chain { Chain }
import ./links { Links }
import ./search { Search }

// A dancer is `blocked` if stepping in would empty a role that the chain has already filled.
pub type Prospect = open(Search) | blocked(RoleId)

pub data Candidate { dancer: DancerId, prospect: Prospect }

pub type Shortlist {
  pub readonly role: RoleId,
  pub readonly candidates: List<Candidate>,
  pub selected: Size = 0,
}

// About as much searching as fits between two keys, for a full company.
const branches_per_slice = 400

// Most lists are in their final order after this one call. `search_more` finishes the others.
pub fn Shortlist.new(chain: Chain, role: RoleId, links: Frozen<Links>) -> Shortlist {
  candidates = chain.understudies(role).map(dancer => {
    Candidate { dancer, prospect: prospect_of(chain, role, dancer, links) }
  })

  var shortlist = Shortlist { role, candidates }
  shortlist.search_more()
  shortlist.selected = 0
  shortlist
}

fn prospect_of(chain: Chain, role: RoleId, dancer: DancerId, links: Frozen<Links>) -> Prospect {
  if chain.obstacle(role, dancer) is some(filled) { return :blocked(filled) }
  next = chain.step_in(role, dancer) else panic("an understudy with no obstacle can step in")
  :open(Search.new(next, links))
}

pub fn Shortlist.selected_candidate(self) -> read Candidate? { @candidates.get(@selected) }

pub fn Shortlist.is_searching(self) -> Bool {
  @candidates.any(candidate => candidate.is_searching())
}

// Shares a slice of work among the searches that haven't finished, and sorts the list again. The
// selection stays with its dancer, so a key that's on its way can't choose someone else.
pub fn Shortlist.search_more(edit self) {
  var branches = 0
  while branches < branches_per_slice and @is_searching() {
    for edit candidate in @candidates {
      if edit candidate.prospect is :open(search) and not search.is_finished() {
        search.advance()
        branches += 1
      }
    }
  }

  dancer = @selected_candidate()?.dancer
  @candidates.sort_by(candidate => candidate.rank())
  @selected = @candidates.find_where(candidate => candidate.dancer == dancer) else 0
}

fn Candidate.is_searching(self) -> Bool { @prospect is :open(search) and not search.is_finished() }

// Ties go to whoever is earlier in the file.
fn Candidate.rank(self) -> (Int, Int, Int) {
  :open(search) = @prospect else return (3, 0, Int(@dancer))
  match search.outlook {
    :shortest(chain) => (0, chain.steps.size, Int(@dancer))
    :at_least(length) => (1, length, Int(@dancer))
    :dead_end => (2, 0, Int(@dancer))
  }
}
