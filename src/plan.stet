// A chain that has covered everything, and the sheet that announces it.
import unicode
import ./ballet { DancerId, RoleId }
import ./cast { Cast }
import ./chain { Chain }
import ./wording

pub type Plan { billed: Cast, out: List<DancerId>, tonight: Cast }
  claim identical(@tonight.ballet, @billed.ballet)
  // Every role has a dancer, who isn't out.
  claim every role in 0..@tonight.dancers.size {
    @tonight.dancers[role] is some(dancer) and not @out.has(dancer)
  }

// `replaces` is none if the role was billed with no dancer.
data Change { role: RoleId, dancer: DancerId, replaces: DancerId? }

// Returns none while any role is empty.
pub fn Plan.of(chain: Chain) -> Plan? {
  claim (result is none) == chain.cast.dancers.any(dancer => dancer is none)
  claim if result is some(plan) {
    identical(plan, Plan { billed: chain.billed, out: chain.out, tonight: chain.cast })
  }

  if chain.cast.dancers.has(none) { return none }
  Plan { billed: chain.billed, out: chain.out, tonight: chain.cast }
}

fn Plan.changes(self) -> List<Change> {
  // Every change is listed.
  claim every role in 0..@tonight.dancers.size {
    if @tonight.dancers[role] != @billed.dancers[role] { result.any(change => change.role == role) }
  }

  // All that's listed is a change, with the right dancers.
  claim every change in result {
    change.role < @tonight.dancers.size
      and @tonight.dancers[change.role] == change.dancer
      and @billed.dancers[change.role] == change.replaces
      and change.replaces != change.dancer
  }

  var changes = List<Change>()
  for role, holder in @tonight.dancers {
    dancer = holder else panic("a plan has no empty role")
    replaces = @billed.dancers[role]
    if replaces != dancer { changes.push(Change { role, dancer, replaces }) }
  }

  changes
}

// The changes for the stage door. Whoever has to be ready first is at the top.
pub fn Plan.sheet(self) -> Text {
  ballet = @tonight.ballet
  var sheet = "{ballet.title}\nCAST CHANGES\n\n"
  if not @out.is_empty() {
    sheet.add("Not dancing: {wording.dancer_names(ballet, @out)}\n\n")
  }

  changes = @changes().sorted_by(change => ballet.first_entrance(change.role))
  if changes.is_empty() { return sheet + "Every role is danced as billed.\n" }

  var rows: List<List<Text>> = [["ROLE", "DANCED BY", "IN PLACE OF", "FIRST ON IN"]]
  for change in changes {
    rows.push([
      ballet.roles[change.role].name,
      ballet.dancers[change.dancer],
      if change.replaces is some(billed) { ballet.dancers[billed] } else { "(not cast)" },
      ballet.scenes[ballet.first_entrance(change.role)].name,
    ])
  }

  sheet + unicode.format_table(rows, []) + "\nEvery other role is danced as billed.\n"
}
