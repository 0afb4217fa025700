// A chain that has covered everything, and the sheet that announces it.
import unicode
import ./ballet { Cue, DancerId, RoleId }
import ./cast { Cast }
import ./chain { Chain }
import ./wording

// If there's a cue, the casts are for just the rest of the evening, so a role's first scene is its
// next one.
pub type Plan { billed: Cast, out: List<DancerId>, cue: Cue?, tonight: Cast }
  claim identical(@tonight.ballet, @billed.ballet)
  // Every role has a dancer, who isn't out.
  claim every role in 0..@tonight.dancers.size {
    @tonight.dancers[role] is some(dancer) and not @out.has(dancer)
  }
  // Whoever takes over a role has time to dress for it.
  claim every role in 0..@tonight.dancers.size {
    if @cue is some(cue) and @tonight.dancers[role] != @billed.dancers[role] {
      @tonight.ballet.has_time_to_dress(role, cue.hold)
    }
  }

// `replaces` is none if the role was billed with no dancer.
data Change { role: RoleId, dancer: DancerId, replaces: DancerId? }

// The sheet's text, with its table apart from the sentences around it. The table is empty if
// nothing changes.
pub data SheetParts { heading: Text, table: Text, closing: Text }

// Returns none while any role is empty.
pub fn Plan.of(chain: Chain) -> Plan? {
  claim (result is none) == chain.cast.dancers.any(dancer => dancer is none)
  claim if result is some(plan) {
    identical(plan, Plan {
      billed: chain.billed,
      out: chain.out,
      cue: chain.cue,
      tonight: chain.cast,
    })
  }

  if chain.cast.dancers.has(none) { return none }
  Plan { billed: chain.billed, out: chain.out, cue: chain.cue, tonight: chain.cast }
}

// Whoever has to be ready first is at the top.
fn Plan.changes(self) -> List<Change> {
  // Every change is listed.
  claim every role in 0..@tonight.dancers.size {
    if @tonight.dancers[role] != @billed.dancers[role] { result.any(change => change.role == role) }
  }

  // All that's listed is a change, with the right dancers.
  claim every change in result {
    change.role < @tonight.dancers.size
      and @tonight.dancers[change.role] == change.dancer
      and @billed.dancers[change.role] == change.replaces
      and change.replaces != change.dancer
  }

  // No role is listed twice.
  claim result.all_distinct(change => change.role)
  claim every at in 1..result.size {
    ballet = @tonight.ballet
    ballet.first_entrance(result[at - 1].role) <= ballet.first_entrance(result[at].role)
  }

  var changes = List<Change>()
  for role, holder in @tonight.dancers {
    dancer = holder else panic("a plan has no empty role")
    replaces = @billed.dancers[role]
    if replaces != dancer { changes.push(Change { role, dancer, replaces }) }
  }

  changes.sorted_by(change => @tonight.ballet.first_entrance(change.role))
}

// The row names the role, who dances it tonight, who was billed for it and its first scene.
spec fn Plan.is_row_for(self, row: [Text], role: RoleId) -> Bool {
  ballet = @tonight.ballet
  some(some(dancer)) = @tonight.dancers.get(role) else return false
  row.size == 4
    and row[0] == ballet.roles[role].name
    and ballet.dancers.get(Int(dancer)) == row[1]
    and match @billed.dancers[role] {
      some(billed) => ballet.dancers.get(Int(billed)) == row[2]
      none => row[2] == "(not cast)"
    }
    and ballet.scenes.first_where(scene => scene.roles.has(role))?.name == row[3]
}

fn Plan.table_rows(self) -> List<List<Text>> {
  // Under the titles, there's one row for each change and no other.
  claim result.size == @changes().size + 1
  claim (result.size == 1) == (@tonight.dancers == @billed.dancers)
  claim result[0] == ["ROLE", "DANCED BY", "IN PLACE OF", "FIRST ON IN"]
  claim every at, change in @changes() { @is_row_for(result[at + 1], change.role) }

  ballet = @tonight.ballet
  var rows: List<List<Text>> = [["ROLE", "DANCED BY", "IN PLACE OF", "FIRST ON IN"]]
  for change in @changes() {
    rows.push([
      ballet.roles[change.role].name,
      ballet.dancers[change.dancer],
      if change.replaces is some(billed) { ballet.dancers[billed] } else { "(not cast)" },
      ballet.scenes[ballet.first_entrance(change.role)].name,
    ])
  }

  rows
}

fn Plan.heading(self) -> Text {
  ballet = @tonight.ballet
  title = "{ballet.title}\nCAST CHANGES\n\n"
  var notices = List<Text>()
  if @cue is some(cue) {
    notices.push(wording.next_line(cue))
    if wording.hold(cue) is some(held) { notices.push(held) }
  }

  if not @out.is_empty() {
    notices.push("Not dancing: {wording.dancer_names(ballet, @out)}")
  }

  if notices.is_empty() { title } else { "{title}{notices.join("\n")}\n\n" }
}

// The changes for the stage door.
pub fn Plan.sheet(self) -> Text {
  // It has the whole table, and only says that nothing changes if that's so.
  claim if @tonight.dancers == @billed.dancers {
    result == @heading() + "Every role is danced as billed.\n"
  } else {
    laid_out = unicode.format_table(@table_rows(), [])
    result == @heading() + laid_out + "\nEvery other role is danced as billed.\n"
  }

  parts = @sheet_parts()
  parts.heading + parts.table + parts.closing
}

pub fn Plan.sheet_parts(self) -> SheetParts {
  (heading, rows) = (@heading(), @table_rows())
  if rows.size == 1 {
    return SheetParts { heading, table: "", closing: "Every role is danced as billed.\n" }
  }

  table = unicode.format_table(rows, [])
  SheetParts { heading, table, closing: "\nEvery other role is danced as billed.\n" }
}
