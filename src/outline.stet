// A chain as a tree, in which each role is under the step that left it empty.
import ./ballet { RoleId }
import ./chain { Chain }

// `guide` is the lines that join the row to its parent. `step` is the position of the step that
// filled the role, or none while it's empty.
pub data Row { guide: Text, role: RoleId, step: Size? }

pub fn rows(chain: Chain) -> List<Row> {
  var found = List<Row>()
  for role in chain.billed.without(chain.out).empty_roles() {
    add_rows(edit found, chain, role, "", "")
  }

  found
}

fn add_rows(edit found: List<Row>, chain: Chain, role: RoleId, guide: Str, indent: Str) {
  step = chain.steps.find_where(each => each.role == role)
  found.push(Row { guide, role, step })

  emptied = chain.steps[step else return].emptied
  for at, child in emptied {
    (branch, below) = if at == emptied.size - 1 { ("└ ", "  ") } else { ("├ ", "│ ") }
    add_rows(edit found, chain, child, "{indent}{branch}", "{indent}{below}")
  }
}
