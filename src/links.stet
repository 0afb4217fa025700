// Which roles bear on which. The search asks too often to work this out from the running order each
// time.
import ./ballet { Ballet, RoleId }

pub data Links {
  // For each role, the others that its dancer can't take.
  clashing: List<List<RoleId>>,
  // For each role, the others that it's partnered with.
  partners: List<List<RoleId>>,
}

pub fn Links.new(ballet: Ballet) -> Links {
  count = ballet.roles.size
  var clashing = List.filled(count, List<RoleId>()), partners = List.filled(count, List<RoleId>())
  for a in 0..count {
    for b in 0..count {
      if a == b { continue }
      if ballet.clash(a, b) is not none { clashing[a].push(b) }
      if ballet.are_partnered(a, b) { partners[a].push(b) }
    }
  }

  Links { clashing, partners }
}
