// Which roles bear on which. The search asks too often to work this out from the running order each
// time.
import ./ballet { Ballet, RoleId }

pub data Links {
  // For each role, the others that its dancer can't take.
  clashing: List<List<RoleId>>,
  // For each role, the others that it's partnered with.
  partners: List<List<RoleId>>,
  // Sets of roles that all clash with each other, and so need a different dancer each. The largest
  // come first.
  crowds: List<List<RoleId>>,
}

pub fn Links.new(ballet: Ballet) -> Links {
  count = ballet.roles.size
  var clashing = List.filled(count, List<RoleId>()), partners = List.filled(count, List<RoleId>())
  for a in 0..count {
    for b in 0..count {
      if a == b { continue }
      if ballet.clash(a, b) is not none { clashing[a].push(b) }
      if ballet.are_partnered(a, b) { partners[a].push(b) }
    }
  }

  var crowds = List<List<RoleId>>()
  for scene in ballet.scenes {
    if not scene.roles.is_empty() { _ = crowds.push_unique(crowd_around(scene.roles, clashing)) }
  }

  Links { clashing, partners, crowds: crowds.sorted_by(crowd => -crowd.size) }
}

// Returns a scene's roles, together with any others that clash with all of them and each other.
fn crowd_around(on_stage: [RoleId], clashing: [List<RoleId>]) -> List<RoleId> {
  var crowd = copy on_stage
  for role, others in clashing {
    if crowd.all(member => others.has(member)) { crowd.push(role) }
  }

  crowd.sorted()
}
