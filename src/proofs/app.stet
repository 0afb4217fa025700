// Why the changes in any chain can be made in the evening that the file describes.
part of app

// This goes by the file's own roles and running order, and not by the ballet that's made from them.
// A role that changes isn't over, and nobody is due on as it before they could have dressed.
pub proof fn App.changes_can_be_made(self, depth: Size, changed: RoleId) {
  require depth < @levels.size, @levels[depth].chain.cast.has_new_dancer(@remaining, changed)
  claim if @cue is some(cue) {
    whole = @billed.ballet
    role = whole.roles_left(cue.line)[changed]
    whole.is_still_on(role, cue.line) and every entrance in cue.line..whole.scenes.size {
      if whole.scenes[entrance].roles.has(role) {
        60 * cue.hold + whole.scenes[cue.line..entrance].sum(scene => Int(scene.length))
          >= whole.roles[role].dressing_time
      }
    }
  }

  if @cue is some(cue) {
    (whole, rest) = (@billed.ballet, @remaining.ballet)
    left = whole.roles_left(cue.line)
    prove every entrance in cue.line..whole.scenes.size {
      if whole.scenes[entrance].roles.has(left[changed]) {
        60 * cue.hold + whole.scenes[cue.line..entrance].sum(scene => Int(scene.length))
          >= whole.roles[left[changed]].dressing_time
      }
    } by {
      rest.keeps_lengths(whole, cue.line, left, 0, entrance - cue.line)
    }
  }
}
