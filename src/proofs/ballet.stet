// Why the rest of an evening has the same times as the whole.
part of ballet

// Any stretch of the rest lasts as long as it does in the whole evening.
pub proof fn Ballet.keeps_lengths(
  self,
  whole: Ballet,
  line: Size,
  left: [RoleId],
  from: Size,
  to: Size,
) {
  require @is_rest_of(whole, line, left), from <= to <= @scenes.size
  claim @scenes[from..to].sum(scene => Int(scene.length))
    == whole.scenes[line + from..line + to].sum(scene => Int(scene.length))
  decreases to

  if from < to { @keeps_lengths(whole, line, left, from, to - 1) }
}

// Leaving out the scenes that are over can't make a clash.
pub proof fn Ballet.keeps_time_to_change(
  self,
  whole: Ballet,
  line: Size,
  left: [RoleId],
  from: RoleId,
  into: RoleId,
) {
  require @is_rest_of(whole, line, left), from < left.size, into < left.size
  require whole.has_time_to_change(left[from], left[into])
  claim @has_time_to_change(from, into)

  prove every exit in 0..@scenes.size {
    every entrance in exit + 1..@scenes.size {
      if @scenes[exit].roles.has(from) and @scenes[entrance].roles.has(into) {
        @scenes[exit + 1..entrance].sum(scene => Int(scene.length)) >= @roles[into].dressing_time
      }
    }
  } by {
    @keeps_lengths(whole, line, left, exit + 1, entrance)
    prove whole.scenes[line + exit].roles.has(left[from])
    prove whole.scenes[line + entrance].roles.has(left[into])
  }
}
