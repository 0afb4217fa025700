// Why the rest of an evening has the same times as the whole.
part of ballet

// Any stretch of the rest lasts as long as it does in the whole evening.
pub proof fn Ballet.keeps_lengths(
  self,
  whole: Ballet,
  line: Size,
  left: [RoleId],
  from: Size,
  to: Size,
) {
  require @is_rest_of(whole, line, left), from <= to <= @scenes.size
  claim @scenes[from..to].sum(scene => Int(scene.length))
    == whole.scenes[line + from..line + to].sum(scene => Int(scene.length))
  decreases to

  if from < to { @keeps_lengths(whole, line, left, from, to - 1) }
}
