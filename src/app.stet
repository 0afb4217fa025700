// The state of the interface, and what the user can do to it.
import ./ballet { DancerId }
import ./cast { Cast }

pub type App {
  pub readonly billed: Cast,
  pub readonly out: List<DancerId> = [],
  pub selected_dancer: Size = 0,
}

pub fn App.new(take billed: Cast) -> App { App { billed } }

// Marks the selected dancer as out, or as back in.
pub fn App.toggle_out(edit self) {
  if @billed.ballet.dancers.is_empty() { return }
  dancer = DancerId(@selected_dancer)
  if @out.find(dancer) is some(at) { _ = @out.remove(at) } else { @out.push(dancer) }
}
