// What stays the same whoever is cast: the roles, the running order and what the dancers have
// rehearsed.

part proofs/ballet

// A position in one ballet's `roles`, and the type doesn't say which. Once a line is chosen there
// are two ballets: the file's, and the rest of the evening from `rest_from`, where the roles that
// are left have new positions. `App.billed` and `App.roles_over` use the file's. Chains, lists,
// searches and plans use their own cast's, which is the rest. `roles_left(line)[role]` turns one of
// those into the file's.
pub type RoleId = Size
pub type DancerId = index of Ballet.dancers
pub type Seconds = u32

pub data Role {
  name: Text,
  // How long it takes to get into this role's costume, from any other.
  dressing_time: Seconds,
  known_by: List<DancerId>,
}

// An interval is a scene with no roles.
pub data Scene { name: Text, length: Seconds, roles: List<RoleId> }

pub data Ballet {
  title: Text,
  dancers: List<Text>,
  roles: List<Role>,
  // In running order.
  scenes: List<Scene>,
  // Each of these two holds a pair in either order.
  partnered: Set<(RoleId, RoleId)>,
  rehearsed: Set<(DancerId, DancerId)>,
}

// A pause before the next line, in minutes.
pub const longest_hold = 60
pub type Hold = Int where 0 <= it <= longest_hold

// The line that's about to start, once the curtain has gone up. `line` is its position in the whole
// evening. A cue goes with the ballet from `rest_from(line)`, in which that line is the first.
pub data Cue {
  line: Size,
  name: Text,
  // The name of the line above it, since intervals often share a name.
  after: Text?,
  hold: Hold,
}

// Why one dancer can't take two roles. The numbers are positions in `Ballet.scenes`.
pub type Clash = same_scene(Size) | rushed(CostumeChange)

pub data CostumeChange { exit: Size, entrance: Size, into: RoleId }

pub spec fn Ballet.share_stage(self, a: RoleId, b: RoleId) -> Bool {
  any scene in @scenes { scene.roles.has(a) and scene.roles.has(b) }
}

// Between any exit as `from` and any later entrance as `into`, there's time to dress for `into`.
pub spec fn Ballet.has_time_to_change(self, from: RoleId, into: RoleId) -> Bool {
  into < @roles.size and every exit in 0..@scenes.size {
    every entrance in exit + 1..@scenes.size {
      if @scenes[exit].roles.has(from) and @scenes[entrance].roles.has(into) {
        @scenes[exit + 1..entrance].sum(scene => Int(scene.length)) >= @roles[into].dressing_time
      }
    }
  }
}

pub spec fn Ballet.can_double(self, a: RoleId, b: RoleId) -> Bool {
  not @share_stage(a, b) and @has_time_to_change(a, b) and @has_time_to_change(b, a)
}

// No rule stops `first` from dancing `a` on the night that `second` dances `b`.
pub spec fn Ballet.can_cast_both(
  self,
  a: RoleId,
  first: DancerId,
  b: RoleId,
  second: DancerId,
) -> Bool {
  (first != second or @can_double(a, b))
    and (not @are_partnered(a, b) or @have_rehearsed(first, second))
}

pub fn Ballet.knows(self, dancer: DancerId, role: RoleId) -> Bool {
  role < @roles.size and @roles[role].known_by.has(dancer)
}

pub fn Ballet.are_partnered(self, a: RoleId, b: RoleId) -> Bool {
  @partnered.has((a, b)) or @partnered.has((b, a))
}

pub fn Ballet.have_rehearsed(self, a: DancerId, b: DancerId) -> Bool {
  @rehearsed.has((a, b)) or @rehearsed.has((b, a))
}

// Returns why one dancer can't take both roles, or none if one can.
pub fn Ballet.clash(self, a: RoleId, b: RoleId) -> Clash? {
  require a < @roles.size, b < @roles.size
  claim (result is none) == @can_double(a, b)

  if @scenes.find_where(scene => scene.roles.has(a) and scene.roles.has(b)) is some(shared) {
    return :same_scene(shared)
  }

  :rushed(try (@rushed_change(a, b) else @rushed_change(b, a)))
}

fn Ballet.rushed_change(self, from: RoleId, into: RoleId) -> CostumeChange? {
  require into < @roles.size
  claim (result is none) == @has_time_to_change(from, into)

  for exit in 0..@scenes.size {
    if not @scenes[exit].roles.has(from) { continue }
    for entrance in exit + 1..@scenes.size {
      if not @scenes[entrance].roles.has(into) { continue }
      change = CostumeChange { exit, entrance, into }
      if @time_for(change) < @roles[into].dressing_time { return change }
    }
  }

  none
}

// The seconds that the running order leaves for this change.
pub fn Ballet.time_for(self, change: CostumeChange) -> Int {
  require change.exit < change.entrance <= @scenes.size

  @scenes[change.exit + 1..change.entrance].sum(scene => Int(scene.length))
}

// Returns the position of the first scene that has this role.
pub fn Ballet.first_entrance(self, role: RoleId) -> Size {
  claim result < @scenes.size and @scenes[result].roles.has(role)
  claim every earlier in 0..result { not @scenes[earlier].roles.has(role) }

  @scenes.find_where(scene => scene.roles.has(role)) else panic("a file's roles are all in a scene")
}

// Returns the position of the last scene that has this role.
pub fn Ballet.last_scene(self, role: RoleId) -> Size {
  claim result < @scenes.size and @scenes[result].roles.has(role)
  claim not @is_still_on(role, result + 1)

  @scenes.find_last_where(scene => scene.roles.has(role))
    else panic("a file's roles are all in a scene")
}

pub fn Ballet.cue(self, line: Size, hold: Hold = 0) -> Cue {
  require line < @scenes.size

  Cue { line, name: @scenes[line].name, after: @scenes.get(line - 1)?.name, hold }
}

// Someone who starts dressing now, this many minutes before the first line, is ready for each of
// the role's scenes.
pub spec fn Ballet.has_time_to_dress(self, role: RoleId, hold: Int) -> Bool {
  role < @roles.size and every entrance in 0..@scenes.size {
    if @scenes[entrance].roles.has(role) {
      60 * hold + @scenes[..entrance].sum(scene => Int(scene.length)) >= @roles[role].dressing_time
    }
  }
}

// The seconds from now until the role is on.
pub fn Ballet.time_before(self, role: RoleId, hold: Hold) -> Int {
  60 * hold + @scenes[..@first_entrance(role)].sum(scene => Int(scene.length))
}

// Returns how many more minutes of hold it would take for someone to dress for the role.
pub fn Ballet.minutes_short(self, role: RoleId, hold: Hold) -> Int {
  require role < @roles.size
  claim result >= 0 and @has_time_to_dress(role, hold + result)
  claim result == 0 or not @has_time_to_dress(role, hold + result - 1)

  max(@roles[role].dressing_time - @time_before(role, hold), 0).ceil_div(60)
}

// Whether the role is on in this line of the running order or a later one. If not, it's over.
pub spec fn Ballet.is_still_on(self, role: RoleId, line: Size) -> Bool {
  any at in line..@scenes.size { @scenes[at].roles.has(role) }
}

// Returns the roles that aren't over when this line is about to start.
pub fn Ballet.roles_left(self, line: Size) -> List<RoleId> {
  require line <= @scenes.size
  claim every role: RoleId {
    result.has(role) == (role < @roles.size and @is_still_on(role, line))
  }

  claim result.all_distinct(role => role)

  var left = List<RoleId>()
  for role in 0..@roles.size {
    if @scenes[line..].any(scene => scene.roles.has(role)) { left.push(role) }
  }

  left
}

// This is `whole` from `line` on, and its roles are those at the positions `left` in `whole`.
pub spec fn Ballet.is_rest_of(self, whole: Ballet, line: Size, left: [RoleId]) -> Bool {
  @title == whole.title
    and @dancers == whole.dancers
    and identical(@rehearsed, whole.rehearsed)
    and @roles.size == left.size
    and (every role in 0..left.size { whole.roles.get(left[role]) == @roles[role] })
    and line + @scenes.size == whole.scenes.size
    and (every at, scene in @scenes { scene.is_same_as(whole.scenes[line + at], left) })
    and every a in 0..left.size {
      every b in 0..left.size {
        @partnered.has((a, b)) == (whole.partnered.has((left[a], left[b])) and @share_stage(a, b))
      }
    }
}

pub spec fn Scene.is_same_as(self, original: Scene, left: [RoleId]) -> Bool {
  @name == original.name and @length == original.length and every role: RoleId {
    @roles.has(role) == (role < left.size and original.roles.has(left[role]))
  }
}

// Returns what's still to come as a ballet of its own, so that every rule applies to just that. The
// roles that are over aren't in it, and so the others have new positions.
pub fn Ballet.rest_from(self, line: Size) -> Ballet {
  require line <= @scenes.size
  claim result.is_rest_of(self, line, @roles_left(line))

  left = @roles_left(line)
  scenes = @scenes[line..].map(scene => scene.renumbered(left))
  partnered = @still_partnered(left, scenes)
  Ballet { ..self, roles: left.map(role => copy @roles[role]), scenes, partnered }
}

// Returns the partnered roles that share one of `scenes`, by their positions in `left`.
fn Ballet.still_partnered(self, left: [RoleId], scenes: [Scene]) -> Set<(RoleId, RoleId)> {
  proved require left.all_distinct(role => role)
  claim every a in 0..left.size {
    every b in 0..left.size {
      result.has((a, b))
        == (@partnered.has((left[a], left[b]))
          and scenes.any(scene => scene.roles.has(a) and scene.roles.has(b)))
    }
  }

  var partnered = Set<(RoleId, RoleId)>()
  for (first, second) in @partnered {
    invariant every a in 0..left.size {
      every b in 0..left.size {
        is_done = @partnered.has((left[a], left[b])) and not _rest.has((left[a], left[b]))
        partnered.has((a, b))
          == (is_done and scenes.any(scene => scene.roles.has(a) and scene.roles.has(b)))
      }
    }

    (some(a), some(b)) = (left.find(first), left.find(second)) else continue
    if scenes.any(scene => scene.roles.has(a) and scene.roles.has(b)) { partnered.add((a, b)) }
  }

  partnered
}

fn Scene.renumbered(self, left: [RoleId]) -> Scene {
  claim result.is_same_as(self, left)

  positions = List.filled_by(left.size, role => RoleId(role))
  Scene { ..self, roles: positions.filter(role => @roles.has(left[role])) }
}
