// Random ballets, and a slow model of the rules that's written from the spec's words. The
// model calls none of the program's code.
import random
import ./ballet { Ballet, DancerId, Role, RoleId, Scene }
import ./cast { Cast }
import ./chain { Chain }

// Returns a ballet of up to six roles and six dancers, with one or two of them out. A role is
// billed with no dancer if the few who were tried for it didn't fit.
pub fn small_chain(seed: u64) -> Chain {
  var rng = random.new(seed)
  (role_count, dancer_count) = (2 + rng.below(5), 3 + rng.below(4))
  var ballet = Ballet {
    title: "Random",
    dancers: List.filled_by(dancer_count, dancer => "Dancer {dancer}"),
    roles: [],
    scenes: List.filled_by(4, scene => Scene { name: "Scene {scene}", length: 60, roles: [] }),
    partnered: Set(),
    rehearsed: Set(),
  }

  for edit scene in ballet.scenes { scene.length = u32(60 * rng.below(3)) }
  for role in 0..role_count {
    var known_by = List<DancerId>()
    for dancer in 0..dancer_count {
      if rng.below(5) < 3 { known_by.push(DancerId(dancer)) }
    }

    ballet.roles.push(Role { name: "Role {role}", dressing_time: u32(60 * rng.below(3)), known_by })
    for _ in 0..=rng.below(2) { _ = ballet.scenes[rng.below(4)].roles.push_unique(role) }
    if role > 0 and rng.below(3) == 0 { ballet.partnered.add((role, rng.below(role))) }
  }

  for a in 0..dancer_count {
    for b in 0..a {
      if rng.below(3) < 2 { ballet.rehearsed.add((DancerId(a), DancerId(b))) }
    }
  }

  var billed = Cast.empty(Frozen.of(ballet))
  for _ in 0..4 {
    for role in billed.empty_roles() {
      dancer = rng.choice(ballet.roles[role].known_by) else continue
      billed = billed.with_dancer(role, dancer)
    }
  }

  var out: List<DancerId> = [DancerId(rng.below(dancer_count))]
  if rng.below(4) == 0 { _ = out.push_unique(DancerId(rng.below(dancer_count))) }
  Chain.new(billed, out)
}

// Returns a ballet of 10 to 16 roles, in five to eight crowded scenes that have roles in common.
// Most dancers have several roles and few are spare, so one who is out disturbs several scenes.
pub fn crowded_chain(seed: u64) -> Chain {
  var rng = random.new(seed)
  (role_count, busy_count) = (10 + rng.below(7), 5 + rng.below(3))
  dancer_count = busy_count + 1 + rng.below(3)
  var ballet = Ballet {
    title: "Crowded",
    dancers: List.filled_by(dancer_count, dancer => "Dancer {dancer}"),
    roles: [],
    scenes: [],
    partnered: Set(),
    rehearsed: Set(),
  }

  // The roles are dealt out to the busy dancers, and each scene has one role of most of them.
  billing = List.filled_by(role_count, role => DancerId(role % busy_count))
  for role, billed in billing {
    var known_by: List<DancerId> = [billed]
    for _ in 0..2 + rng.below(2) { _ = known_by.push_unique(DancerId(rng.below(dancer_count))) }
    dressing_time = u32(if rng.below(8) == 0 { 60 } else { 0 })
    ballet.roles.push(Role { name: "Role {role}", dressing_time, known_by: known_by.sorted() })
  }

  for scene in 0..5 + rng.below(4) {
    var roles = List<RoleId>()
    for dancer in 0..busy_count {
      role = dancer + busy_count * rng.below((role_count - dancer).ceil_div(busy_count))
      if rng.below(4) > 0 { roles.push(role) }
    }

    if roles.size > 1 and rng.below(4) == 0 { ballet.partnered.add((roles[0], roles[1])) }
    ballet.scenes.push(Scene { name: "Scene {scene}", length: 60, roles })
  }

  for role in 0..role_count {
    if ballet.scenes.any(scene => scene.roles.has(role)) { continue }
    ballet.scenes.push(Scene { name: "Solo {role}", length: 60, roles: [role] })
  }

  for a in 0..dancer_count {
    for b in 0..a {
      if rng.below(4) > 0 { ballet.rehearsed.add((DancerId(a), DancerId(b))) }
    }
  }

  var billed = Cast.empty(Frozen.of(ballet))
  for role, dancer in billing { billed = billed.with_dancer(role, dancer) }
  Chain.new(billed, [DancerId(rng.below(busy_count))])
}

pub fn can_perform(ballet: Ballet, out: [DancerId], dancers: [DancerId]) -> Bool {
  dancers.size == ballet.roles.size and can_perform_first_roles(ballet, out, dancers)
}

// Walks each dancer through the evening, as if it had only the roles that `dancers` has got to.
fn can_perform_first_roles(ballet: Ballet, out: [DancerId], dancers: [DancerId]) -> Bool {
  for role, dancer in dancers {
    if out.has(dancer) or not ballet.roles[role].known_by.has(dancer) { return false }
  }

  for (a, b) in ballet.partnered {
    (some(first), some(second)) = (dancers.get(a), dancers.get(b)) else continue
    if not ballet.rehearsed.has((first, second)) and not ballet.rehearsed.has((second, first)) {
      return false
    }
  }

  var clock = 0, last_exit = Map<DancerId, (RoleId, Int)>()
  for scene in ballet.scenes {
    roles = scene.roles.filter(role => role < dancers.size)
    if Set.of(roles.map(role => dancers[role])).size < roles.size { return false }
    for role in roles {
      if last_exit.get(dancers[role]) is some((costume, left_at)) and costume != role {
        if clock - left_at < ballet.roles[role].dressing_time { return false }
      }

      last_exit[dancers[role]] = (role, clock + scene.length)
    }

    clock += scene.length
  }

  true
}

// Tries every cast that keeps the chain's steps. Returns the fewest roles in which one that can
// perform differs from the billing, or none if none can.
pub fn fewest_changes(chain: Chain) -> Int? {
  ballet = chain.billed.ballet
  var casts: List<List<DancerId>> = [[]]
  for id, role in ballet.roles {
    stepped_in = chain.steps.filter(step => step.role == id).map(step => step.dancer)
    dancers = if stepped_in.is_empty() { role.known_by } else { stepped_in }
    casts = casts.flat_map(partial => dancers.map(dancer => partial + [dancer]))
  }

  var fewest: Int? = none
  for dancers in casts {
    if not can_perform(ballet, chain.out, dancers) { continue }
    var changes = 0
    for role, dancer in dancers {
      if chain.billed.dancers[role] != dancer { changes += 1 }
    }

    fewest = min(changes, fewest else changes)
  }

  fewest
}

// The same answer, for ballets with too many casts to list. It casts one role after another, and
// turns back once a rule is broken or it has made as many changes as the best cast so far.
pub fn fewest_changes_by_backtracking(chain: Chain) -> Int? {
  var fewest: Int? = none
  cast_the_rest(chain, [], 0, edit fewest)
  fewest
}

fn cast_the_rest(chain: Chain, dancers: [DancerId], changes: Int, edit fewest: Int?) {
  ballet = chain.billed.ballet
  if fewest is some(best) and changes >= best { return }
  if not can_perform_first_roles(ballet, chain.out, dancers) { return }
  role = dancers.size
  if role == ballet.roles.size {
    fewest = changes
    return
  }

  billed = chain.billed.dancers[role]
  for dancer in ballet.roles[role].known_by.sorted_by(dancer => dancer != billed) {
    if chain.steps.any(step => step.role == role and step.dancer != dancer) { continue }
    cast_the_rest(chain, dancers + [dancer], changes + Int(dancer != billed), edit fewest)
  }
}

test "backtracking agrees with trying every cast" (seed: u64) {
  chain = small_chain(seed)
  expect fewest_changes_by_backtracking(chain) == fewest_changes(chain)
}

// An evening in which `line` is about to start. The model keeps the whole ballet, and so its roles
// have the file's positions, unlike the program's.
pub data Evening { billed: Cast, out: List<DancerId>, line: Size, hold: Size }

pub fn Evening.is_over(self, role: RoleId) -> Bool {
  not @billed.ballet.scenes[@line..].any(scene => scene.roles.has(role))
}

pub fn Evening.role_named(self, name: Str) -> RoleId {
  @billed.ballet.roles.find_where(role => role.name == name) else panic("no such role")
}

// Whether someone who starts dressing now would miss the role's next scene.
pub fn Evening.is_too_late(self, role: RoleId) -> Bool {
  var clock = 60 * @hold
  for scene in @billed.ballet.scenes[@line..] {
    if scene.roles.has(role) { return clock < @billed.ballet.roles[role].dressing_time }
    clock += scene.length
  }

  false
}

// Walks these dancers through the scenes still to come, as if there were no other roles.
pub fn Evening.can_go_on(self, dancers: Map<RoleId, DancerId>) -> Bool {
  ballet = @billed.ballet
  for role, dancer in dancers {
    if @is_over(role) or @out.has(dancer) { return false }
    if not ballet.roles[role].known_by.has(dancer) { return false }
    if @billed.dancers[role] != dancer and @is_too_late(role) { return false }
  }

  var clock = 0, last_exit = Map<DancerId, (RoleId, Int)>()
  for scene in ballet.scenes[@line..] {
    roles = scene.roles.filter(role => dancers.has(role))
    if Set.of(roles.map(role => dancers[role])).size < roles.size { return false }
    for (a, b) in ballet.partnered {
      if not roles.has(a) or not roles.has(b) { continue }
      pairs = [(dancers[a], dancers[b]), (dancers[b], dancers[a])]
      if not pairs.any(pair => ballet.rehearsed.has(pair)) { return false }
    }

    for role in roles {
      if last_exit.get(dancers[role]) is some((costume, left_at)) and costume != role {
        if clock - left_at < ballet.roles[role].dressing_time { return false }
      }

      last_exit[dancers[role]] = (role, clock + scene.length)
    }

    clock += scene.length
  }

  true
}

// Returns the fewest roles that change in any cast that keeps `chosen` and can finish the evening,
// or none if there's no such cast. It casts one role after another.
pub fn Evening.fewest_changes(self, chosen: Map<RoleId, DancerId>) -> Int? {
  var fewest: Int? = none
  @cast_the_rest(chosen, edit fewest)
  fewest
}

fn Evening.cast_the_rest(self, dancers: Map<RoleId, DancerId>, edit fewest: Int?) {
  changes = dancers.count((role, dancer) => @billed.dancers[role] != dancer)
  if (fewest is some(best) and changes >= best) or not @can_go_on(dancers) { return }
  roles = List.filled_by(@billed.dancers.size, role => RoleId(role))
  role = roles.first_where(each => not dancers.has(each) and not @is_over(each)) else {
    fewest = changes
    return
  }

  billed = @billed.dancers[role]
  for dancer in @billed.ballet.roles[role].known_by.sorted_by(dancer => dancer != billed) {
    var more = copy dancers
    more[role] = dancer
    @cast_the_rest(more, edit fewest)
  }
}

// Reads a printed sheet as the stage door would, and returns who it says dances each role. It
// expects each row to change a different role, in order of first entrance. Names here have no two
// spaces in a row, so that's where a cell ends.
pub fn cast_on_sheet(billed: Cast, sheet: Str) -> List<DancerId> {
  read_sheet(billed, sheet, 0).map(dancer => dancer else panic("the sheet leaves a role empty"))
}

// The same for the roles that aren't over. It expects no row for one that is.
pub fn Evening.cast_on_sheet(self, sheet: Str) -> Map<RoleId, DancerId> {
  var dancers = Map<RoleId, DancerId>()
  for role, dancer in read_sheet(@billed, sheet, @line) {
    if not @is_over(role) {
      dancers[role] = dancer else panic("the sheet leaves a role empty")
    }
  }

  dancers
}

fn read_sheet(billed: Cast, sheet: Str, first_scene: Size) -> List<DancerId?> {
  scenes = billed.ballet.scenes[first_scene..]
  ballet = billed.ballet
  var dancers = copy billed.dancers, entrances = List<Size>()
  for line in sheet.lines().filter(line => line.contains("  ") and not line.starts_with("ROLE ")) {
    cells = line.split_text("  ").map(cell => cell.trim()).filter(cell => not cell.is_empty())
    [role_name, dancer_name, replaced, scene_name] = cells else panic("a row has four cells")
    role = ballet.roles.find_where(each => each.name == role_name) else panic("no such role")
    dancer = ballet.dancers.find_where(name => name == dancer_name) else panic("no such dancer")
    entrance = scenes.find_where(scene => scene.roles.has(role)) else panic("it's not on again")

    expect dancers[role] == billed.dancers[role] and dancers[role] != DancerId(dancer)
    expect replaced == (dancers[role].map(id => copy ballet.dancers[id]) else "(not cast)")
    expect scene_name == scenes[entrance].name
    dancers[role] = DancerId(dancer)
    entrances.push(entrance)
  }

  expect entrances.is_sorted()
  expect sheet.contains("Every role is danced as billed.") == entrances.is_empty()
  dancers
}
