// Small random ballets, and a slow model of the rules that's written from the spec's words. The
// model calls none of the program's code.
import random
import ./ballet { Ballet, DancerId, Role, RoleId, Scene }
import ./cast { Cast }
import ./chain { Chain }

// Returns a ballet of up to six roles and six dancers, with one or two of them out. A role is
// billed with no dancer if the few who were tried for it didn't fit.
pub fn random_chain(seed: u64) -> Chain {
  var rng = random.new(seed)
  (role_count, dancer_count) = (2 + rng.below(5), 3 + rng.below(4))
  var ballet = Ballet {
    title: "Random",
    dancers: List.filled_by(dancer_count, dancer => "Dancer {dancer}"),
    roles: [],
    scenes: List.filled_by(4, scene => Scene { name: "Scene {scene}", length: 60, roles: [] }),
    partnered: Set(),
    rehearsed: Set(),
  }

  for edit scene in ballet.scenes { scene.length = u32(60 * rng.below(3)) }
  for role in 0..role_count {
    var known_by = List<DancerId>()
    for dancer in 0..dancer_count {
      if rng.below(5) < 3 { known_by.push(DancerId(dancer)) }
    }

    ballet.roles.push(Role { name: "Role {role}", dressing_time: u32(60 * rng.below(3)), known_by })
    for _ in 0..=rng.below(2) { _ = ballet.scenes[rng.below(4)].roles.push_unique(role) }
    if role > 0 and rng.below(3) == 0 { ballet.partnered.add((role, rng.below(role))) }
  }

  for a in 0..dancer_count {
    for b in 0..a {
      if rng.below(3) < 2 { ballet.rehearsed.add((DancerId(a), DancerId(b))) }
    }
  }

  var billed = Cast.empty(Frozen.of(ballet))
  for _ in 0..4 {
    for role in billed.empty_roles() {
      dancer = rng.choice(ballet.roles[role].known_by) else continue
      billed = billed.with_dancer(role, dancer)
    }
  }

  var out: List<DancerId> = [DancerId(rng.below(dancer_count))]
  if rng.below(4) == 0 { _ = out.push_unique(DancerId(rng.below(dancer_count))) }
  Chain.new(billed, out)
}

// Walks each dancer through the evening. `dancers` has one dancer for each role.
pub fn can_perform(ballet: Ballet, out: [DancerId], dancers: [DancerId]) -> Bool {
  for role, dancer in dancers {
    if out.has(dancer) or not ballet.roles[role].known_by.has(dancer) { return false }
  }

  for (a, b) in ballet.partnered {
    (first, second) = (dancers[a], dancers[b])
    if not ballet.rehearsed.has((first, second)) and not ballet.rehearsed.has((second, first)) {
      return false
    }
  }

  var clock = 0, last_exit = Map<DancerId, (RoleId, Int)>()
  for scene in ballet.scenes {
    if Set.of(scene.roles.map(role => dancers[role])).size < scene.roles.size { return false }
    for role in scene.roles {
      if last_exit.get(dancers[role]) is some((costume, left_at)) and costume != role {
        if clock - left_at < ballet.roles[role].dressing_time { return false }
      }

      last_exit[dancers[role]] = (role, clock + scene.length)
    }

    clock += scene.length
  }

  true
}

// Tries every cast that keeps the chain's steps. Returns the fewest roles in which one that can
// perform differs from the billing, or none if none can.
pub fn fewest_changes(chain: Chain) -> Int? {
  ballet = chain.billed.ballet
  var casts: List<List<DancerId>> = [[]]
  for id, role in ballet.roles {
    stepped_in = chain.steps.filter(step => step.role == id).map(step => step.dancer)
    dancers = if stepped_in.is_empty() { role.known_by } else { stepped_in }
    casts = casts.flat_map(partial => dancers.map(dancer => partial + [dancer]))
  }

  var fewest: Int? = none
  for dancers in casts {
    if not can_perform(ballet, chain.out, dancers) { continue }
    var changes = 0
    for role, dancer in dancers {
      if chain.billed.dancers[role] != dancer { changes += 1 }
    }

    fewest = min(changes, fewest else changes)
  }

  fewest
}
