// Random ballets of a real company's size, for testing how soon a search ends. Most are too large
// for the model to solve.
import random
import ./ballet { Ballet, DancerId, Role, RoleId, Scene }
import ./cast { Cast }
import ./chain { Chain }

// Roles that come on together. If they're partnered, the women are shared evenly among the men.
data Ensemble { women: Size, men: Size, is_partnered: Bool = false }

const ensembles: List<Ensemble> = [
  Ensemble { women: 24, men: 0 },
  Ensemble { women: 12, men: 12, is_partnered: true },
  Ensemble { women: 6, men: 6, is_partnered: true },
  Ensemble { women: 4, men: 4, is_partnered: true },
  Ensemble { women: 4, men: 2, is_partnered: true },
  Ensemble { women: 2, men: 1, is_partnered: true },
  Ensemble { women: 1, men: 1, is_partnered: true },
  Ensemble { women: 1, men: 1, is_partnered: true },
  Ensemble { women: 6, men: 0 },
  Ensemble { women: 4, men: 0 },
  Ensemble { women: 1, men: 2 },
  Ensemble { women: 0, men: 6 },
]

const scene_count = 24

// A group is roles that are tied together by partnerships, as in `Links.groups`. These are its
// shapes: one role with three others or four, four in a line or a ring,
// and three who all partner each other.
const shapes: List<List<(Size, Size)>> = [
  [(0, 1), (0, 2), (0, 3)],
  [(0, 1), (0, 2), (0, 3), (0, 4)],
  [(0, 1), (1, 2), (2, 3)],
  [(0, 1), (1, 2), (2, 3), (0, 3)],
  [(0, 1), (1, 2), (0, 2)],
]

type Company { ballet: Ballet, billing: List<DancerId> = [] }

// Returns a ballet of 100 roles, with one to three of the billed dancers out. Nobody can change
// costume between one scene and the next, and the company has few dancers to spare.
pub fn full_chain(seed: u64) -> Chain {
  var rng = random.new(seed), out = List<DancerId>()
  (company, _) = full_company(edit rng)
  for _ in 0..=rng.below(3) { _ = out.push_unique(any_of(company.billing, edit rng)) }
  company.without(out)
}

// The same, with a partnered group added. One of its dancers is out, and sometimes one other.
pub fn full_chain_with_group(seed: u64) -> Chain {
  var rng = random.new(seed)
  var (company, women) = full_company(edit rng)
  shape = shapes[seed % u64(shapes.size)]
  roles = company.add_roles(size_of(shape), [rng.below(scene_count)], edit women, edit rng)
  company.teach(roles, women, edit rng)
  for (a, b) in shape {
    company.partner(roles[a], roles[b], 1 + rng.below(4), edit rng)
  }

  var out: List<DancerId> = [company.billing[roles[rng.below(roles.size)]]]
  if rng.below(3) == 0 { _ = out.push_unique(any_of(company.billing, edit rng)) }
  company.without(out)
}

// Returns one scene, which has a partnered group and two corps of this size. Each corps knows all
// its own places, and only the group's dancers can make up for the one to three who are out.
pub fn corps_with_group(seed: u64, corps_size: Size) -> Chain {
  var rng = random.new(seed), company = Company.new(), pool = List<DancerId>()
  corps = List.filled_by(2, _ => company.add_roles(corps_size, [0], edit pool, edit rng))
  for roles in corps {
    for role in roles { company.learn(company.billing[role], roles) }
  }

  shape = shapes[seed % u64(shapes.size)]
  roles = company.add_roles(size_of(shape), [0], edit pool, edit rng)
  spares = List.filled_by(2 + rng.below(4), _ => company.hire())
  for dancer in roles.map(role => company.billing[role]) + spares {
    company.learn(dancer, roles)
    chances = if spares.has(dancer) { 1 } else { 3 }
    if rng.below(4) < chances { company.learn(dancer, corps[rng.below(2)]) }
  }

  for (a, b) in shape {
    company.partner(roles[a], roles[b], 1 + rng.below(4), edit rng)
  }

  company.without([0, corps_size, 1][..=rng.below(3)].map(role => company.billing[role]))
}

fn size_of(shape: [(Size, Size)]) -> Size { Set.of(shape.flat_map(((a, b)) => [a, b])).size }

fn Company.new() -> Company {
  Company {
    ballet: Ballet {
      title: "Evening",
      dancers: [],
      roles: [],
      scenes: List.filled_by(scene_count, at => Scene {
        name: "Scene {at}",
        length: 300,
        roles: [],
      }),
      partnered: Set(),
      rehearsed: Set(),
    },
  }
}

// Returns the company and its women.
fn full_company(edit rng: random.Rng) -> (Company, List<DancerId>) {
  var company = Company.new(), women = List<DancerId>(), men = List<DancerId>()
  parts = ensembles.map(ensemble => {
    first = rng.below(scene_count - 4)
    scenes = List.filled_by(1 + rng.below(3), _ => first + rng.below(5))
    (
      company.add_roles(ensemble.women, scenes, edit women, edit rng),
      company.add_roles(ensemble.men, scenes, edit men, edit rng),
    )
  })

  for _ in 0..2 + rng.below(3) {
    women.push(company.hire())
    men.push(company.hire())
  }

  for at, (ladies, lords) in parts {
    company.teach(ladies, women, edit rng)
    company.teach(lords, men, edit rng)
    if ensembles[at].is_partnered { company.pair_off(ladies, lords, edit rng) }
  }

  (company, women)
}

fn Company.without(self, out: [DancerId]) -> Chain {
  var billed = Cast.empty(Frozen.of(@ballet))
  for role, dancer in @billing { billed = billed.with_dancer(role, dancer) }
  Chain.new(billed, out)
}

fn any_of(dancers: [DancerId], edit rng: random.Rng) -> DancerId {
  dancers[rng.below(dancers.size)]
}

fn Company.hire(edit self) -> DancerId {
  @ballet.dancers.push("Dancer {@ballet.dancers.size}")
  DancerId(@ballet.dancers.size - 1)
}

// Bills each role with someone from `pool` who is free, and hires a dancer if nobody is.
fn Company.add_roles(
  edit self,
  count: Size,
  scenes: [Int],
  edit pool: List<DancerId>,
  edit rng: random.Rng,
) -> List<RoleId> {
  var roles = List<RoleId>()
  for _ in 0..count {
    var busy = Set<DancerId>()
    for at, scene in @ballet.scenes {
      is_near = scenes.any(own => (own - at).abs() <= 1)
      if is_near { busy.extend(scene.roles.map(role => @billing[role])) }
    }

    if pool.all(dancer => busy.has(dancer)) { pool.push(@hire()) }
    dancer = any_of(pool.filter(dancer => not busy.has(dancer)), edit rng)
    role = @billing.size
    @billing.push(dancer)
    @ballet.roles.push(Role { name: "Role {role}", dressing_time: 180, known_by: [dancer] })
    for at in scenes { _ = @ballet.scenes[at].roles.push_unique(role) }
    roles.push(role)
  }

  roles
}

// The dancers of these roles, and a few covers, learn some or all of them.
fn Company.teach(edit self, roles: [RoleId], pool: [DancerId], edit rng: random.Rng) {
  covers = List.filled_by(max(4, roles.size / 2), _ => any_of(pool, edit rng))
  thoroughness = 2 + rng.below(3)
  for dancer in roles.map(role => @billing[role]) + covers {
    for role in roles {
      if rng.below(4) < thoroughness { _ = @ballet.roles[role].known_by.push_unique(dancer) }
    }
  }
}

fn Company.learn(edit self, dancer: DancerId, roles: [RoleId]) {
  for role in roles { _ = @ballet.roles[role].known_by.push_unique(dancer) }
}

fn Company.pair_off(edit self, ladies: [RoleId], lords: [RoleId], edit rng: random.Rng) {
  for at, lady in ladies {
    @partner(lady, lords[at % lords.size], 2 + 4 / ladies.size, edit rng)
  }
}

// Those who are billed together have rehearsed, and so have a few other pairs.
fn Company.partner(edit self, a: RoleId, b: RoleId, other_pairs: Int, edit rng: random.Rng) {
  @ballet.partnered.add((a, b))
  @ballet.rehearsed.add((@billing[a], @billing[b]))
  for _ in 0..other_pairs {
    first = any_of(@ballet.roles[a].known_by, edit rng)
    @ballet.rehearsed.add((first, any_of(@ballet.roles[b].known_by, edit rng)))
  }
}
