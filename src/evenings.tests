// Random ballets of a real company's size, which are too large for the model to solve.
import random
import ./ballet { Ballet, DancerId, Role, RoleId, Scene }
import ./cast { Cast }
import ./chain { Chain }

// Roles that come on together. If they're partnered, the women are shared evenly among the men.
data Group { women: Size, men: Size, is_partnered: Bool = false }

const groups: List<Group> = [
  Group { women: 24, men: 0 },
  Group { women: 12, men: 12, is_partnered: true },
  Group { women: 6, men: 6, is_partnered: true },
  Group { women: 4, men: 4, is_partnered: true },
  Group { women: 4, men: 2, is_partnered: true },
  Group { women: 2, men: 1, is_partnered: true },
  Group { women: 1, men: 1, is_partnered: true },
  Group { women: 1, men: 1, is_partnered: true },
  Group { women: 6, men: 0 },
  Group { women: 4, men: 0 },
  Group { women: 1, men: 2 },
  Group { women: 0, men: 6 },
]

const scene_count = 24

type Company { ballet: Ballet, billing: List<DancerId> = [] }

// Returns a ballet of 100 roles, with one to three of the billed dancers out. Nobody can change
// costume between one scene and the next, and the company has few dancers to spare.
pub fn random_chain(seed: u64) -> Chain {
  var rng = random.new(seed)
  var company = Company {
    ballet: Ballet {
      title: "Evening",
      dancers: [],
      roles: [],
      scenes: List.filled_by(scene_count, at => Scene {
        name: "Scene {at}",
        length: 300,
        roles: [],
      }),
      partnered: Set(),
      rehearsed: Set(),
    },
  }

  var women = List<DancerId>(), men = List<DancerId>()
  parts = groups.map(group => {
    first = rng.below(scene_count - 4)
    scenes = List.filled_by(1 + rng.below(3), _ => first + rng.below(5))
    (
      company.add_roles(group.women, scenes, edit women, edit rng),
      company.add_roles(group.men, scenes, edit men, edit rng),
    )
  })

  for _ in 0..2 + rng.below(3) {
    women.push(company.hire())
    men.push(company.hire())
  }

  for at, (ladies, lords) in parts {
    company.teach(ladies, women, edit rng)
    company.teach(lords, men, edit rng)
    if groups[at].is_partnered { company.pair_off(ladies, lords, edit rng) }
  }

  var billed = Cast.empty(Frozen.of(company.ballet)), out = List<DancerId>()
  for role, dancer in company.billing { billed = billed.with_dancer(role, dancer) }
  for _ in 0..=rng.below(3) { _ = out.push_unique(any_of(company.billing, edit rng)) }
  Chain.new(billed, out)
}

fn any_of(dancers: [DancerId], edit rng: random.Rng) -> DancerId {
  dancers[rng.below(dancers.size)]
}

fn Company.hire(edit self) -> DancerId {
  @ballet.dancers.push("Dancer {@ballet.dancers.size}")
  DancerId(@ballet.dancers.size - 1)
}

// Bills each role with someone from `pool` who is free, and hires a dancer if nobody is.
fn Company.add_roles(
  edit self,
  count: Size,
  scenes: [Int],
  edit pool: List<DancerId>,
  edit rng: random.Rng,
) -> List<RoleId> {
  var roles = List<RoleId>()
  for _ in 0..count {
    var busy = Set<DancerId>()
    for at, scene in @ballet.scenes {
      is_near = scenes.any(own => (own - at).abs() <= 1)
      if is_near { busy.extend(scene.roles.map(role => @billing[role])) }
    }

    if pool.all(dancer => busy.has(dancer)) { pool.push(@hire()) }
    dancer = any_of(pool.filter(dancer => not busy.has(dancer)), edit rng)
    role = @billing.size
    @billing.push(dancer)
    @ballet.roles.push(Role { name: "Role {role}", dressing_time: 180, known_by: [dancer] })
    for at in scenes { _ = @ballet.scenes[at].roles.push_unique(role) }
    roles.push(role)
  }

  roles
}

// The group's own dancers and a few covers learn some or all of its places.
fn Company.teach(edit self, roles: [RoleId], pool: [DancerId], edit rng: random.Rng) {
  covers = List.filled_by(max(4, roles.size / 2), _ => any_of(pool, edit rng))
  thoroughness = 2 + rng.below(3)
  for dancer in roles.map(role => @billing[role]) + covers {
    for role in roles {
      if rng.below(4) < thoroughness { _ = @ballet.roles[role].known_by.push_unique(dancer) }
    }
  }
}

// Those who are billed together have rehearsed, and so have a few other pairs.
fn Company.pair_off(edit self, ladies: [RoleId], lords: [RoleId], edit rng: random.Rng) {
  for at, lady in ladies {
    lord = lords[at % lords.size]
    @ballet.partnered.add((lady, lord))
    @ballet.rehearsed.add((@billing[lady], @billing[lord]))
    for _ in 0..2 + 4 / ladies.size {
      woman = any_of(@ballet.roles[lady].known_by, edit rng)
      @ballet.rehearsed.add((woman, any_of(@ballet.roles[lord].known_by, edit rng)))
    }
  }
}
