// What everyone notices as the siren goes.
import ./anchor { Anchor, Landmark }
import ./compass { Sighting, sight }
import ./pitch
import ./spot { Spot }

// A memory has no position in it, only two things and how far away they were, and how far over a
// line the player was, if at all.
pub data Memory { first: Anchor, second: Anchor, sighting: Sighting, squared_overstep: Int }

pub fn Memory.relies_on(self, turn: Size) -> Bool {
  claim result == any anchor in [@first, @second] { anchor is :player(other) and other == turn }

  @first == :player(turn) or @second == :player(turn)
}

// Where the players stood and what each remembers, in the order that they'll go back.
pub type Web { pub readonly stood: List<Spot>, pub readonly memories: List<Memory> }
  claim @memories.size == @stood.size
  claim every turn in 0..@stood.size { is_true(@memories[turn], turn, @stood) }

// A memory is a true sighting of two things in different places, which will both be back first.
pub spec fn is_true(memory: Memory, turn: Int, stood: [Spot]) -> Bool {
  memory.first.is_before(turn)
    and memory.second.is_before(turn)
    and memory.first.among(stood) != memory.second.among(stood)
    and memory.sighting == sight(stood[turn], memory.first.among(stood), memory.second.among(stood))
    and memory.squared_overstep == pitch.squared_overstep(stood[turn])
}

pub fn Web.new(take stood: List<Spot>) -> Web {
  claim result.stood == stood

  var memories = List<Memory>()
  for turn in 0..stood.size {
    (first, second) = choose_anchors(turn, stood)
    memories.push(remember(turn, first, second, stood))
  }

  Web { stood, memories }
}

// The web in which each player remembered the given pair of things, if they could have.
pub fn Web.with_anchors(take stood: List<Spot>, anchors: [(Anchor, Anchor)]) -> Web? {
  require anchors.size == stood.size

  claim (result is not none)
    == every turn in 0..stood.size { could_remember(turn, anchors[turn], stood) }
  claim if result is some(web) {
    web.stood == stood and web.memories.map(it => (it.first, it.second)) == anchors
  }

  var memories = List<Memory>()
  for turn, (first, second) in anchors {
    if not could_remember(turn, (first, second), stood) { return none }
    memories.push(remember(turn, first, second, stood))
  }

  Web { stood, memories }
}

fn remember(turn: Size, first: Anchor, second: Anchor, stood: [Spot]) -> Memory {
  sighting = sight(stood[turn], first.among(stood), second.among(stood))
  Memory { first, second, sighting, squared_overstep: pitch.squared_overstep(stood[turn]) }
}

fn could_remember(turn: Int, pair: (Anchor, Anchor), stood: [Spot]) -> Bool {
  pair.0.is_before(turn) and pair.1.is_before(turn) and pair.0.among(stood) != pair.1.among(stood)
}

// A web's places and anchors are enough to give it back whole.
pub proof fn anchors_are_enough(web: Web) {
  claim Web.with_anchors(web.stood, web.memories.map(it => (it.first, it.second))) == web
}

fn choose_anchors(turn: Size, stood: [Spot]) -> (Anchor, Anchor) {
  require turn < stood.size
  claim result.0.is_before(turn) and result.1.is_before(turn)
  claim result.0.among(stood) != result.1.among(stood)

  anchors = List.filled_by(turn, other => Anchor.player(other))
    + Landmark.all.map(landmark => Anchor.landmark(landmark))
  var best = (Anchor.landmark(:ocean_lamp), Anchor.landmark(:lagoon_lamp))
  var least = F64.infinity()
  for at, first in anchors {
    for second in anchors[at + 1..] {
      effort = effort_to_remember(stood[turn], first, second, stood)
      if effort < least and first.among(stood) != second.among(stood) {
        (best, least) = ((first, second), effort)
      }
    }
  }

  best
}

// The easiest pair is close by and at right angles, so that its arcs will cross cleanly.
fn effort_to_remember(here: Spot, first: Anchor, second: Anchor, stood: [Spot]) -> F64 {
  to_first = first.among(stood).point() - here.point()
  to_second = second.among(stood).point() - here.point()
  squareness = to_first.normalize_or_zero().cross(to_second.normalize_or_zero()).abs()
  (to_first.length() * dullness(first) + to_second.length() * dullness(second))
    / (squareness * squareness + 0.01)
}

// People notice a cousin sooner than a patch of tar.
table dullness(anchor: Anchor) -> F64 {
  :player(_)   => 1.0
  :landmark(_) => 1.8
}
