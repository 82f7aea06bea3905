// Putting the match back together, one player at a time.
import ./compass
import ./pitch
import ./recall { Mind, Placement, Quirk, Strays, perfect, place }
import ./spot { Spot }
import ./web { Memory, Web }

// Each list is in the order of the players' turns.
pub type Rebuild {
  pub readonly web: Web,
  pub readonly quirks: List<Quirk>,
  pub readonly mind: Mind,
  pub readonly strays: Strays,
  pub readonly returned: List<Spot>,
}
  claim @returned.size == @web.stood.size and @quirks.size == @web.stood.size
  // Everyone is where their own memory puts them, measuring from where the others ended up.
  claim follows(@returned, @web.memories, @quirks, @mind, @strays)
  // With perfect memory and no wishing, everyone returns exactly.
  claim if @mind.sharpness == 100 and @mind.wishing == 0 { @returned == @web.stood }

spec fn follows(
  returned: [Spot],
  memories: [Memory],
  quirks: [Quirk],
  mind: Mind,
  strays: Strays,
) -> Bool {
  every turn in 0..returned.size {
    returned[turn] == place(memories[turn], quirks[turn], mind, strays, returned).spot
  }
}

pub fn Rebuild.new(
  take web: Web,
  take quirks: List<Quirk>,
  mind: Mind,
  strays: Strays = :waved,
) -> Rebuild {
  require quirks.size == web.stood.size
  claim result.web == web and result.quirks == quirks and result.mind == mind
  claim result.strays == strays

  returned = place_everyone(web.memories, quirks, mind, strays)
  if mind == perfect {
    proof all_exact(web, quirks, strays, returned, returned.size)
  }

  Rebuild { web, quirks, mind, strays, returned }
}

// This isn't told where anyone stood, only how far over a line, so it can't cheat.
fn place_everyone(memories: [Memory], quirks: [Quirk], mind: Mind, strays: Strays) -> List<Spot> {
  proved require quirks.size == memories.size
  proved require every turn in 0..memories.size {
    memories[turn].first.is_before(turn) and memories[turn].second.is_before(turn)
  }

  claim result.size == memories.size and follows(result, memories, quirks, mind, strays)

  var returned = List<Spot>()
  for turn, memory in memories {
    invariant returned.size == turn and follows(returned, memories, quirks, mind, strays)

    returned.push(place(memory, quirks[turn], mind, strays, returned).spot)
  }

  returned
}

// The first `count` players are exact, since each measures from things that are exact already.
proof fn all_exact(web: Web, quirks: [Quirk], strays: Strays, returned: [Spot], count: Size) {
  require count <= returned.size, returned.size == web.stood.size, quirks.size == web.stood.size
  require follows(returned, web.memories, quirks, perfect, strays)
  claim every turn in 0..count { returned[turn] == web.stood[turn] }

  if count == 0 { return }
  last = count - 1
  all_exact(web, quirks, strays, returned, last)
  memory = web.memories[last]
  compass.leads_back(web.stood[last], memory.first.among(web.stood), memory.second.among(web.stood))
}

pub fn Rebuild.size(self) -> Size { @returned.size }

pub fn Rebuild.placement(self, turn: Size) -> Placement {
  require turn < @returned.size

  // The working that's shown for a player is the working that placed them.
  claim result.spot == @returned[turn]

  // The arcs go round the two remembered things, where those now stand.
  spec memory = @web.memories[turn]
  claim result.first == memory.first.among(@returned)
  claim result.second == memory.second.among(@returned)
  claim result.recalled.is_clockwise == memory.sighting.is_clockwise

  // They go where the arcs lead, as far as the ground allows, and only a wish or a wave moves them
  // from there.
  spec led_to = compass.follow_arcs(result.first, result.second, result.recalled)
  claim result.crossed == Spot.nearest(led_to.x, led_to.y)
  claim if @mind.wishing == 0 { result.wished == result.crossed }

  place(@web.memories[turn], @quirks[turn], @mind, @strays, @returned)
}

// The placements of those who were waved, among the players who have these turns.
pub fn Rebuild.strays_among(self, turns: [Size]) -> List<Placement> {
  turns.map(turn => @placement(turn)).filter(placement => placement.is_waved())
}

// No slip or wish carries a player off the pitch, or further off it than they stood.
pub proof fn nobody_is_carried_off(rebuild: Rebuild, turn: Size) {
  require turn < rebuild.size(), rebuild.strays == :waved

  spec stood = rebuild.web.stood[turn]
  spec returned = rebuild.returned[turn]
  claim if pitch.has(stood) { pitch.has(returned) }
  claim pitch.squared_overstep(returned) <= pitch.squared_overstep(stood)
}

// A wave never moves someone who's on the pitch, and takes anyone else to its nearest spot.
pub proof fn a_wave_goes_no_further(rebuild: Rebuild, turn: Size) {
  require turn < rebuild.size()

  spec wished = rebuild.placement(turn).wished
  spec returned = rebuild.returned[turn]
  claim if pitch.has(wished) { returned == wished }
  claim returned == wished or returned == pitch.nearest(wished)

  // Nor does it move someone who's no further off than they stood.
  claim if pitch.squared_overstep(wished) <= pitch.squared_overstep(rebuild.web.stood[turn]) {
    returned == wished
  }
}

// How far a player is from where they were standing, in metres.
pub fn Rebuild.gap(self, turn: Size) -> F64 { @web.stood[turn].metres_to(@returned[turn]) }

// How much nearer a player is to the goal that they attack, in metres.
pub fn Rebuild.gain(self, turn: Size) -> F64 {
  goal = @quirks[turn].goal
  @web.stood[turn].metres_to(goal) - @returned[turn].metres_to(goal)
}
