// How one player gets from a memory to a place, with a slip in each distance, a wish on top,
// and a wave from the others if they stray.
import json { Json }
import ./compass { Sighting, Squared, crossing, max_squared }
import ./pitch
import ./spot { Spot }
import ./web { Memory }

pub type Percent = Int where 0 <= it <= 100

// The state of mind that the whole crowd shares.
pub data Mind is Json { sharpness: Percent, wishing: Percent }

pub const perfect = Mind { sharpness: 100, wishing: 0 }

// How much too long a distance seems when memory is at its haziest, in thousandths.
pub const worst_slip = 500
pub type Slip = Int where -worst_slip <= it <= worst_slip

// How one player is inclined to go wrong. With all the wishing there is, they go `eagerness` of the
// way to `goal`.
pub data Quirk is Json { first_slip: Slip, second_slip: Slip, goal: Spot, eagerness: Percent }

// What becomes of a player whom mistakes carry off the pitch. They're only left there in a flight
// that was saved before there were waves.
pub type Strays = waved | left
pub Strays is Json

// The steps by which a player was placed: the centres of their two arcs, the distances that they
// recalled, where the arcs crossed, where their wish took them, and where they stood after any
// wave.
pub data Placement {
  first: Spot,
  second: Spot,
  recalled: Sighting,
  crossed: Spot,
  wished: Spot,
  spot: Spot,
}

pub fn Placement.is_waved(self) -> Bool { @spot != @wished }

// `returned` is where the players before this one have gone, whether or not they were right.
pub fn place(
  memory: Memory,
  quirk: Quirk,
  mind: Mind,
  strays: Strays,
  returned: [Spot],
) -> Placement {
  // However they wish, it leaves them between the crossing and the goal.
  claim is_between(result.crossed.x, result.wished.x, quirk.goal.x)
  claim is_between(result.crossed.y, result.wished.y, quirk.goal.y)

  (first, second) = (memory.first.among(returned), memory.second.among(returned))
  recalled = blur(memory.sighting, quirk, mind.sharpness)
  crossed = crossing(first, second, recalled)
  wished = wish(crossed, quirk, mind.wishing)
  spot = if strays == :waved { wave(wished, memory) } else { wished }
  Placement { first, second, recalled, crossed, wished, spot }
}

fn blur(sighting: Sighting, quirk: Quirk, sharpness: Percent) -> Sighting {
  claim if sharpness == 100 { result == sighting }

  haze = 100 - sharpness
  Sighting {
    ..sighting,
    to_first: stretch(sighting.to_first, quirk.first_slip * haze / 100),
    to_second: stretch(sighting.to_second, quirk.second_slip * haze / 100),
  }
}

fn stretch(squared: Squared, slip: Slip) -> Squared {
  claim if slip == 0 { result == squared }

  min(squared * (1000 + slip) * (1000 + slip) / 1_000_000, max_squared)
}

fn wish(from: Spot, quirk: Quirk, wishing: Percent) -> Spot {
  claim if wishing == 0 { result == from }

  // Wishing never carries a player away from the goal, or past it.
  claim is_between(from.x, result.x, quirk.goal.x) and is_between(from.y, result.y, quirk.goal.y)

  share = wishing * quirk.eagerness
  Spot.nearest(part_way(from.x, quirk.goal.x, share), part_way(from.y, quirk.goal.y, share))
}

// Someone who stood over a line has only strayed if they're further off than that. Otherwise a
// perfect memory couldn't bring them back exactly.
fn wave(from: Spot, memory: Memory) -> Spot {
  if pitch.squared_overstep(from) > memory.squared_overstep { pitch.nearest(from) } else { from }
}

// `share` is in ten-thousandths.
fn part_way(from: Int, to: Int, share: Int) -> Int { from + (to - from) * share / 10_000 }

spec fn is_between(a: Int, middle: Int, b: Int) -> Bool { a <= middle <= b or b <= middle <= a }
