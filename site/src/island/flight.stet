// One interruption of the match: who was playing, what they remembered, and where they went back.
import math
import random { Rng }
import ../memory/rebuild { Rebuild }
import ../memory/recall { Mind, Quirk, Slip, worst_slip }
import ../memory/spot { Point, Spot }
import ../memory/web { Web }
import ./airfield { Airfield }
import ./cast { Crowd, role_of, team_of }
import ./football { nearest_on_pitch, outward_from_ball }

pub type FlightNumber = Int where it >= 1

// `order` has the id of the player who takes each turn, and `ball` is where the ball was.
pub data Flight { number: FlightNumber, order: List<Size>, rebuild: Rebuild, ball: Point }

// Each of the crowd has exactly one turn, and nobody else has any.
pub spec fn is_one_turn_each(order: [Size], crowd: Int) -> Bool {
  order.size == crowd
    and order.all_distinct(id => id)
    and (every id in order { id < crowd })
    and (every id in 0..crowd {
      any taker in order { taker == id }
    })
}

// Whoever is nearest the ball goes back first, and the match grows outward from them.
pub fn Flight.at_siren(
  number: FlightNumber,
  airfield: Airfield,
  crowd: Crowd,
  mind: Mind,
  edit rng: Rng,
) -> Flight {
  claim is_one_turn_each(result.order, crowd) and result.rebuild.mind == mind
  claim result.rebuild.strays == :waved
  claim result.rebuild.web.stood == result.order.map(id => Spot.under(airfield.at(id)))

  order = outward_from_ball(airfield, crowd)
  web = Web(order.map(id => Spot.under(airfield.at(id))))
  quirks = order.map(id => draw_quirk(id, edit rng))
  Flight { number, order, rebuild: Rebuild(web, quirks, mind), ball: airfield.at(cast.ball) }
}

fn draw_quirk(id: Size, edit rng: Rng) -> Quirk {
  Quirk {
    first_slip: draw_slip(edit rng),
    second_slip: draw_slip(edit rng),
    goal: Spot.under(team_of(id).target()),
    eagerness: role_of(id).eagerness,
  }
}

// A sum of two throws makes small slips commoner than large ones.
fn draw_slip(edit rng: Rng) -> Slip {
  rng.below(worst_slip + 1) + rng.below(worst_slip + 1) - worst_slip
}

// Works the same memories and the same quirks through again, in another state of mind.
pub fn Flight.rethink(edit self, mind: Mind) {
  claim @rebuild.mind == mind and identical(self, Flight { ..old self, rebuild: @rebuild })
  claim @rebuild.web == old @rebuild.web and @rebuild.quirks == old @rebuild.quirks
  claim @rebuild.strays == old @rebuild.strays

  @rebuild = Rebuild(@rebuild.web, @rebuild.quirks, mind, strays: @rebuild.strays)
}

// The average distance between where a player stood and where they went back, in metres.
pub fn Flight.average_gap(self) -> F64 {
  math.sum(List.filled_by(@order.size, turn => @rebuild.gap(turn))) / F64(@order.size)
}

// How much nearer the goal the average striker went back, in metres.
pub fn Flight.strikers_gain(self) -> F64 {
  turns = List
    .filled_by(@order.size, turn => Size(turn))
    .filter(turn => role_of(@order[turn]) == :striker)
  math.sum_of(turns, turn => @rebuild.gain(turn)) / F64(turns.size)
}

// The ball goes back at the feet of the first player, so it's as far out as they are. It stops at
// the lines, or a slip of memory could score a goal.
pub fn Flight.ball_returned(self) -> Point {
  nearest_on_pitch(@ball + (@rebuild.returned[0].point() - @rebuild.web.stood[0].point()))
}
