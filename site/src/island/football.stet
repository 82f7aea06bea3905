// The match itself. The nearest player of each team chases the ball, and the rest hold their shape.
import random { Rng }
import vectors { vec2 }
import ../memory/pitch
import ../memory/spot { Point }
import ./airfield { Airfield, has_same_figures, tick }
import ./cast { Crowd, Team, ball, goal_half_width, goal_line, role_of, team_of }

const sprint = 8.5
const jog = 5.0
const shot_speed = 38.0
const shooting_range = 20.0
const kicking_reach = 1.6
const elbow_room = 3.2
const touchline = F64(pitch.half_width) / 100.0

// The share of its speed that the ball loses in a second, which also says how far a kick will roll.
const friction = 1.2

// Where each further player of one role stands, from that role's usual depth.
const lanes = [
  (0.0, -3.0), (2.0, 9.5), (1.0, -10.0), (-3.0, 3.5), (7.0, 5.0), (-5.0, -8.0), (-5.0, 11.0),
]

pub type Football {
  pub readonly score: [Int; 2] = [0, 0],
  // The team that has just scored, until the ball is back on the centre spot or the siren goes.
  pub readonly scorers: Team? = none,
  is_kickoff_due: Bool = false,
  pub readonly seconds: F64,
  next_kick: F64 = 0.0,
}

// The match is joined when it has already been going for `seconds`.
pub fn Football.new(seconds: F64 = 0.0) -> Football { Football { seconds } }

pub fn Football.play(edit self, edit airfield: Airfield, crowd: Crowd, edit rng: Rng) {
  claim has_same_figures(airfield, old airfield) and identical(airfield.plane, old airfield.plane)

  @seconds += tick
  @run_about(edit airfield, crowd)
  if @is_kickoff_due {
    airfield.walk(ball, vec2(0.0, 0.0), 20.0)
    if airfield.at(ball) == vec2(0.0, 0.0) { (@scorers, @is_kickoff_due) = (none, false) }
  } else {
    @kick(edit airfield, crowd, edit rng)
    @roll_ball(edit airfield)
  }
}

// A goal is old news by the time that the plane has been, though its kickoff is still to come.
pub fn Football.stop_cheering(edit self) { @scorers = none }

// The players, from the nearest to the ball to the farthest.
pub fn outward_from_ball(airfield: Airfield, crowd: Crowd) -> List<Size> {
  List
    .filled_by(crowd, id => Size(id))
    .sorted_by(id => (airfield.at(id) - airfield.at(ball)).length_squared())
}

// Where a player's place in the team puts them, as it drifts with the ball and with time.
pub fn station(id: Size, ball_at: Point, seconds: F64) -> Point {
  (role, forward) = (role_of(id), team_of(id).forward)
  if role == :keeper {
    return vec2(role.depth * forward, (ball_at.y * 0.3).clamp(-2.0, 2.0))
  }

  (ahead, across) = lanes[(id / 2 - 1) / 3]
  wander = vec2((seconds * 0.5 + F64(id) * 2.4).sin() * 3.5, (seconds * 0.4 + F64(id)).cos() * 2.5)
  place = vec2(role.depth + ahead, across) * forward + ball_at * 0.25 + wander
  vec2(place.x.clamp(-30.0, 30.0), place.y.clamp(1.0 - touchline, touchline - 1.0))
}

fn Football.run_about(self, edit airfield: Airfield, crowd: Crowd) {
  order = outward_from_ball(airfield, crowd)
  chasers = Team.all.filter_map(team => order.first_where(id => team_of(id) == team))
  for id in 0..crowd {
    if not @is_kickoff_due and chasers.has(id) {
      airfield.steer(id, airfield.at(ball) + jostle(airfield, crowd, id) * 0.5, sprint)
    } else {
      place = station(id, airfield.at(ball), @seconds)
      airfield.steer(id, place + jostle(airfield, crowd, id) * 3.0, jog)
    }
  }
}

// A push away from anyone who's too close.
fn jostle(airfield: Airfield, crowd: Crowd, id: Size) -> Point {
  var push = vec2(0.0, 0.0)
  for other in 0..crowd {
    away = airfield.at(id) - airfield.at(other)
    if away.length() < elbow_room {
      push += away.normalize_or_zero() * (elbow_room - away.length())
    }
  }

  push
}

fn Football.kick(edit self, edit airfield: Airfield, crowd: Crowd, edit rng: Rng) {
  if @seconds < @next_kick { return }
  from = airfield.at(ball)
  kicker = outward_from_ball(airfield, crowd)[0]
  if (airfield.at(kicker) - from).length() > kicking_reach { return }

  to_goal = team_of(kicker).target() - from
  miss = vec2(rng.normal(), rng.normal()) * 2.0
  is_shot = to_goal.length() < shooting_range
  velocity = if is_shot {
    (to_goal + miss).normalize_or_zero() * shot_speed
  } else {
    (airfield.at(choose_receiver(airfield, crowd, kicker, edit rng)) + miss - from) * friction * 1.2
  }

  airfield.put(ball, from, velocity: velocity)

  // A shot is past the nearest defenders before they can get a foot to it.
  @next_kick = @seconds + if is_shot { 0.7 } else { 0.35 }
}

// A pass most often goes to a teammate who's close by and further forward.
fn choose_receiver(airfield: Airfield, crowd: Crowd, kicker: Size, edit rng: Rng) -> Size {
  team = team_of(kicker)
  weights = List.filled_by(crowd, id => {
    if id == kicker or team_of(id) != team { return 0.0 }
    pass = airfield.at(id) - airfield.at(kicker)
    ((pass.x * team.forward - pass.length() * 1.6) / 6.0).exp()
  })

  rng.weighted(weights) else panic("every player has a teammate")
}

// The ball bounces back from the long grass, so that play never stops for a throw-in.
fn Football.roll_ball(edit self, edit airfield: Airfield) {
  var velocity = airfield.figures[ball].velocity * (1.0 - friction * tick)
  at = airfield.at(ball) + velocity * tick
  if at.y.abs() > touchline { velocity.y = velocity.y.copysign(-at.y) }
  if at.x.abs() > goal_line {
    velocity.x = velocity.x.copysign(-at.x)
    if at.y.abs() < goal_half_width {
      team = if at.x > 0.0 { Team.hibiscus } else { Team.frangipani }
      @score[Int(team)] += 1
      (@scorers, @is_kickoff_due) = (team, true)
    }
  }

  airfield.put(ball, nearest_on_pitch(at), velocity: velocity)
}

pub fn nearest_on_pitch(point: Point) -> Point {
  point.max(vec2(-goal_line, -touchline)).min(vec2(goal_line, touchline))
}
