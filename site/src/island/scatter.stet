// Getting everything off the runway, and carrying the goals back on.
import math { pi }
import vectors { vec2 }
import ../memory/spot { Point }
import ./airfield { Airfield, has_same_figures }
import ./cast { Crowd, Team, ball, carries_goal, goal_half_width, team_of }
import ./roadside { old_dog }

const running_speed = 9.0
const fetching_speed = 16.0
const carrying_speed = 8.0
const nap_seconds = 5.5

// How far from the centre line each kind of thing waits.
const players_row = 16.5
const goals_row = 18.3
const roadside_row = 21.1

// Where each figure will wait for the plane, by its id. No two are sent to the same place.
pub fn choose_refuges(airfield: Airfield, crowd: Crowd) -> List<Point> {
  var on_verge = row_of_places(players_row, 2.2), by_road = row_of_places(roadside_row, 4.0)
  var refuges = List<Point>()
  for id, figure in airfield.figures {
    refuges.push(match figure.kind {
      :person if id >= crowd => cast.seat_of(id)
      :person if carries_goal(id) => post_held_by(id, parked(team_of(id).own_goal()))
      :person | :ball => take_nearest(edit on_verge, figure.at)
      :dog | :bicycle => take_nearest(edit by_road, figure.at)
      :goal => parked(figure.at)
    })
  }

  refuges
}

fn parked(goal: Point) -> Point { vec2(goal.x, goals_row) }

fn row_of_places(y: F64, spacing: F64) -> List<Point> {
  each_way = (29.0 / spacing).to_int_clamped()
  List
    .filled_by(2 * each_way + 1, i => F64(i - each_way) * spacing)
    .flat_map(x => [vec2(x, -y), vec2(x, y)])
}

fn take_nearest(edit places: List<Point>, to: Point) -> Point {
  places.sort_by(place => -(place - to).length_squared())
  places.pop() else panic("the verges have room for everyone")
}

// Moves everything a tick toward its refuge, `seconds` after they all began to run.
pub fn stream_off(edit airfield: Airfield, crowd: Crowd, refuges: [Point], seconds: F64) {
  claim has_same_figures(airfield, old airfield) and identical(airfield.plane, old airfield.plane)

  for team in Team.all { carry_goal(edit airfield, team, refuges[team.goal]) }
  for id in 0..crowd {
    if not carries_goal(id) { airfield.walk(id, refuges[id], running_speed - F64(id % 5)) }
  }

  airfield.walk(ball, refuges[ball], running_speed)
  for id in cast.bicycles { airfield.walk(id, refuges[id], running_speed) }
  for id in cast.dogs {
    if id != old_dog or seconds > nap_seconds { airfield.walk(id, refuges[id], running_speed) }
  }
}

// Returns true once both goals are back on their marks.
pub fn bring_goals_back(edit airfield: Airfield) -> Bool {
  claim has_same_figures(airfield, old airfield) and identical(airfield.plane, old airfield.plane)

  for team in Team.all { carry_goal(edit airfield, team, team.own_goal()) }
  Team.all.all(team => airfield.at(team.goal) == team.own_goal())
}

// Where a player waits for their turn, once the goals are back.
pub fn waiting_place(id: Size, refuges: [Point]) -> Point {
  if carries_goal(id) { post_held_by(id, team_of(id).own_goal()) } else { refuges[id] }
}

// A goal moves only once it has someone at each post.
fn carry_goal(edit airfield: Airfield, team: Team, to: Point) {
  carriers = [Size(Int(team)), Size(Int(team) + 2)]
  from = airfield.at(team.goal)
  if carriers.all(id => airfield.at(id) == post_held_by(id, from)) {
    airfield.walk(team.goal, to, carrying_speed)
    for id in carriers { airfield.put(id, post_held_by(id, airfield.at(team.goal))) }
  } else {
    for id in carriers { airfield.walk(id, post_held_by(id, from), fetching_speed) }
  }
}

// The way that a goal's mouth faces. It swings round as it's carried, to lie along the verge.
pub fn mouth_of(goal: Point) -> Point {
  swing = goal.y / goals_row * pi / 2.0
  vec2(-goal.x.sign() * swing.cos(), -swing.sin())
}

fn post_held_by(carrier: Size, goal: Point) -> Point {
  goal
    + mouth_of(goal).perpendicular() * if carrier < 2 { goal_half_width } else { -goal_half_width }
}
