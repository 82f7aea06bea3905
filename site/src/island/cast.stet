// Who and what is on the island. Each has an id, which is its place among the airfield's figures.
import json { Json }
import vectors { vec2 }
import ../memory/pitch
import ../memory/recall { Percent }
import ../memory/spot { Point }

// The villagers come first. Those whose id is below the size of the crowd play, and the rest watch.
pub const villagers = 40
pub const smallest_crowd = 6
pub type Crowd = Int where smallest_crowd <= it <= villagers

pub const ball = 40
pub const dogs: [Size; 3] = [43, 44, 45]
pub const bicycles: [Size; 3] = [46, 47, 48]

// `forward` is the way along the runway that a team attacks.
pub table Team | label: Str   | forward: F64 | goal: Size {
  hibiscus     | "Hibiscus"   | 1.0          | 41
  frangipani   | "Frangipani" | -1.0         | 42
}

pub Team is Json

// `depth` is how far beyond the halfway line a role usually stands.
pub table Role | depth: F64 | eagerness: Percent {
  keeper       | -31.5      | 0
  defender     | -21.0      | 2
  midfielder   | -6.0       | 7
  striker      | 13.0       | 32
}

pub const goal_line = F64(pitch.half_length) / 100.0
pub const goal_half_width = 2.6

const names: List<Text> = [
  "Katepu", "Losa", "Tavita", "Mele", "Alopua", "Sina", "Lupe", "Iakopo", "Fetu", "Semese",
  "Malia", "Petoa", "Sione", "Tala", "Seini", "Etimoni", "Okilani", "Moana", "Lagi", "Kelese",
  "Sosene", "Eseta", "Filo", "Afelee", "Paulo", "Ana", "Silia", "Telava", "Manase", "Pua",
  "Salote", "Lutelu", "Ioane", "Lina", "Vaiuli", "Teuati", "Vaisua", "Temalini", "Pele", "Timo",
]

pub fn name_of(id: Size) -> Text { names[id] }

pub fn team_of(id: Size) -> Team { Team.all[id % 2] }

// Shirts are numbered from 1 in each team.
pub fn shirt_of(id: Size) -> Int { id / 2 + 1 }

// The roles go round in turn, so that even three a side has a striker, and eleven play 4-3-3.
pub fn role_of(id: Size) -> Role {
  if id < 2 { :keeper } else { [Role.midfielder, :defender, :striker][id / 2 % 3] }
}

// The keeper and the first defender carry their team's goal, at a post each.
pub fn carries_goal(id: Size) -> Bool { id < 4 }

pub fn Team.own_goal(self) -> Point { vec2(-goal_line * @forward, 0.0) }

pub fn Team.target(self) -> Point { -@own_goal() }

// Those who aren't playing sit in fours at the back of the verges.
pub fn seat_of(id: Size) -> Point {
  group = id / 4
  x = F64(group * 3 % 10) * 5.4 - 27.5 + F64(id % 4) * 2.1
  vec2(x, if group % 2 == 0 { -18.7 } else { 18.7 })
}

expect Set.of(names).size == villagers

test "eleven a side play 4-3-3" {
  side = List.filled_by(22, id => id).filter(id => team_of(id) == :frangipani)
  expect Role.all.map(role => side.count(id => role_of(id) == role)) == [1, 4, 3, 3]
}
