// Where everything is as a visit begins.
import vectors { vec2 }
import ./airfield { Figure }
import ./cast { Crowd, Team }
import ./football { station }
import ./roadside

// The figures are in the order of their ids in the cast.
pub fn figures(crowd: Crowd, seconds: F64) -> List<Figure> {
  centre = vec2(0.0, 0.0)
  people = List.filled_by(cast.villagers, id => {
    Figure {
      kind: :person,
      at: if id < crowd { station(id, centre, seconds) } else { cast.seat_of(id) },
    }
  })

  goals = Team.all.map(team => Figure { kind: :goal, at: team.own_goal() })
  people + [Figure { kind: :ball, at: centre }] + goals + roadside.figures(seconds)
}
