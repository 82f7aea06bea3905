import random
import ../memory/recall { Mind }
import ../memory/spot { Spot }
import ./airfield { Figure }
import ./flight { Flight }

fn pitch_with_ball(at: Point, velocity: Point) -> Airfield {
  people = List.filled_by(cast.villagers, id => Figure { kind: :person, at: cast.seat_of(id) })
  Airfield(people + [Figure { kind: :ball, at, velocity }])
}

fn score_after_shot(from: Point) -> [Int; 2] {
  var field = pitch_with_ball(from, vec2(from.x, 0.0)), football = Football(), rng = random.new(1)
  for _ in 0..60 { football.play(edit field, 6, edit rng) }
  football.score
}

test "a shot between the posts counts once, for the team that attacks that end" {
  expect score_after_shot(Team.hibiscus.target() * 0.9) == [1, 0]
  expect score_after_shot(Team.frangipani.target() * 0.9) == [0, 1]
  expect score_after_shot(vec2(30.0, 3.0)) == [0, 0]
}

test "after a goal the ball goes to the centre spot, even if the cheering is cut short" {
  var field = pitch_with_ball(vec2(33.0, 0.0), vec2(30.0, 0.0))
  var football = Football(), rng = random.new(1)
  while football.scorers is none { football.play(edit field, 6, edit rng) }
  if each(false, true) { football.stop_cheering() }
  while field.at(ball) != vec2(0.0, 0.0) {
    football.play(edit field, 6, edit rng)
    expect football.seconds < 3.0
  }

  expect football.scorers is none and football.score == [1, 0]
}

test "in two minutes there are goals, and nobody leaves the ground" {
  crowd = each(6, 22, 40)
  var field = pitch_with_ball(vec2(0.0, 0.0), vec2(0.0, 0.0))
  var football = Football(), rng = random.new(7)
  for _ in 0..7200 {
    football.play(edit field, crowd, edit rng)
    expect field.figures.all(it => it.at.x.abs() < 40.0 and it.at.y.abs() < 19.5)
  }

  expect football.score.sum() > 0
}

test "wherever the siren stops the ball, it's put back where it will lie until it's kicked" (
  seed: u16,
  mind: Mind,
) {
  var rng = random.new(seed)
  for _ in 0..20 {
    // A sine is most often near its ends, which favours the goal lines and the touchlines.
    stopped_at = vec2((rng.float() * 7.0).sin() * 34.0, (rng.float() * 7.0).sin() * 14.0)
    var at_siren = pitch_with_ball(stopped_at, vec2(0.0, 0.0))
    at_siren.put(rng.below(6), stopped_at + vec2(rng.normal(), rng.normal()))
    put_back = Flight.at_siren(1, at_siren, 6, mind, edit rng).ball_returned()

    var restarted = pitch_with_ball(put_back, vec2(0.0, 0.0)), football = Football()
    football.play(edit restarted, 6, edit rng)
    expect restarted.at(ball) == put_back and football.score == [0, 0]
  }
}

test "the ball keeps to the same pitch as the players" (spot: Spot) {
  expect nearest_on_pitch(spot.point()) == pitch.nearest(spot).point()
}
