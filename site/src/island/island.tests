import math
import ../memory/recall { perfect }
import ../testing/matches { malia, run_until, twin_at, waved_flight }
import ./cast { Team }
import ./pace { expect_steps_in }

const hazy = Mind { sharpness: 0, wishing: 100 }

fn Island.players(self) -> List<Point> { @airfield.figures[..@crowd].map(figure => figure.at) }

test "a perfect memory restores the players, the ball and the goals, even as newcomers run on" {
  var island = Island(3, 12, perfect)
  island.invite(each(6, 23, 40))
  for _ in 0..each(0, 30, 300) { island.advance() }
  island.sound_siren()
  props = [cast.ball, Team.hibiscus.goal, Team.frangipani.goal]
  before = island.players() + props.map(id => island.airfield.at(id))
  run_until(edit island, :admiring)
  expect island.players() + props.map(id => island.airfield.at(id)) == before
}

test "the runway always clears, however the crowd changes and however wrongly it went back" {
  set_time_limit(120s)
  var island = Island(each(0..3), 22, hazy)
  for crowd in [40, 6, 31] {
    island.invite(crowd)
    island.sound_siren()
    run_until(edit island, :waiting)
    while island.phase == :waiting {
      expect island.airfield.plane is not none
      expect island.airfield.figures.all(it => it.at.y.abs() - it.kind.radius > 15.0)
      island.advance()
    }

    expect island.airfield.figures.map(figure => figure.at) == island.refuges
    run_until(edit island, :playing)
  }
}

test "the plane waits for the old dog" {
  var island = Island(1, 22, perfect)
  run_until(edit island, :scattering)
  for _ in 0..330 { island.advance() }
  expect island.airfield.figures.filter(it => not it.is_clear()).map(it => it.kind) == [:dog]
  expect island.airfield.plane is none
}

test "the players go back one at a time" {
  var island = Island(2, 14, hazy)
  run_until(edit island, :rebuilding)
  while island.phase == :rebuilding {
    before = island.players()
    island.advance()
    expect island.players().count(at => not before.has(at)) <= 1
  }
}

test "a stray runs to the crossing, wishes and steps in, all in the time of any other turn" {
  var island = twin_at(:rebuilding, seed: 15), path = List<Point>(), next_turn = 0
  while island.phase == :rebuilding {
    if island.placed == 9 { path.push(island.airfield.at(malia)) }
    if island.placed == 10 { next_turn += 1 }
    island.advance()
  }

  expect_steps_in(path, waved_flight().rebuild.placement(9))
  expect path.size == next_turn and island.airfield.at(malia).y == 14.0
}

test "a memory that's made perfect at any point before the restart puts everyone right" {
  var island = Island(4, 10, hazy)
  run_until(edit island, :remembering)
  before = island.players()
  run_until(edit island, each(Phase.remembering, :waiting, :rebuilding, :admiring))
  island.change_mind(perfect)
  run_until(edit island, :admiring)
  expect island.players() == before
}

test "once play resumes, a flight can't be changed" {
  var island = Island(4, 10, hazy)
  run_until(edit island, :admiring)
  run_until(edit island, :playing)
  before = island.flight
  island.change_mind(perfect)
  island.renumber(9)
  expect island.flight == before
}

test "the restart gives nobody a goal, though the ball was stopped in the goalmouth" {
  var island = twin_at(:remembering, seed: 226)
  expect (island.airfield.at(cast.ball) - Team.hibiscus.own_goal()).length() < 3.0
  score = island.football.score
  run_until(edit island, :playing)
  island.advance()
  expect island.football.score == score
}

test "a second siren is ignored, and newcomers wait for the restart" {
  var island = Island(5, 10, hazy)
  run_until(edit island, :scattering)
  island.sound_siren()
  island.invite(30)
  run_until(edit island, :admiring)
  expect island.flight?.number == 1 and island.placed == 10
  run_until(edit island, :playing)
  expect island.crowd == 30 and island.flight?.number == 1
}

test "wishful thinking tends to leave strikers nearer the goal, and haziness alone doesn't" {
  gains = [0, 30, 100].map(
    wishing => math.sum(List.filled_by(20, seed => {
      var island = Island(seed, 22, Mind { sharpness: 70, wishing })
      run_until(edit island, :remembering)
      island.flight?.strikers_gain() else 0.0
    })) / 20.0
  )

  expect gains[0].abs() < 0.5 and gains[1] > 1.0 and gains[2] > 2.0 * gains[1]
}

type Meddling = siren | invite(Crowd) | rethink(Mind) | pass(quarter_seconds: Quarters)
type Quarters = Int where 0 <= it <= 60

test "however it's meddled with, the day goes on and a perfect memory is exact" (
  seed: u8,
  steps: [Meddling; 8],
) {
  var island = Island(seed, 8, hazy)
  for step in steps {
    match step {
      :siren => island.sound_siren()
      :invite(crowd) => island.invite(crowd)
      :rethink(mind) => island.change_mind(mind)
      :pass(quarters) => for _ in 0..quarters * 15 { island.advance() }
    }
  }

  run_until(edit island, :playing)
  island.change_mind(perfect)
  running = island.players()
  island.sound_siren()
  frozen = island.players()
  expect running.size.all_below(id => (running[id] - frozen[id]).length() < 0.01)
  run_until(edit island, :admiring)
  expect island.players() == frozen
}
