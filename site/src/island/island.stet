// The whole day: the match, the siren, the plane and the rebuilding, over and over.
import random { Rng }
import vectors { vec2 }
import ../easing { ease }
import ../memory/recall { Mind, Placement }
import ../memory/spot { Point }
import ./airfield { Airfield, Figure, tick }
import ./cast { Crowd, Team }
import ./flight { Flight, is_one_turn_each }
import ./football { Football, station }
import ./plane
import ./roadside
import ./scatter

const seconds_to_first_siren = 6.0
const seconds_of_play = 12.0
pub const seconds_remembering = 4.0
pub const seconds_admiring = 5.0

// The share of a turn by which its player has reached the crossing. They wish for the rest of it.
pub const crossing_reached = 0.8

// By this many flights the earliest is buried in ink, so the print lets it go.
pub const flights_in_print = 40

pub type Phase = playing | remembering | scattering | waiting | returning | rebuilding | admiring

pub type Island {
  pub readonly airfield: Airfield,
  pub readonly football: Football = Football(),
  pub readonly phase: Phase = :playing,
  // How long this phase has lasted, or this turn while the match is being rebuilt.
  pub readonly seconds: F64 = 0.0,
  pub readonly clock: F64 = 0.0,
  // How many are in the match, and how many will be once play resumes.
  pub readonly crowd: Crowd,
  pub readonly invited: Crowd,
  pub readonly mind: Mind,
  // The latest flight, from its siren until the next one, and how many of its players are back.
  pub readonly flight: Flight? = none,
  pub readonly placed: Size = 0,
  // The flights that are over, oldest first.
  pub readonly print: List<Flight> = [],
  refuges: List<Point> = [],
  rng: Rng,
}
  // The plane is in just while everyone waits, so it never stops a player from going back.
  claim (@airfield.plane is not none) == (@phase == :waiting)
  // The flight under way has the sliders' state of mind, and one turn for each player.
  claim if @phase != :playing {
    @flight is some(flight)
      and flight.rebuild.mind == @mind
      and is_one_turn_each(flight.order, @crowd)
      and flight.rebuild.size() == @crowd
  }
  // The match is only admired once every turn has been taken.
  claim match @phase {
    :playing => true
    :remembering | :scattering | :waiting | :returning => @placed == 0
    :rebuilding => @placed < @crowd
    :admiring => @placed == @crowd
  }
  // From the siren to the restart, nobody joins or leaves and no memory is changed. The turns are
  // taken one at a time.
  claim every pub method {
    if old @phase != :playing {
      @flight is some(now)
        and old @flight is some(before)
        and now.order == before.order
        and now.rebuild.web == before.rebuild.web
        and now.rebuild.quirks == before.rebuild.quirks
        and old @placed <= @placed <= old @placed + 1
    }
  }
  claim every pub method except [change_mind] { @mind == old @mind }

pub fn Island.new(seed: Int, crowd: Crowd, mind: Mind) -> Island {
  var rng = random.new(seed)

  // Everyone wanders with time, so joining at a random moment gives each visit its own first print.
  joined_at = rng.float() * 600.0
  airfield = Airfield(kickoff(crowd, joined_at))
  Island { airfield, football: Football(seconds: joined_at), crowd, invited: crowd, mind, rng }
}

// The figures are in the order of their ids in the cast.
fn kickoff(crowd: Crowd, seconds: F64) -> List<Figure> {
  centre = vec2(0.0, 0.0)
  people = List.filled_by(cast.villagers, id => {
    Figure {
      kind: :person,
      at: if id < crowd { station(id, centre, seconds) } else { cast.seat_of(id) },
    }
  })

  goals = Team.all.map(team => Figure { kind: :goal, at: team.own_goal() })
  people + [Figure { kind: :ball, at: centre }] + goals + roadside.figures(seconds)
}

// Nobody joins or leaves between the siren and the restart, since others may be relying on them.
pub fn Island.invite(edit self, crowd: Crowd) {
  @invited = crowd
  if @phase == :playing { @crowd = crowd }
}

// Until play resumes, a change of mind also moves the players who are back already.
pub fn Island.change_mind(edit self, mind: Mind) {
  claim @mind == mind

  @mind = mind
  if @phase == :playing { return }
  if edit @flight is some(flight) { flight.rethink(mind) }
  if @phase is :rebuilding | :admiring { @take_places() }
}

pub fn Island.sound_siren(edit self) {
  if @phase != :playing { return }

  number = (@flight?.number else 0) + 1
  flight = Flight.at_siren(number, @airfield, @crowd, @mind, edit @rng)

  // Everyone stops dead, on the nearest whole centimetre.
  for turn, id in flight.order { @airfield.put(id, flight.rebuild.web.stood[turn].point()) }
  @refuges = scatter.choose_refuges(@airfield, @crowd)
  @flight = flight
  @placed = 0
  (@phase, @seconds) = (:remembering, 0.0)
}

pub fn Island.seconds_to_siren(self) -> F64 {
  (if @flight is none { seconds_to_first_siren } else { seconds_of_play }) - @seconds
}

// Moves everything on by one tick.
pub fn Island.advance(edit self) {
  @clock += tick
  @seconds += tick
  roadside.seat_onlookers(edit @airfield, @crowd)
  match @phase {
    :playing => @play()
    :remembering => if @seconds >= seconds_remembering { (@phase, @seconds) = (:scattering, 0.0) }
    :scattering => {
      scatter.stream_off(edit @airfield, @crowd, @refuges, @seconds)
      if @airfield.admit_plane() { (@phase, @seconds) = (:waiting, 0.0) }
    }
    :waiting => {
      // Those who were last off go on to their refuges.
      scatter.stream_off(edit @airfield, @crowd, @refuges, F64.infinity())
      @airfield.fly_plane(plane.visit_seconds)
      if @airfield.plane is none { (@phase, @seconds) = (:returning, 0.0) }
    }
    :returning => if scatter.bring_goals_back(edit @airfield) {
      (@phase, @seconds) = (:rebuilding, 0.0)
    }
    :rebuilding => @rebuild()
    :admiring => if @seconds >= seconds_admiring { @restart() }
  }
}

fn Island.play(edit self) {
  proved require @phase == :playing

  @football.play(edit @airfield, @crowd, edit @rng)
  roadside.roam(edit @airfield, @football.seconds)
  if @seconds_to_siren() <= 0.0 { @sound_siren() }
}

// How much of the present turn is done, from 0 to 1. The first turns are slow, to show the method.
pub fn Island.turn_progress(self) -> F64 {
  brisk = min(22.0 / F64(@crowd), 1.4)
  @seconds / max(brisk, 3.0 * (0.78).powi(@placed))
}

fn Island.rebuild(edit self) {
  proved require @phase == :rebuilding

  if @turn_progress() >= 1.0 {
    @placed += 1
    @seconds = 0.0
    if @placed == @crowd { @phase = :admiring }
  }

  @take_places()
}

fn Island.take_places(edit self) {
  flight = @flight else return
  for turn in 0..@placed {
    @airfield.put(flight.order[turn], flight.rebuild.returned[turn].point())
  }

  if @phase == :rebuilding {
    id = flight.order[@placed]
    @airfield.put(
      id,
      on_the_way(
        scatter.waiting_place(id, @refuges),
        flight.rebuild.placement(@placed),
        @turn_progress(),
      ),
    )
  }

  rolled = @refuges[cast.ball].mix(flight.ball_returned(), ease(@turn_progress(), 0.3, 1.0))
  @airfield.put(cast.ball, if @placed == 0 { rolled } else { flight.ball_returned() })
}

// A player runs to where their arcs cross, and then sidles toward the goal.
fn on_the_way(from: Point, placement: Placement, progress: F64) -> Point {
  from
    .mix(placement.crossed.point(), ease(progress, 0.15, crossing_reached))
    .mix(placement.spot.point(), ease(progress, crossing_reached, 1.0))
}

fn Island.restart(edit self) {
  proved require @airfield.plane is none

  if @print.size == flights_in_print { _ = @print.remove(0) }
  if @flight is some(flight) { @print.push(flight) }
  @crowd = @invited
  (@phase, @seconds) = (:playing, 0.0)
}

// How many players of the flight that's under way have left their ink so far.
pub fn Island.wet_turns(self) -> Size {
  if @phase == :playing { 0 } else { @placed }
}

pub fn Island.start_new_print(edit self) { @print.clear() }
