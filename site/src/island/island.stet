// The whole day: the match, the siren, the plane and the rebuilding, over and over.
import random { Rng }
import ../easing { ease }
import ../memory/pitch
import ../memory/rebuild { nobody_is_carried_off }
import ../memory/recall { Mind }
import ../memory/spot { Point, Spot }
import ./airfield { Airfield, has_same_figures, tick }
import ./cast { Crowd }
import ./flight { Flight, FlightNumber, is_one_turn_each }
import ./football { Football }
import ./kickoff
import ./pace { Pace, seconds_for_turn }
import ./plane
import ./roadside
import ./scatter

part theorems

const seconds_to_first_siren = 6.0
const seconds_of_play = 12.0
pub const seconds_remembering = 4.0
const seconds_admiring = 5.0

pub type Phase = playing | remembering | scattering | waiting | returning | rebuilding | admiring

pub type Island {
  pub readonly airfield: Airfield,
  pub readonly football: Football = Football(),
  pub readonly phase: Phase = :playing,
  // How long this phase has lasted, or this turn while the match is being rebuilt.
  pub readonly seconds: F64 = 0.0,
  pub readonly clock: F64 = 0.0,
  // How many are in the match, and how many will be once play resumes.
  pub readonly crowd: Crowd,
  pub readonly invited: Crowd,
  pub readonly mind: Mind,
  // The latest flight, from its siren until the next one, and how many of its players are back.
  pub readonly flight: Flight? = none,
  pub readonly placed: Size = 0,
  // The number of the flight that's under way, or else of the next.
  number: FlightNumber = 1,
  refuges: List<Point> = [],
  rng: Rng,
}
  // The plane is in just while everyone waits, so it never stops a player from going back.
  claim (@airfield.plane is not none) == (@phase == :waiting)
  // The flight under way has the latest number and state of mind, waves, and one turn per player.
  claim if @phase != :playing {
    @flight is some(flight)
      and flight.number == @number
      and flight.rebuild.mind == @mind
      and flight.rebuild.strays == :waved
      and is_one_turn_each(flight.order, @crowd)
      and flight.rebuild.size() == @crowd
  }
  // The match is only admired once every turn has been taken.
  claim match @phase {
    :playing => true
    :remembering | :scattering | :waiting | :returning => @placed == 0
    :rebuilding => @placed < @crowd
    :admiring => @placed == @crowd
  }
  // What's remembered is where the discs really stand, and they end on the places worked out.
  claim if @phase == :remembering and @flight is some(flight) {
    are_on(@airfield, flight.order, flight.rebuild.web.stood, @crowd)
  }
  claim if @phase != :playing and @flight is some(flight) {
    are_on(@airfield, flight.order, flight.rebuild.returned, @placed)
  }
  // From the siren to the restart, nobody joins or leaves and no memory is changed.
  claim every pub method {
    if old @phase != :playing { is_same_flight(old @flight, @flight) }
  }
  // The turns are taken one at a time, and play doesn't resume before the last.
  claim every pub method {
    if old @phase != :playing {
      old @placed <= @placed <= old @placed + 1 and (@phase != :playing or @placed == old @crowd)
    }
  }
  // From the restart until the next siren, the chains stay those that really placed the players.
  claim every pub method {
    if @phase == :playing { identical(@flight, old @flight) and @placed == old @placed }
  }
  // The runway isn't cleared by swapping the airfield for one with fewer or smaller figures.
  claim every pub method { has_same_figures(@airfield, old @airfield) }
  // Only the print changes the number, and only the sliders change the state of mind.
  claim every pub method except [renumber] { @number == old @number }
  claim every pub method except [change_mind] { @mind == old @mind }

// They're one flight, though perhaps in two states of mind.
pub spec fn is_same_flight(earlier: Flight?, later: Flight?) -> Bool {
  earlier is some(one)
    and later is some(other)
    and one.order == other.order
    and one.rebuild.web == other.rebuild.web
    and one.rebuild.quirks == other.rebuild.quirks
}

// The players who have the first `turns` turns are each exactly on their spot.
spec fn are_on(airfield: Airfield, order: [Size], spots: [Spot], turns: Int) -> Bool {
  every turn in 0..turns {
    order[turn] < airfield.figures.size
      and identical(airfield.figures[order[turn]].at, spots[turn].point())
  }
}

pub fn Island.new(seed: Int, crowd: Crowd, mind: Mind) -> Island {
  var rng = random.new(seed)

  // Everyone wanders with time, so joining at a random moment gives each visit its own first print.
  joined_at = rng.float() * 600.0
  airfield = Airfield(kickoff.figures(crowd, joined_at))
  Island { airfield, football: Football(seconds: joined_at), crowd, invited: crowd, mind, rng }
}

// Nobody joins or leaves between the siren and the restart, since others may be relying on them.
pub fn Island.invite(edit self, crowd: Crowd) {
  @invited = crowd
  if @phase == :playing { @crowd = crowd }
}

// Until play resumes, a change of mind also moves the players who are back already.
pub fn Island.change_mind(edit self, mind: Mind) {
  claim @mind == mind

  @mind = mind
  if @phase == :playing { return }
  if edit @flight is some(flight) {
    flight.rethink(mind)
    if @placed > 0 {
      stand_on(edit @airfield, flight.order, flight.rebuild.returned, @placed)
    }
  }

  if @phase is :rebuilding | :admiring { @move_runner_and_ball() }
}

// A flight's number comes from the print, and can change until play resumes.
pub fn Island.renumber(edit self, number: FlightNumber) {
  claim @number == number

  @number = number
  if @phase != :playing and edit @flight is some(flight) { flight.number = number }
}

pub fn Island.sound_siren(edit self) {
  // Everyone stops dead, on the nearest whole centimetre.
  claim if old @phase == :playing {
    @phase == :remembering and every id in 0..@crowd {
      identical(@airfield.at(id), Spot.under(old @airfield.at(id)).point())
    }
  }

  if @phase != :playing { return }

  flight = Flight.at_siren(@number, @airfield, @crowd, @mind, edit @rng)
  stand_on(edit @airfield, flight.order, flight.rebuild.web.stood, @crowd)
  @refuges = scatter.choose_refuges(@airfield, @crowd)
  @football.stop_cheering()
  @flight = flight
  @placed = 0
  (@phase, @seconds) = (:remembering, 0.0)
}

pub fn Island.seconds_to_siren(self) -> F64 {
  (if @flight is none { seconds_to_first_siren } else { seconds_of_play }) - @seconds
}

// How much of the present turn is done, from 0 to 1.
pub fn Island.turn_progress(self) -> F64 { @seconds / seconds_for_turn(@placed, @crowd) }

// How many players of the flight that's under way have left their ink so far.
pub fn Island.wet_turns(self) -> Size {
  if @phase == :playing { 0 } else { @placed }
}

// Whether the next tick ends the flight that's under way.
pub fn Island.is_about_to_resume(self) -> Bool {
  @phase == :admiring and @seconds + tick >= seconds_admiring
}

// Moves everything on by one tick.
pub fn Island.advance(edit self) {
  claim (old @phase != :playing and @phase == :playing) == old @is_about_to_resume()

  is_resuming = @is_about_to_resume()
  @clock += tick
  @seconds += tick
  roadside.seat_onlookers(edit @airfield, @crowd)
  match @phase {
    :playing => @play()
    :remembering => if @seconds >= seconds_remembering { (@phase, @seconds) = (:scattering, 0.0) }
    :scattering => {
      scatter.stream_off(edit @airfield, @crowd, @refuges, @seconds)
      if @airfield.admit_plane() { (@phase, @seconds) = (:waiting, 0.0) }
    }
    :waiting => {
      // Those who were last off go on to their refuges.
      scatter.stream_off(edit @airfield, @crowd, @refuges, F64.infinity())
      @airfield.fly_plane(plane.visit_seconds)
      if @airfield.plane is none { (@phase, @seconds) = (:returning, 0.0) }
    }
    :returning => if scatter.bring_goals_back(edit @airfield) {
      (@phase, @seconds) = (:rebuilding, 0.0)
    }
    :rebuilding => @rebuild()
    :admiring => if is_resuming { @restart() }
  }
}

fn Island.play(edit self) {
  proved require @phase == :playing

  @football.play(edit @airfield, @crowd, edit @rng)
  roadside.roam(edit @airfield, @football.seconds)
  if @seconds_to_siren() <= 0.0 { @sound_siren() }
}

fn Island.rebuild(edit self) {
  proved require @phase == :rebuilding

  if @turn_progress() >= 1.0 and @flight is some(flight) {
    @placed += 1
    stand_on(edit @airfield, flight.order, flight.rebuild.returned, @placed)
    @seconds = 0.0
    if @placed == @crowd { @phase = :admiring }
  }

  @move_runner_and_ball()
}

fn stand_on(edit airfield: Airfield, order: [Size], spots: [Spot], turns: Size) {
  proved require airfield.plane is none and order.all_distinct(id => id)
  proved require turns <= order.size and turns <= spots.size
  claim are_on(airfield, order, spots, turns) and airfield.plane is none
  claim has_same_figures(airfield, old airfield)

  for turn in 0..turns { airfield.put(order[turn], spots[turn].point()) }
}

fn Island.move_runner_and_ball(edit self) {
  flight = @flight else return
  if @phase == :rebuilding {
    (id, placement) = (flight.order[@placed], flight.rebuild.placement(@placed))
    pace = Pace(placement, @turn_progress())
    @airfield.put(id, pace.on_the_way(scatter.waiting_place(id, @refuges), placement))
  }

  rolled = @refuges[cast.ball].mix(flight.ball_returned(), ease(@turn_progress(), 0.3, 1.0))
  @airfield.put(cast.ball, if @placed == 0 { rolled } else { flight.ball_returned() })
}

fn Island.restart(edit self) {
  proved require @airfield.plane is none

  @crowd = @invited
  (@phase, @seconds) = (:playing, 0.0)
}
