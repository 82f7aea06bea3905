// What the caption says is going on.
import ../island/airfield { Airfield, Kind }
import ../island/cast { name_of }
import ../island/flight { Flight }
import ../island/island { Island }
import ../island/plane
import ./phrases { anchor_name, length }

const remembering = "Each player remembers their place by two things nearby."

// From this average gap up, in metres, the match isn't near enough.
const far_out = 3.0

pub fn headline(island: Island) -> Text {
  match island.phase {
    :playing => if island.football.scorers is some(team) {
      "Goal for {team.label}!"
    } else {
      "The match is on"
    }
    :remembering => "The siren!"
    :scattering => "Everyone off"
    :waiting => match plane.pose(island.airfield.plane else 0.0).leg {
      :landing => "The plane lands"
      :turning => "The plane turns"
      :leaving => "The plane leaves"
    }
    :returning => "All clear"
    :rebuilding => "Where were we?"
    :admiring => nearness(island.flight?.average_gap() else panic("a plane has been"))
  }
}

fn nearness(average_gap: F64) -> Text {
  if average_gap == 0.0 { return "Exactly here" }

  // It goes by the figure that's shown, which may have been rounded up.
  if average_gap < far_out and length(average_gap) != length(far_out) {
    "Near enough"
  } else {
    "Somewhere about here"
  }
}

pub fn detail(island: Island) -> Text {
  flight = island.flight else return countdown(island)
  match island.phase {
    :playing => countdown(island)
    :remembering => remembering
    :scattering => "The plane circles. Still on the runway: {stragglers(island.airfield)}."
    :waiting => "Flight {flight.number} has the runway to itself."
    :returning => "The goals go back first."
    :rebuilding => measuring(flight, island.placed)
    :admiring => verdict(flight)
  }
}

// A replay tells of the player who's on their way back, or else of the last who arrived.
pub fn replay_caption(flight: Flight, placed: Size, progress: F64) -> Text {
  if progress > 0.0 { return measuring(flight, placed) }
  if placed == 0 { return "Nobody is back yet. {remembering}" }
  step = measuring(flight, placed - 1)
  if placed < flight.order.size { step } else { "{step} Everyone is back." }
}

fn measuring(flight: Flight, turn: Size) -> Text {
  memory = flight.rebuild.web.memories[turn]
  anchors = "{anchor_name(flight, memory.first)} and {anchor_name(flight, memory.second)}"
  "{turn + 1} of {flight.order.size}: {name_of(flight.order[turn])} measures from {anchors}."
}

fn countdown(island: Island) -> Text {
  "The siren goes in {island.seconds_to_siren().ceil().to_fixed(0)} s."
}

fn stragglers(airfield: Airfield) -> Text {
  counts = Kind.all.map(
    kind => (kind, airfield.figures.count(it => it.kind == kind and not it.is_clear()))
  )
  counts.filter(it => it.1 > 0).map(((kind, count)) => counted(kind, count)).join(", ")
}

fn counted(kind: Kind, count: Int) -> Text {
  match kind {
    :person => count.with_noun("person", "people")
    :ball => "the ball"
    :goal | :dog | :bicycle => count.with_noun(kind.name)
  }
}

fn verdict(flight: Flight) -> Text {
  if flight.average_gap() == 0.0 { return "Everyone is exactly where they were standing." }

  gain = flight.strikers_gain()
  way = if gain >= 0.0 { "nearer" } else { "further from" }
  "On average, players are {length(flight.average_gap())} out, and strikers {length(gain.abs())} {way} the goal."
}
