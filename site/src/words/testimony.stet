// A player's chain of memories, in words.
import ../island/cast { name_of }
import ../island/flight { Flight }
import ../memory/anchor { Anchor }
import ../memory/blame
import ../memory/chain { chain }
import ../memory/compass { Squared }
import ../memory/recall { Placement }
import ../memory/spot { metres }
import ./phrases { anchor_name, length }

const ties = ["cousin", "neighbour", "cousin", "friend", "in-law"]

// What happened to a player besides their two slips. A link has its notes in this order.
pub type NoteKind = made_do | wish | wave
pub data Note { key kind: NoteKind, text: Text }

// One player's part in a chain. `first` and `second` tell of the two things that they remember.
pub data Link {
  key id: Size,
  outcome: Text,
  first: Text,
  second: Text,
  notes: List<Note> = [],
  // What this link did to the chosen player, which isn't told until that player is back.
  moved: Text? = none,
  mattered_most: Bool = false,
}

// `placed` is how many players are back so far. The list is empty for someone who wasn't playing.
pub fn links(flight: Flight, placed: Size, id: Size) -> List<Link> {
  turn = flight.order.find(id) else return []
  turns = chain(flight.rebuild.web, turn)
  if turn >= placed {
    return turns.map(it => if it < placed {
      once_back(flight, it)
    } else {
      while_waiting(flight, it)
    })
  }

  most = blame.mattered_most(flight.rebuild, turn)
  turns.map(link => Link {
    ..once_back(flight, link),
    moved: "Moved {name_of(id)} {length(metres(blame.squared_move(flight.rebuild, turn, link)))}",
    mattered_most: most == link,
  })
}

// The line above a player's chain, which has this many links.
pub fn summary(flight: Flight?, id: Size, link_count: Size) -> Text {
  name = name_of(id)
  number = flight?.number else return "{name} has nothing to remember until the siren goes."
  match link_count {
    0 => "{name} joined after flight {number}, and wasn't placed from memory."
    1 => "For flight {number}, {name} relies on landmarks alone."
    else =>
      "For flight {number}, {name}'s place hangs on {link_count} players' memories, latest first."
  }
}

fn while_waiting(flight: Flight, turn: Size) -> Link {
  (id, memory) = (flight.order[turn], flight.rebuild.web.memories[turn])
  Link {
    id,
    outcome: "not back yet",
    first: bearing(flight, id, memory.first, memory.sighting.to_first),
    second: bearing(flight, id, memory.second, memory.sighting.to_second),
  }
}

fn once_back(flight: Flight, turn: Size) -> Link {
  (placement, gap) = (flight.rebuild.placement(turn), flight.rebuild.gap(turn))
  var link = while_waiting(flight, turn)
  link.outcome = if gap == 0.0 { "exactly right" } else { "{length(gap)} out" }
  link.first += ", recalls {length(metres(placement.recalled.to_first))}"
  link.second += ", recalls {length(metres(placement.recalled.to_second))}"
  link.notes = notes_on(placement)
  link
}

fn notes_on(placement: Placement) -> List<Note> {
  var notes = List<Note>()
  if not is_on_both_arcs(placement) {
    notes.push(Note { kind: :made_do, text: "Found no place on both arcs, and made do" })
  }

  if placement.wished != placement.crossed {
    step = length(placement.crossed.metres_to(placement.wished))
    notes.push(Note { kind: :wish, text: "Wished {step} toward the goal" })
  }

  if placement.is_waved() {
    step = length(placement.wished.metres_to(placement.spot))
    notes.push(Note { kind: :wave, text: "Waved {step} onto the pitch" })
  }

  notes
}

fn bearing(flight: Flight, id: Size, anchor: Anchor, distance: Squared) -> Text {
  tie = if anchor is :player(turn) { "{ties[(id + flight.order[turn]) % ties.size]} " } else { "" }
  "{length(metres(distance))} from {tie}{anchor_name(flight, anchor)}"
}

// This allows for the crossing having been rounded to the centimetre.
fn is_on_both_arcs(placement: Placement) -> Bool {
  (crossed, recalled) = (placement.crossed, placement.recalled)
  crossed.metres_to(placement.first).is_near(metres(recalled.to_first), 0.03)
    and crossed.metres_to(placement.second).is_near(metres(recalled.to_second), 0.03)
}
