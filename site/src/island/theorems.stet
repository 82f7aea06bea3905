// What the island's claims add up to, said of the players' discs.
part of island

// If the sliders say perfect memory and no wishing, each player of the rebuilt match is just where
// the siren stopped them. Island claims that it's the same flight at both of these moments.
pub proof fn everyone_returns_exactly(at_siren: Island, rebuilt: Island, id: Size) {
  require at_siren.phase == :remembering, rebuilt.phase == :admiring, id < at_siren.crowd
  require is_same_flight(at_siren.flight, rebuilt.flight)
  require rebuilt.mind.sharpness == 100, rebuilt.mind.wishing == 0
  claim identical(rebuilt.airfield.figures[id].at, at_siren.airfield.figures[id].at)
}

// Whatever the sliders say, a disc that the siren stopped on the pitch is put back on the pitch.
pub proof fn discs_stay_on_the_pitch(rebuilt: Island, flight: Flight, turn: Size) {
  require rebuilt.phase == :admiring, identical(rebuilt.flight, some(flight)), turn < rebuilt.crowd
  require pitch.has(flight.rebuild.web.stood[turn])

  spec spot = flight.rebuild.returned[turn]
  claim pitch.has(spot) and identical(rebuilt.airfield.figures[flight.order[turn]].at, spot.point())

  nobody_is_carried_off(flight.rebuild, turn)
}
