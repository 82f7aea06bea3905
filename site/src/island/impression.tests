import ../testing/matches { known_flight }
import ../testing/old_records { old_record, record_with_a_stray }
import ../words/testimony
import ./cast { Crowd }
import ./island { Island }

test "a flight that's saved and read back is the same flight" (seed: u8, crowd: Crowd, mind: Mind) {
  var island = Island(seed, crowd, mind)
  island.sound_siren()
  flight = island.flight else panic("the siren has gone")
  saved = json.decode<Impression>(json.encode(Impression(flight)))
  expect saved == Impression(flight)
  expect saved.flight().map(it => Flight { ..it, ball: flight.ball }) == flight
}

test "a flight from before memories were kept has its ink and figures, and no more" {
  saved = json.decode<Impression>(old_record(1))
  expect saved.gaps.size == 6 and saved.average_gap.is_near(2.59, 0.01)
  expect saved.flight() is none
}

test "a flight from before there were waves opens with its stray, and the chain that it had" {
  flight = json.decode<Impression>(record_with_a_stray()).flight() else panic("it has memories")
  expect flight.rebuild.returned[3] == Spot { x: -3491, y: -245 }

  // Without Tavita's mistake Katepu would be deeper in the net, and isn't waved from there either.
  expect testimony.links(flight, 6, 0).map(link => (link.outcome, link.moved else ""))
    == [("4.4 m out", "Moved Katepu 6.7 m"), ("1.9 m out", "Moved Katepu 2.8 m")]
}

type Damage = one_missing | stranger | later_anchor | same_anchor | other_slip

test "memories that are damaged, or don't lead to the ink, count as not kept" {
  impression = Impression(known_flight())
  var memories = impression.memories else panic("they're kept")
  match each(Damage.all) {
    :one_missing => memories.truncate(21)
    :stranger => memories[3].id = 40
    :later_anchor => memories[3].first = :player(99)
    :same_anchor => memories[3].first = memories[3].second
    :other_slip => memories[3].quirk.first_slip = 500
  }

  expect Impression { ..impression, memories }.flight() is none
}
