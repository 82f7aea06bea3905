// Waves in some known matches. A length may be 5 cm out, since places are in whole centimetres and
// that rounding is passed down a chain.
import ../memory/blame { mattered_most, squared_move }
import ../memory/recall { Placement, perfect }
import ../memory/spot { metres }
import ../testing/matches { first_flight, known_flight, waved_flight }
import ./cast { name_of }

fn is_about(length: F64, given: F64) -> Bool { length.is_near(given, 0.05) }

fn Flight.turn_of(self, name: Str) -> Size {
  @order.find_where(id => name_of(id) == name) else panic("they played")
}

fn Flight.steps(self, name: Str) -> Placement { @rebuild.placement(@turn_of(name)) }

fn Flight.wish(self, name: Str) -> F64 { @steps(name).crossed.metres_to(@steps(name).wished) }

fn Flight.wave(self, name: Str) -> F64 { @steps(name).wished.metres_to(@steps(name).spot) }

fn Flight.gap(self, name: Str) -> F64 { @rebuild.gap(@turn_of(name)) }

fn Flight.moved(self, name: Str, link: Str) -> F64 {
  metres(squared_move(@rebuild, @turn_of(name), @turn_of(link)))
}

fn Flight.marked(self, name: Str) -> Text? {
  name_of(@order[try mattered_most(@rebuild, @turn_of(name))])
}

fn Flight.waved(self) -> List<Text> {
  @order.map(id => name_of(id)).filter(name => @steps(name).is_waved())
}

fn Flight.without_waves(self) -> Flight {
  Flight { ..self, rebuild: Rebuild(@rebuild.web, @rebuild.quirks, @rebuild.mind, strays: :left) }
}

test "in match 49, the keeper is waved onto the goal line, and nobody else moves" {
  flight = first_flight(49)
  expect flight.waved() == ["Losa"] and flight.steps("Losa").spot.x == 3400
  expect is_about(flight.wave("Losa"), 1.24) and is_about(flight.gap("Losa"), 2.74)
  expect flight.marked("Losa") == "Okilani" and is_about(flight.moved("Losa", "Okilani"), 3.21)

  before = flight.without_waves()
  expect is_about(before.gap("Losa"), 3.9)
  for turn, spot in flight.rebuild.returned {
    expect turn == flight.turn_of("Losa") or spot == before.rebuild.returned[turn]
  }
}

test "in match 15, Malia wishes and then is waved, and the moves go by where she ends" {
  flight = waved_flight()
  expect flight.waved() == ["Malia"] and flight.steps("Malia").spot.y == 1400
  expect is_about(flight.wish("Malia"), 2.72) and is_about(flight.wave("Malia"), 1.29)
  expect is_about(flight.gap("Malia"), 2.29) and flight.marked("Malia") == "Malia"
  expect is_about(flight.moved("Malia", "Malia"), 1.76)
  expect is_about(flight.moved("Malia", "Lupe"), 0.36)
}

test "those who rely on Malia measure from where she was waved to" {
  flight = waved_flight()
  expect is_about(flight.gap("Alopua"), 1.45) and is_about(flight.gap("Losa"), 0.92)
  expect flight.marked("Losa") == "Malia" and is_about(flight.moved("Losa", "Malia"), 1.39)
  expect flight.without_waves().marked("Losa") == "Lupe"
}

test "someone whose wish brings them back on isn't waved" {
  var flight = waved_flight()
  flight.rethink(Mind { sharpness: 90, wishing: 30 })
  expect is_about(flight.steps("Malia").crossed.point().y, 14.82) and flight.waved() == []
  expect is_about(flight.wish("Malia"), 2.57) and is_about(flight.gap("Malia"), 2.48)
  flight.rethink(Mind { sharpness: 70, wishing: 30 })
  expect flight == waved_flight()
}

test "someone who makes do at the ground's edge is waved from there" {
  var flight = waved_flight()
  flight.rethink(Mind { sharpness: 0, wishing: 0 })
  expect flight.wave("Malia") == 5.5 and is_about(flight.wave("Kelese"), 3.04)
  expect is_about(flight.average_gap(), 5.05)
}

test "in match 11, waving changes no place and no move" {
  (now, before) = (known_flight().rebuild, known_flight().without_waves().rebuild)
  for turn in 0..22 {
    expect now.placement(turn) == before.placement(turn)
    for link in 0..=turn {
      expect squared_move(now, turn, link) == squared_move(before, turn, link)
    }
  }
}

test "in match 78 the siren stops Moana over a line, and a perfect memory puts her back there" {
  var flight = first_flight(78)
  flight.rethink(perfect)
  expect flight.steps("Moana").spot.y == 1473 and flight.average_gap() == 0.0
}
