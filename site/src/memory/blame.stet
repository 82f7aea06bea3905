// Whose mistake it was: how far each player's slips and wishes moved someone else.
import ./chain { chain, nobody_else_matters }
import ./rebuild { Rebuild }
import ./recall { Quirk }

// The same rebuilding, had the player whose turn is `link` made no mistake of their own.
fn had_they_been_true(rebuild: Rebuild, link: Size) -> Rebuild {
  require link < rebuild.size()

  // They recall both distances truly, and don't wish.
  claim result.placement(link).recalled == rebuild.web.memories[link].sighting
  claim result.placement(link).wished == result.placement(link).crossed

  // Everyone else slips and wishes as before, and strays are treated as they were.
  claim result.web == rebuild.web and result.mind == rebuild.mind
  claim result.strays == rebuild.strays
  claim every other in 0..rebuild.size() {
    other == link or result.quirks[other] == rebuild.quirks[other]
  }

  var quirks = rebuild.quirks
  quirks[link] = Quirk { ..quirks[link], first_slip: 0, second_slip: 0, eagerness: 0 }
  Rebuild(rebuild.web, quirks, rebuild.mind, strays: rebuild.strays)
}

// How far `link` moved the player whose turn is `turn`. It's a whole number of square centimetres,
// so a tie is exact.
pub fn squared_move(rebuild: Rebuild, turn: Size, link: Size) -> Int {
  require turn < rebuild.size(), link < rebuild.size()

  spec instead = had_they_been_true(rebuild, link).returned[turn]
  claim result == rebuild.returned[turn].squared_distance(instead) and result >= 0
  claim result == 0 or chain(rebuild.web, turn).has(link)

  otherwise = had_they_been_true(rebuild, link)
  proof if not chain(rebuild.web, turn).has(link) { nobody_else_matters(rebuild, otherwise, turn) }
  rebuild.returned[turn].squared_distance(otherwise.returned[turn])
}

// The turn of whoever moved this player furthest.
pub fn mattered_most(rebuild: Rebuild, turn: Size) -> Size? {
  require turn < rebuild.size()

  // Nobody is marked just when nobody moved them at all.
  claim (result is none)
    == every other in 0..rebuild.size() { squared_move(rebuild, turn, other) == 0 }

  // It's a link of the chain, and no other player, in the chain or out of it, moved them further.
  claim if result is some(most) {
    chain(rebuild.web, turn).has(most) and every other in 0..rebuild.size() {
      squared_move(rebuild, turn, other) <= squared_move(rebuild, turn, most)
    }
  }

  // A tie goes to whoever went back first.
  claim if result is some(most) {
    every other in 0..most {
      squared_move(rebuild, turn, other) < squared_move(rebuild, turn, most)
    }
  }

  links = chain(rebuild.web, turn)
  var most: Size? = none, furthest = 0
  for link in 0..rebuild.size() {
    invariant every other in 0..link { 0 <= squared_move(rebuild, turn, other) <= furthest }
    invariant (most is none) == (furthest == 0) and furthest >= 0
    invariant if most is some(leader) {
      links.has(leader)
        and furthest == squared_move(rebuild, turn, leader)
        and every other in 0..leader { squared_move(rebuild, turn, other) < furthest }
    }

    if not links.has(link) { continue }
    moved = squared_move(rebuild, turn, link)
    if moved > furthest { (most, furthest) = (link, moved) }
  }

  most
}

// Someone who only passed on another's error never gets the blame for it.
pub proof fn the_faultless_are_not_blamed(rebuild: Rebuild, turn: Size, link: Size) {
  require turn < rebuild.size(), link < rebuild.size()

  spec quirk = rebuild.quirks[link]

  require quirk.first_slip == 0, quirk.second_slip == 0, quirk.eagerness == 0

  claim mattered_most(rebuild, turn) != link

  nobody_else_matters(rebuild, had_they_been_true(rebuild, link), turn)
}

// With perfect memory and no wishing, nobody gets the blame at all.
pub proof fn perfect_memory_blames_nobody(rebuild: Rebuild, turn: Size) {
  require turn < rebuild.size(), rebuild.mind.sharpness == 100, rebuild.mind.wishing == 0
  claim mattered_most(rebuild, turn) is none
}
