// Flights that are small enough to work out by hand.
import vectors { vec2 }
import ../island/flight { Flight }
import ../memory/rebuild { Rebuild }
import ../memory/recall { Mind, Quirk }
import ../memory/spot { Spot }
import ../memory/web { Web }

// Someone who never slips or wishes.
pub const steady = Quirk {
  first_slip: 0,
  second_slip: 0,
  goal: Spot { x: 3000, y: 450 },
  eagerness: 0,
}

// The first is 7.5 m from the third and fourth stripes. The second measures from the first, who is
// 6 m away, and from the fourth stripe, which is 4.5 m away.
pub fn two_cousins(first: Quirk, second: Quirk, mind: Mind) -> Rebuild {
  Rebuild(Web([Spot { x: 0, y: 450 }, Spot { x: 600, y: 450 }]), [first, second], mind)
}

// Alopua, a striker, stood 7.5 m from the third and fourth stripes, and wishes himself 3 m on.
// Mele stood 10 m from the first and second stripes, and recalls 7.5, which leaves her 3.5 m out.
pub fn small_flight() -> Flight {
  quirks = [
    Quirk { ..steady, eagerness: 10 },
    Quirk { ..steady, first_slip: -250, second_slip: -250 },
  ]
  web = Web([Spot { x: 0, y: 450 }, Spot { x: -2400, y: 800 }])
  rebuild = Rebuild(web, quirks, Mind { sharpness: 0, wishing: 100 })
  Flight { number: 1, order: [4, 3], rebuild, ball: vec2(0.0, 0.0) }
}
