// The things that a player can remember a place by.
import json { Json }
import ./spot { Across, Along, Spot }

// Whatever stays put while the plane lands. The goals aren't here, since they're carried off.
pub table Landmark | label: Str          | x: Along | y: Across {
  first_stripe     | "the first stripe"  | -3000    | 0
  second_stripe    | "the second stripe" | -1800    | 0
  third_stripe     | "the third stripe"  | -600     | 0
  fourth_stripe    | "the fourth stripe" | 600      | 0
  fifth_stripe     | "the fifth stripe"  | 1800     | 0
  sixth_stripe     | "the sixth stripe"  | 3000     | 0
  puddle           | "the puddle"        | -1300    | 950
  crack            | "the crack"         | -2500    | -950
  tar_patch        | "the tar patch"     | 1200     | -950
  tyre_marks       | "the tyre marks"    | 2500     | 850
  ocean_lamp       | "the ocean lamp"    | -600     | -1500
  lagoon_lamp      | "the lagoon lamp"   | 600      | 1500
}

pub Landmark is Json

pub fn Landmark.spot(self) -> Spot { Spot { x: @x, y: @y } }

// Here a player is known by their turn, which is their place in the order of going back.
pub type Anchor = landmark(Landmark) | player(turn: Size)
pub Anchor is Json

// Whether this is in place by the time that `turn` comes.
pub fn Anchor.is_before(self, turn: Int) -> Bool {
  match self {
    :landmark(_) => true
    :player(other) => other < turn
  }
}

// Where this is when the players stand on `spots`.
pub fn Anchor.among(self, spots: [Spot]) -> Spot {
  match self {
    :landmark(landmark) => landmark.spot()
    :player(turn) => spots[turn]
  }
}
