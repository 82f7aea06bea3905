// Flights just as earlier versions of the page saved them, which browsers may still hold.

// A flight of six, as the page saved it before it kept any memories.
pub fn old_record(number: Int) -> Text {
  `{"number":`
    + "{number}"
    + [
      `,"mind":{"sharpness":40,"wishing":60},"gaps":[`,
      `{"team":"frangipani","player":{"from":{"x":-1030,"y":65},"to":{"x":-1459,"y":-168}},`,
      `"first":{"from":{"x":-600,"y":0},"to":{"x":-600,"y":0}},`,
      `"second":{"from":{"x":-1300,"y":950},"to":{"x":-1300,"y":950}}},`,
      `{"team":"hibiscus","player":{"from":{"x":1252,"y":-499},"to":{"x":1705,"y":-316}},`,
      `"first":{"from":{"x":600,"y":0},"to":{"x":600,"y":0}},`,
      `"second":{"from":{"x":1800,"y":0},"to":{"x":1800,"y":0}}},`,
      `{"team":"hibiscus","player":{"from":{"x":-1759,"y":-80},"to":{"x":-2000,"y":129}},`,
      `"first":{"from":{"x":-1030,"y":65},"to":{"x":-1459,"y":-168}},`,
      `"second":{"from":{"x":-1800,"y":0},"to":{"x":-1800,"y":0}}},`,
      `{"team":"frangipani","player":{"from":{"x":1901,"y":320},"to":{"x":1904,"y":325}},`,
      `"first":{"from":{"x":1800,"y":0},"to":{"x":1800,"y":0}},`,
      `"second":{"from":{"x":3000,"y":0},"to":{"x":3000,"y":0}}},`,
      `{"team":"hibiscus","player":{"from":{"x":-3150,"y":0},"to":{"x":-2939,"y":-117}},`,
      `"first":{"from":{"x":-3000,"y":0},"to":{"x":-3000,"y":0}},`,
      `"second":{"from":{"x":-2500,"y":-950},"to":{"x":-2500,"y":-950}}},`,
      `{"team":"frangipani","player":{"from":{"x":3150,"y":0},"to":{"x":3164,"y":-1}},`,
      `"first":{"from":{"x":3000,"y":0},"to":{"x":3000,"y":0}},`,
      `"second":{"from":{"x":2500,"y":850},"to":{"x":2500,"y":850}}}],`,
      `"average_gap":2.5948225072313265,"strikers_gain":4.518146763183038}`,
    ].join("")
}

// A flight of six, as the page saved it before there were waves. Katepu is 91 cm inside the net.
pub fn record_with_a_stray() -> Text {
  [
    `{"number":1,"mind":{"sharpness":0,"wishing":30},"gaps":[`,
    `{"team":"frangipani","player":{"from":{"x":-293,"y":157},"to":{"x":-724,"y":-198}},`,
    `"first":{"from":{"x":-600,"y":0},"to":{"x":-600,"y":0}},`,
    `"second":{"from":{"x":-1300,"y":950},"to":{"x":-1300,"y":950}}},`,
    `{"team":"hibiscus","player":{"from":{"x":-1884,"y":-35},"to":{"x":-1699,"y":-88}},`,
    `"first":{"from":{"x":-1800,"y":0},"to":{"x":-1800,"y":0}},`,
    `"second":{"from":{"x":-600,"y":-1500},"to":{"x":-600,"y":-1500}}},`,
    `{"team":"hibiscus","player":{"from":{"x":-174,"y":160},"to":{"x":-338,"y":-80}},`,
    `"first":{"from":{"x":-293,"y":157},"to":{"x":-724,"y":-198}},`,
    `"second":{"from":{"x":-600,"y":-1500},"to":{"x":-600,"y":-1500}}},`,
    `{"team":"hibiscus","player":{"from":{"x":-3150,"y":40},"to":{"x":-3491,"y":-245}},`,
    `"first":{"from":{"x":-1884,"y":-35},"to":{"x":-1699,"y":-88}},`,
    `"second":{"from":{"x":-2500,"y":-950},"to":{"x":-2500,"y":-950}}},`,
    `{"team":"frangipani","player":{"from":{"x":1766,"y":391},"to":{"x":1206,"y":-22}},`,
    `"first":{"from":{"x":-174,"y":160},"to":{"x":-338,"y":-80}},`,
    `"second":{"from":{"x":1800,"y":0},"to":{"x":1800,"y":0}}},`,
    `{"team":"frangipani","player":{"from":{"x":3150,"y":40},"to":{"x":3142,"y":44}},`,
    `"first":{"from":{"x":3000,"y":0},"to":{"x":3000,"y":0}},`,
    `"second":{"from":{"x":2500,"y":850},"to":{"x":2500,"y":850}}}],`,
    `"average_gap":3.6511424036000264,"strikers_gain":1.3318634970063439,"memories":[`,
    `{"id":5,"first":{"landmark":"third_stripe"},"second":{"landmark":"puddle"},`,
    `"quirk":{"first_slip":-214,"second_slip":448,"goal":{"x":-3400,"y":0},"eagerness":32}},`,
    `{"id":2,"first":{"landmark":"second_stripe"},"second":{"landmark":"ocean_lamp"},`,
    `"quirk":{"first_slip":251,"second_slip":-177,"goal":{"x":3400,"y":0},"eagerness":2}},`,
    `{"id":4,"first":{"player":0},"second":{"landmark":"ocean_lamp"},`,
    `"quirk":{"first_slip":-66,"second_slip":-28,"goal":{"x":3400,"y":0},"eagerness":32}},`,
    `{"id":0,"first":{"player":1},"second":{"landmark":"crack"},`,
    `"quirk":{"first_slip":419,"second_slip":27,"goal":{"x":3400,"y":0},"eagerness":0}},`,
    `{"id":3,"first":{"player":2},"second":{"landmark":"fifth_stripe"},`,
    `"quirk":{"first_slip":-195,"second_slip":-115,"goal":{"x":-3400,"y":0},"eagerness":2}},`,
    `{"id":1,"first":{"landmark":"sixth_stripe"},"second":{"landmark":"tyre_marks"},`,
    `"quirk":{"first_slip":-38,"second_slip":-8,"goal":{"x":-3400,"y":0},"eagerness":0}}]}`,
  ].join("")
}
