// The page plays the same match for the same seed, so a test can run an island of its own beside
// it, to know where things should be.
import test_tabs { BrowserTab, becomes_true, css, open_blank_tab, wait }
import vectors { vec2 }
import ./island/island { Island, Phase }
import ./island/flight { Flight }
import ./memory/rebuild { Rebuild }
import ./memory/web { Web }
import ./memory/recall { Mind, Placement, Quirk }
import ./memory/spot { Point, Spot }
import ./paint/camera { Camera }

pub fn open_match(seed: Int = 7) -> BrowserTab {
  tab = open_blank_tab()
  tab.set_frame_rate(4)
  tab.visit("/?match={seed}")
  tab
}

pub fn twin_at(phase: Phase, seed: Int = 7) -> Island {
  var island = Island(seed, 22, Mind { sharpness: 70, wishing: 30 })
  while island.phase != phase { island.advance() }
  island
}

pub fn first_flight(seed: Int) -> Flight {
  twin_at(:remembering, seed: seed).flight else panic("the siren has gone")
}

// The owner has given the figures for these two. In the second, Malia wishes and then is waved.
pub fn known_flight() -> Flight { first_flight(11) }

pub fn waved_flight() -> Flight { first_flight(15) }

pub const tavita: Size = 2
pub const malia: Size = 10

pub fn has_restarted(island: Island) -> Bool {
  island.phase == :playing and island.flight is not none
}

// Lets the page run as long as its twin has, or up to a frame longer, and has the twin catch up.
pub fn pause_level_with(tab: BrowserTab, edit twin: Island) {
  frames = (twin.clock * 4.0).ceil().to_int_clamped()
  while twin.clock < F64(frames) / 4.0 - 0.001 { twin.advance() }
  wait(250ms * frames)
  tab.click("Pause")
}

pub fn pixel_at(tab: BrowserTab, point: Point) -> Point {
  box = tab.bounding_box(css("#action"))
  Camera.over_island(vec2(box.width, box.height)).pixel_at(point)
}

// The colour of one of the island's canvases at a point of the island, or "clear".
pub fn colour_at(tab: BrowserTab, canvas: Str, point: Point) -> Text {
  colour_of_pixel(tab, canvas, pixel_at(tab, point))
}

pub fn colour_of_pixel(tab: BrowserTab, canvas: Str, pixel: Point) -> Text {
  colour = tab.color_at(css(canvas), pixel.x, pixel.y)
  if colour.a == 0 { "clear" } else { "#{colour.r.hex(2)}{colour.g.hex(2)}{colour.b.hex(2)}" }
}

pub fn text_of(tab: BrowserTab, selector: Str) -> Text { tab.texts(css(selector)).join(" | ") }

pub fn wait_for_headline(tab: BrowserTab, headline: Str) {
  expect becomes_true(90s, () => text_of(tab, ".headline") == headline)
}

pub fn fly(tab: BrowserTab) {
  wait_for_headline(tab, "Where were we?")
  wait_for_headline(tab, "The match is on")
}

// Checks that a disc's path, a tick at a time, is to the crossing, then the wish and then the wave.
pub fn expect_steps_in(path: [Point], placement: Placement) {
  arrivals = [placement.crossed, placement.wished, placement.spot].filter_map(
    spot => path.find_where(at => (at - spot.point()).length() < 0.05)
  )

  expect arrivals.size == 3 and arrivals[0] < arrivals[1]

  // It lasts a quarter of a second, which is long enough to be seen.
  expect arrivals[2] - arrivals[1] >= 15
}

// A plain model of the chain, which follows each memory back by recursion.
pub fn leans_on(flight: Flight, turn: Size, other: Size) -> Bool {
  memory = flight.rebuild.web.memories[turn]
  turn == other
    or [memory.first, memory.second].any(
      it => it is :player(next) and leans_on(flight, next, other)
    )
}

// A flight that's small enough to work out by hand.
// - Alopua, a striker, stood 7.5 m from the third and fourth stripes, and wishes himself 3 m on.
// - Mele stood 10 m from the first and second stripes, and recalls 7.5, which leaves her 3.5 m out.
pub fn small_flight() -> Flight {
  steady = Quirk { first_slip: 0, second_slip: 0, goal: Spot { x: 3000, y: 450 }, eagerness: 0 }
  quirks = [
    Quirk { ..steady, eagerness: 10 },
    Quirk { ..steady, first_slip: -250, second_slip: -250 },
  ]
  web = Web([Spot { x: 0, y: 450 }, Spot { x: -2400, y: 800 }])
  rebuild = Rebuild(web, quirks, Mind { sharpness: 0, wishing: 100 })
  Flight { number: 1, order: [4, 3], rebuild, ball: vec2(0.0, 0.0) }
}

// A flight of six, as the page saved it before it kept any memories.
pub fn old_record(number: Int) -> Text {
  `{"number":`
    + "{number}"
    + [
      `,"mind":{"sharpness":40,"wishing":60},"gaps":[`,
      `{"team":"frangipani","player":{"from":{"x":-1030,"y":65},"to":{"x":-1459,"y":-168}},`,
      `"first":{"from":{"x":-600,"y":0},"to":{"x":-600,"y":0}},`,
      `"second":{"from":{"x":-1300,"y":950},"to":{"x":-1300,"y":950}}},`,
      `{"team":"hibiscus","player":{"from":{"x":1252,"y":-499},"to":{"x":1705,"y":-316}},`,
      `"first":{"from":{"x":600,"y":0},"to":{"x":600,"y":0}},`,
      `"second":{"from":{"x":1800,"y":0},"to":{"x":1800,"y":0}}},`,
      `{"team":"hibiscus","player":{"from":{"x":-1759,"y":-80},"to":{"x":-2000,"y":129}},`,
      `"first":{"from":{"x":-1030,"y":65},"to":{"x":-1459,"y":-168}},`,
      `"second":{"from":{"x":-1800,"y":0},"to":{"x":-1800,"y":0}}},`,
      `{"team":"frangipani","player":{"from":{"x":1901,"y":320},"to":{"x":1904,"y":325}},`,
      `"first":{"from":{"x":1800,"y":0},"to":{"x":1800,"y":0}},`,
      `"second":{"from":{"x":3000,"y":0},"to":{"x":3000,"y":0}}},`,
      `{"team":"hibiscus","player":{"from":{"x":-3150,"y":0},"to":{"x":-2939,"y":-117}},`,
      `"first":{"from":{"x":-3000,"y":0},"to":{"x":-3000,"y":0}},`,
      `"second":{"from":{"x":-2500,"y":-950},"to":{"x":-2500,"y":-950}}},`,
      `{"team":"frangipani","player":{"from":{"x":3150,"y":0},"to":{"x":3164,"y":-1}},`,
      `"first":{"from":{"x":3000,"y":0},"to":{"x":3000,"y":0}},`,
      `"second":{"from":{"x":2500,"y":850},"to":{"x":2500,"y":850}}}],`,
      `"average_gap":2.5948225072313265,"strikers_gain":4.518146763183038}`,
    ].join("")
}

// A flight of six, as the page saved it before there were waves. Katepu is 91 cm inside the net.
pub fn record_with_a_stray() -> Text {
  [
    `{"number":1,"mind":{"sharpness":0,"wishing":30},"gaps":[`,
    `{"team":"frangipani","player":{"from":{"x":-293,"y":157},"to":{"x":-724,"y":-198}},`,
    `"first":{"from":{"x":-600,"y":0},"to":{"x":-600,"y":0}},`,
    `"second":{"from":{"x":-1300,"y":950},"to":{"x":-1300,"y":950}}},`,
    `{"team":"hibiscus","player":{"from":{"x":-1884,"y":-35},"to":{"x":-1699,"y":-88}},`,
    `"first":{"from":{"x":-1800,"y":0},"to":{"x":-1800,"y":0}},`,
    `"second":{"from":{"x":-600,"y":-1500},"to":{"x":-600,"y":-1500}}},`,
    `{"team":"hibiscus","player":{"from":{"x":-174,"y":160},"to":{"x":-338,"y":-80}},`,
    `"first":{"from":{"x":-293,"y":157},"to":{"x":-724,"y":-198}},`,
    `"second":{"from":{"x":-600,"y":-1500},"to":{"x":-600,"y":-1500}}},`,
    `{"team":"hibiscus","player":{"from":{"x":-3150,"y":40},"to":{"x":-3491,"y":-245}},`,
    `"first":{"from":{"x":-1884,"y":-35},"to":{"x":-1699,"y":-88}},`,
    `"second":{"from":{"x":-2500,"y":-950},"to":{"x":-2500,"y":-950}}},`,
    `{"team":"frangipani","player":{"from":{"x":1766,"y":391},"to":{"x":1206,"y":-22}},`,
    `"first":{"from":{"x":-174,"y":160},"to":{"x":-338,"y":-80}},`,
    `"second":{"from":{"x":1800,"y":0},"to":{"x":1800,"y":0}}},`,
    `{"team":"frangipani","player":{"from":{"x":3150,"y":40},"to":{"x":3142,"y":44}},`,
    `"first":{"from":{"x":3000,"y":0},"to":{"x":3000,"y":0}},`,
    `"second":{"from":{"x":2500,"y":850},"to":{"x":2500,"y":850}}}],`,
    `"average_gap":3.6511424036000264,"strikers_gain":1.3318634970063439,"memories":[`,
    `{"id":5,"first":{"landmark":"third_stripe"},"second":{"landmark":"puddle"},`,
    `"quirk":{"first_slip":-214,"second_slip":448,"goal":{"x":-3400,"y":0},"eagerness":32}},`,
    `{"id":2,"first":{"landmark":"second_stripe"},"second":{"landmark":"ocean_lamp"},`,
    `"quirk":{"first_slip":251,"second_slip":-177,"goal":{"x":3400,"y":0},"eagerness":2}},`,
    `{"id":4,"first":{"player":0},"second":{"landmark":"ocean_lamp"},`,
    `"quirk":{"first_slip":-66,"second_slip":-28,"goal":{"x":3400,"y":0},"eagerness":32}},`,
    `{"id":0,"first":{"player":1},"second":{"landmark":"crack"},`,
    `"quirk":{"first_slip":419,"second_slip":27,"goal":{"x":3400,"y":0},"eagerness":0}},`,
    `{"id":3,"first":{"player":2},"second":{"landmark":"fifth_stripe"},`,
    `"quirk":{"first_slip":-195,"second_slip":-115,"goal":{"x":-3400,"y":0},"eagerness":2}},`,
    `{"id":1,"first":{"landmark":"sixth_stripe"},"second":{"landmark":"tyre_marks"},`,
    `"quirk":{"first_slip":-38,"second_slip":-8,"goal":{"x":-3400,"y":0},"eagerness":0}}]}`,
  ].join("")
}
