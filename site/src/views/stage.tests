import test_tabs { BrowserTab, wait }
import ../island/island { Island }
import ../memory/spot { Point, metres }
import ../paint/colours
import ../paint/pen
import ../paint/tracing { picture }
import ../testing/driving { open_match, pause_level_with, text_of }
import ../testing/matches { twin_at }
import ../testing/pixels { camera_of, colour_at, colour_of_pixel }

with test_tabs

// This looks just above each player's number, and skips anyone who's partly under someone else.
fn shows_players_of(tab: BrowserTab, twin: Island) -> Bool {
  twin.crowd.all_below(id => {
    point = twin.airfield.at(id) + vec2(0.0, -0.65)
    id.any_below(other => (twin.airfield.at(other) - point).length() < 1.3)
      or colour_at(tab, :players, point) == [colours.coral, colours.gold][id % 2]
  })
}

test "the island is stripes of ocean, runway and lagoon, on a phone too" {
  tab = open_match()
  tab.resize(each(1280, 390), 800)
  wait(1s)
  stripes = [-23.9, -5.0, 17.0, 31.5].map(y => colour_at(tab, :backdrop, vec2(0.0, y)))
  expect stripes == [colours.ocean, colours.tarmac, colours.grass, colours.lagoon]
}

test "the players freeze at the siren, and the plane then has the runway to itself" {
  tab = open_match()
  wait(7s)
  expect shows_players_of(tab, twin_at(:remembering))
  wait(16s)
  expect shows_players_of(tab, twin_at(:returning))
  expect colour_at(tab, :players, vec2(25.5, -1.0)) is "#ffffff" | "#e3e1dd"
}

fn is_in_the_open(twin: Island, point: Point) -> Bool {
  twin.airfield.figures.all(it => (it.at - point).length() > it.kind.radius + 0.2)
}

test "at the siren, every player's triangle is filled in" {
  var twin = twin_at(:remembering)
  while twin.seconds < 3.0 { twin.advance() }
  tab = open_match()
  pause_level_with(tab, edit twin)

  web = (twin.flight else panic("the siren has gone")).rebuild.web
  for turn, memory in web.memories {
    anchors = memory.first.among(web.stood).point() + memory.second.among(web.stood).point()
    expect colour_at(tab, :players, (web.stood[turn].point() + anchors) / 3.0) != "clear"
  }

  expect colour_at(tab, :players, vec2(-38.0, -17.0)) == "clear"
}

test "a player's arcs have the recalled radii, around where their anchors now stand" {
  var twin = twin_at(:rebuilding)
  while twin.placed < 12 { twin.advance() }
  tab = open_match()

  // On a sharp screen, the pixel in the middle of an arc isn't blended with its surroundings.
  tab.resize(1280, 800, pixel_ratio: 2.0)
  pause_level_with(tab, edit twin)
  expect text_of(tab, ".detail").starts_with("13 of 22: ")

  placement = (twin.flight else panic("the siren has gone")).rebuild.placement(11)
  for (centre, squared, way, colour) in [
    (placement.first.point(), placement.recalled.to_first, -1.0, colours.sky),
    (placement.second.point(), placement.recalled.to_second, 1.0, colours.lilac),
  ] {
    // This looks some way before the crossing, where nobody is standing on the arc.
    radius = (placement.crossed.point() - centre).normalize_or_zero() * metres(squared)
    points = [1.5, 2.0, 2.5].map(angle => centre + radius.rotate(pen.direction(angle * way)))
    point = points.first_where(it => is_in_the_open(twin, it)) else panic("the arc is hidden")
    expect colour_at(tab, :players, point) == colour
  }
}

test "the rebuilt match is drawn where the memories put it" {
  var twin = twin_at(:admiring)
  tab = open_match()
  pause_level_with(tab, edit twin)
  expect shows_players_of(tab, twin) and not shows_players_of(tab, twin_at(:remembering))
}

test "before anyone is back, a ring marks where each player really stood" {
  var twin = twin_at(:returning)
  while twin.seconds < 1.5 { twin.advance() }
  tab = open_match()
  pause_level_with(tab, edit twin)
  for player in twin_at(:remembering).airfield.figures[..22] {
    rim = [0.75, 0.85].map(radius => player.at + vec2(radius, 0.0))
    expect rim.any(point => colour_at(tab, :players, point) != "clear")
  }
}

// The tests in paint/ go by tracing paper, so this holds the real canvas to that.
test "with the plane in, the canvas has paint just where the tracing has, with a chain or without" {
  set_time_limit(120s)
  var twin = twin_at(:waiting)
  while twin.seconds < 5.2 { twin.advance() }
  tab = open_match()
  chosen: Size? = each(none, some(0))
  tab.resize(if chosen is none { 1280 } else { 390 }, 800, pixel_ratio: 3.0)
  pause_level_with(tab, edit twin)
  if chosen is not none { tab.type("Player", "1 Katepu") }
  wait(500ms)

  camera = camera_of(tab, :players)
  marks = picture(twin, chosen, camera: camera)

  // Text, hairlines and the faintest paint can fall between pixels.
  for mark in marks.filter(it => it.form is not :text(_) and it.opacity > 0.2) {
    point = if mark.form == :filled {
      mark.middle()
    } else {
      mark.points[0].mix(mark.points[1], 0.5)
    }

    if point.x.abs() < 40.0
        and point.y.abs() < 22.0
        and (mark.form == :filled or mark.width > 0.1) {
      expect colour_at(tab, :players, point) != "clear"
    }
  }

  boxes = marks.map(mark => mark.bounds())
  for x in -40..=40 by 2 {
    for y in -21..=21 by 3 {
      point = vec2(F64(x), F64(y))
      if boxes.all(((least, greatest)) => (point.max(least).min(greatest) - point).length() > 0.8) {
        expect colour_of_pixel(tab, :players, camera.pixel_at(point)) == "clear"
      }
    }
  }
}
