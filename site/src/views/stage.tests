import test_tabs { BrowserTab, wait }
import ../helpers { colour_at, open_match, twin_at }
import ../island/island { Island }
import ../paint/colours

with test_tabs

// This looks just above each player's number, and skips anyone who's partly under someone else.
fn shows_players_of(tab: BrowserTab, twin: Island) -> Bool {
  twin.crowd.all_below(id => {
    point = twin.airfield.at(id) + vec2(0.0, -0.65)
    id.any_below(other => (twin.airfield.at(other) - point).length() < 1.3)
      or colour_at(tab, "#action", point) == [colours.coral, colours.gold][id % 2]
  })
}

test "the island is stripes of ocean, runway and lagoon, on a phone too" {
  tab = open_match()
  tab.resize(each(1280, 390), 800)
  wait(1s)
  stripes = [-23.9, -5.0, 17.0, 31.5].map(y => colour_at(tab, "#backdrop", vec2(0.0, y)))
  expect stripes == [colours.ocean, colours.tarmac, colours.grass, colours.lagoon]
}

test "the players freeze at the siren, and the plane then has the runway to itself" {
  tab = open_match()
  wait(7s)
  expect shows_players_of(tab, twin_at(:remembering))
  wait(16s)
  expect shows_players_of(tab, twin_at(:returning))
  expect colour_at(tab, "#action", vec2(25.5, -1.0)) is "#ffffff" | "#e3e1dd"
}
