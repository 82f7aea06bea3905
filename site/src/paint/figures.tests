import ../memory/recall { Mind }
import ../testing/matches { has_restarted }
import ./surface { Surface }
import ./tracing { Tracing, desk_pen, traced }

with Surface = Tracing()

// The runway's proof counts each figure as a circle, so it's only as true as this is.
test "all through a flight, each figure's drawing fits its circle, and fills a fair part of it" {
  var island = Island(1, each(6, 40), Mind { sharpness: 50, wishing: 50 })
  while not has_restarted(island) {
    for id, figure in island.airfield.figures {
      marks = traced(() => draw_figure(desk_pen, island, id))
      reaches = marks.map(mark => mark.reach_from(figure.at))
      expect reaches.all(reach => reach < figure.kind.radius + 1e-9)
      expect reaches.any(reach => reach > figure.kind.radius * 0.8)
    }

    for _ in 0..37 { island.advance() }
  }
}
