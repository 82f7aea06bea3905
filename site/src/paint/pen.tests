import ./tracing { Tracing, desk_pen }

test "of three labels for one point, the first goes above, the second below and the third nowhere" {
  labels = ["Ana", "Pua", "Timo"].map(text => Label { text, at: vec2(0.0, 0.0), colour: "white" })
  var paper = Tracing()
  with Surface = edit paper { desk_pen.labels(labels) }
  expect paper.marks.map(mark => mark.form) == [:text("Ana"), :text("Pua")]
  expect paper.marks[0].bounds().1.y < -1.0 and paper.marks[1].bounds().0.y > 1.0
}
