import ./tracing { Tracing, desk_pen, traced }

with Surface = Tracing()

test "of three labels for one point, the first goes above, the second below and the third nowhere" {
  labels = ["Ana", "Pua", "Timo"].map(text => Label { text, at: vec2(0.0, 0.0), colour: "white" })
  marks = traced(() => desk_pen.labels(labels))
  expect marks.map(mark => mark.form) == [:text("Ana"), :text("Pua")]
  expect marks[0].bounds().1.y < -1.0 and marks[1].bounds().0.y > 1.0
}
