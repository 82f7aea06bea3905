test "each id in the cast is a figure of the right kind" {
  kinds = figures(22, 0.0).map(figure => figure.kind)
  expect kinds.size == 49 and kinds[cast.ball] == :ball
  expect Team.all.all(team => kinds[team.goal] == :goal)
  expect cast.dogs.all(id => kinds[id] == :dog) and cast.bicycles.all(id => kinds[id] == :bicycle)
}
