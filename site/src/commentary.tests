import ./helpers { small_flight }

test "the verdict averages the gaps over everyone, and the gain over the strikers alone" {
  expect small_flight().average_gap() == 3.25
  expect verdict(small_flight())
    == "On average, players are 3.3 m out, and strikers 3.0 m nearer the goal."
}
