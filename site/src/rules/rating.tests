expect average([]) is none
expect average([1]) == 10
expect average([1, 1, 2]) == 13
expect average([1, 2, 2]) == 17
expect as_text(40) == "4.0" and as_text(17) == "1.7"

test "a tie rounds up" {
  expect average([1, 1, 1, 2]) == 13
  expect average([5, 5, 5, 4]) == 48
}

test "an average of 4.35 rounds up, though the nearest float is below it" {
  scores = List<Stars>.filled(13, 4) + List<Stars>.filled(7, 5)
  expect average(scores) == 44
}

test "no other rating is nearer to the exact average" (scores: List<Stars>) {
  tenths = average(scores) else return
  exact = 10 * scores.sum(score => Int(score))
  for other in 10..=50 {
    expect (tenths * scores.size - exact).abs() <= (other * scores.size - exact).abs()
  }
}
