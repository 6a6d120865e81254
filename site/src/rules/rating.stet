// The hotel's rating. It's worked out in whole numbers, so no float can round it the wrong way.

pub type Stars = Int where 1 <= it <= 5

// A rating in tenths of a star, so 37 is shown as 3.7.
pub type Tenths = Int where 10 <= it <= 50

// Whether `tenths` is within half a tenth of the exact average. A tie goes to the higher rating.
pub spec fn is_rounded_average(tenths: Int, scores: [Stars]) -> Bool {
  (2 * tenths - 1) * scores.size <= 20 * scores.sum() < (2 * tenths + 1) * scores.size
}

pub fn average(scores: [Stars]) -> Tenths? {
  claim (result is none) == scores.is_empty()
  claim if result is some(tenths) { is_rounded_average(tenths, scores) }

  if scores.is_empty() { return none }
  var total = 0
  for score in scores { total += score }

  (20 * total + scores.size) / (2 * scores.size)
}

pub fn as_text(tenths: Tenths) -> Text {
  claim result.size == 3 and result[1] == '.'
  claim result[0].is_digit() and result[2].is_digit()
  claim 10 * (Int(result[0]) - 48) + (Int(result[2]) - 48) == tenths

  "{tenths / 10}.{tenths % 10}"
}
