// The date of each Saturday.

// Day 1 is Saturday 3 July, so the season ends on 25 September. Its last replies wear out a week
// after that.
pub fn date(day: Int) -> Text {
  var of_month = 26 + 7 * day
  for (month, length) in [("June", 30), ("July", 31), ("August", 31), ("September", 30)] {
    if of_month <= length { return "{of_month} {month}" }
    of_month -= length
  }

  "{of_month} October"
}

pub fn short_date(day: Int) -> Text {
  long = date(day)
  (of_month, month) = long.cut(' ')
  "{of_month} {(month else "").first_bytes(3)}"
}
