// How the page writes money and points, with a true minus sign.

pub fn pounds(amount: Int) -> Text {
  sign = if amount < 0 { "−" } else { "" }
  "{sign}£{amount.abs().with_commas()}"
}

pub fn signed(number: Int) -> Text {
  if number < 0 { "−{-number}" } else if number > 0 { "+{number}" } else { "0" }
}
