// What Verified stay says of each remark.
import ../rules/replies { Expectation, expectation }
import ../rules/reviews { Remark }
import ../rules/stays { Finding, Stay }

pub fn account(remark: Remark, stay: Stay) -> Text {
  quirk = remark.encounter.quirk
  told = briefing(expectation(quirk, stay.day, stay.read), stay.guest.is_returning())
  feeling = stay.guest.tastes.about(quirk)
  "{told}, and {outcome(remark.encounter.finding)}. This guest {feeling.name} that sort of thing."
}

// A returning guest may have read about it for their first stay, though they don't go by that.
table briefing(expected: Expectation, is_returning: Bool) -> Str {
  :unwarned   | false => "was told nothing"
  :unwarned   | true  => "read nothing about it for this stay"
  :warned     | _     => "was warned"
  :denied     | _     => "was told that all was well"
  :promised   | _     => "was promised a fix"
  :overdue    | _     => "read an old promise"
  :celebrated | _     => "expected a tradition"
}

table outcome(finding: Finding) -> Str {
  :found  => "ran into the trouble"
  :spared => "happened to miss the trouble"
  :mended => "found it mended"
}
