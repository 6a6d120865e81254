// What Verified stay says of each remark.
import ../rules/replies { Expectation, expectation }
import ../rules/reviews { Remark }
import ../rules/stays { Finding, Stay }

pub fn account(remark: Remark, stay: Stay) -> Text {
  quirk = remark.encounter.quirk
  told = briefing(expectation(quirk, stay.day, stay.read))
  feeling = stay.guest.tastes.about(quirk)
  "{told}, and {outcome(remark.encounter.finding)}. This guest {feeling.name} that sort of thing."
}

table briefing(expected: Expectation) -> Str {
  :unwarned   => "was told nothing"
  :warned     => "was warned"
  :denied     => "was told that all was well"
  :promised   => "was promised a fix"
  :overdue    => "read an old promise"
  :celebrated => "expected a tradition"
}

table outcome(finding: Finding) -> Str {
  :found  => "ran into the trouble"
  :spared => "happened to miss the trouble"
  :mended => "found it mended"
}
