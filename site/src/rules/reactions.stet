// How a guest takes what they find, given what they were led to expect.
import ./guests { Feeling }
import ./replies { Expectation }
import ./stays { Finding }

// A reaction is worth `base` points, and `weight` more for each degree of the guest's feeling.
pub table Reaction | base: Int | weight: Int {
  appalled         | 0         | -2
  forewarned       | 2         | -1
  lied_to          | -3        | -2
  patient          | 1         | -1
  strung_along     | -2        | -2
  unamused         | 0         | -1
  charmed          | 1         | 1
  protective       | 0         | 1
  fulfilled        | 2         | 2
  pleased          | 0         | 1
  relieved         | 0         | 1
  reassured        | 1         | 1
  impressed        | 4         | 1
  cheated          | -2        | -2
}

// Whether the guest ran into the fault, and liked it.
pub fn Reaction.is_enjoyment(self) -> Bool { self is :charmed | :protective | :fulfilled }

// This is none where the guest would have nothing to say.
pub table reaction(finding: Finding, expected: Expectation, is_fond: Bool) -> Reaction? {
  :found  | :unwarned              | false => :appalled
  :found  | :warned                | false => :forewarned
  :found  | :denied                | false => :lied_to
  :found  | :promised              | false => :patient
  :found  | :overdue               | false => :strung_along
  :found  | :celebrated            | false => :unamused
  :found  | :unwarned              | true  => :charmed
  :found  | :celebrated            | true  => :fulfilled
  :found  | _                      | true  => :protective
  _       | :celebrated or :warned | true  => :cheated
  _       | _                      | true  => none
  :spared | :unwarned              | false => none
  :mended | :unwarned              | false => :pleased
  _       | :denied                | false => :reassured
  :mended | :promised or :overdue  | false => :impressed
  _       | _                      | false => :relieved
}

pub fn points(finding: Finding, expected: Expectation, feeling: Feeling) -> Int {
  felt = reaction(finding, expected, feeling.is_fond) else return 0
  felt.base + felt.weight * feeling.strength
}

// However the tables are tuned, these have to stay true.
pub proof fn guests_are_fair(feeling: Feeling, other: Expectation) {
  // For a guest who minds the thing and finds it, an apology is best, and a denial is worst.
  claim feeling.is_fond or points(:found, :warned, feeling) >= points(:found, other, feeling)
  claim feeling.is_fond or points(:found, :denied, feeling) <= points(:found, other, feeling)

  // A promise that's kept beats a repair that wasn't promised, and one that's broken costs points.
  claim feeling.is_fond or points(:mended, :promised, feeling) > points(:mended, :unwarned, feeling)
  claim feeling.is_fond or points(:found, :overdue, feeling) < points(:found, :unwarned, feeling)

  // A guest who is fond of the thing is happiest with a tradition, and sorry if it's been mended.
  claim not feeling.is_fond
    or points(:found, :celebrated, feeling) >= points(:found, other, feeling)
  claim not feeling.is_fond or points(:mended, :celebrated, feeling) < 0
}
