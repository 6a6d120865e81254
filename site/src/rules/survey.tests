import ./quirks { Quirk }
import ./replies { Stance }
import ./samples { said }

test "no enthusiast books without a reason" {
  for tribe in Tribe.all {
    expect (percent_tempted(tribe, []) == 0) == (tribe.passion is not none)
  }
}

test "a tradition of towels gains early risers most, and loses sunseekers most" {
  moved = shifts([], [said(:tradition, :towels)])
  expect moved.first()?.tribe == :early_risers and moved.last()?.tribe == :sunseekers
}

test "every first reply changes who would book" (stance: Stance, quirk: Quirk) {
  expect not shifts([], [said(stance, quirk)]).is_empty()
}
