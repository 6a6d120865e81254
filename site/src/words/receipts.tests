import ../rules/quirks { Quirk }
import ../rules/reviews { Review }
import ./allusions { allusions }
import ./sample_stays { every_kind_of_second_stay }

// A returning guest has forgotten what was on show for their first stay, which may have been
// anything. So nothing that's said of the second may take it that they had never been told.
test "no second Verified stay speaks as if its guest had never been told" {
  (quirk, finding) = (each(Quirk.all), each(Finding.all))
  for visit in every_kind_of_second_stay(quirk, finding) {
    accounts = Review(visit).remarks.map(remark => account(remark, visit))
    expect accounts.filter(line => allusions(line).any(it => it is :silence | :news)) == []
  }
}
