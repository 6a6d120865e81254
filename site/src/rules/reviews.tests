import ./guests { Feeling, Guest }
import ./replies { Stance }
import ./samples { answered, guest_who, said }
import ./stays { stay }

fn points_for(stay: Stay) -> Int { Review(stay).remarks.sum(remark => remark.points) }

expect [-9, -8, -7, -4, -3, 0, 1, 4, 5, 30].map(points => Int(stars_for(points)))
  == [1, 1, 2, 2, 3, 3, 4, 4, 5, 5]

// On day 0 only the towels and the pipes are faulty. These guests all mind the pipes a little.
test "the same stay is judged against what the guest was led to expect" {
  guest = guest_who(:dislikes)
  expect points_for(stay(guest, 0, [], [])) == -4 - 2
  expect points_for(stay(guest, 0, [said(:apologize, :towels, day: 0)], [])) == 0 - 2
  expect points_for(stay(guest, 0, [said(:deny, :towels, day: 0)], [])) == -7 - 2
  expect points_for(stay(guest, 0, [said(:promise, :towels, day: 0)], [:towels])) == 6 - 2
}

test "a tradition delights its admirer, unless it has been mended" {
  read = [said(:tradition, :towels, day: 0)]
  expect Review(stay(guest_who(:loves), 0, read, [])).stars == 5
  expect Review(stay(guest_who(:loves), 0, read, [:towels])).stars == 1
}

test "a review has the three strongest remarks, strongest first" {
  review = Review(stay(guest_who(:dislikes), 9, [said(:deny, :lift)], []))
  expect review.remarks.map(remark => (remark.encounter.quirk, remark.points))
    == [(:lift, -5), (:towels, -4), (:pipes, -2)]
  expect review.mentions(:lift) and not review.mentions(:pool)
}

test "a guest says nothing of trouble that they neither met nor read about" {
  lucky = Guest { ..guest_who(:loathes), stumbles_on: [] }
  expect Review(stay(lucky, 9, [], [])).remarks.is_empty()
  review = Review(stay(lucky, 9, [said(:deny, :lift)], []))
  expect review.remarks.map(remark => remark.reaction) == [:reassured]
}

test "an admirer who has read about a thing goes looking for it" {
  admirer = Guest { ..guest_who(:loves), stumbles_on: [] }
  expect not Review(stay(admirer, 1, [], [])).mentions(:towels)
  expect Review(stay(admirer, 1, [said(:tradition, :towels)], [])).stars == 5
}

fn reactions_to(visit: Stay) -> List<Reaction> { Review(visit).remarks.map(it => it.reaction) }

test "a returning guest goes looking for what they were answered about, and for nothing else" {
  lucky = answered(Guest { ..guest_who(:minds), stumbles_on: [] }, said(:deny, :towels))
  expect reactions_to(stay(lucky, 3, [said(:deny, :pipes)], [])) == [:lied_to, :reassured]
  expect reactions_to(stay(lucky, 3, [], [:towels])) == [:reassured]
}

test "a returning guest remembers their reply, but a newer one on its subject wins" {
  promise = said(:promise, :towels)
  guest = answered(guest_who(:loathes), promise)
  expect stay(guest, 3, [], []).read == [promise]
    and stay(guest, 3, [promise], []).read == [promise]
  expect reactions_to(stay(guest, 3, [], []))[0] == :strung_along
  expect reactions_to(stay(guest, 3, [said(:apologize, :towels, day: 2)], []))[0] == :forewarned

  // Promising again doesn't make them forget the first promise.
  expect reactions_to(stay(guest, 3, [said(:promise, :towels, day: 3)], []))[0] == :strung_along
}

test "what a returning guest was answered about comes first, however little they felt about it" {
  guest = answered(guest_who(:loathes), said(:apologize, :lift))
  expect Review(stay(guest, 9, [], [])).remarks.map(it => (it.encounter.quirk, it.points))
    == [(:lift, 1), (:towels, -6), (:pipes, -2)]
}

test "a refund takes a denial or an old promise, about a fault that's still there and unwelcome" {
  (stance, feeling, is_mended) = (each(Stance.all), each(Feeling.all), each(false, true))
  mended: List<Quirk> = if is_mended { [:towels] } else { [] }
  (reply, guest) = (said(stance, :towels), guest_who(feeling))
  expect stay(answered(guest, reply), 3, [], mended).is_refunded()
    == (stance is :deny | :promise and not feeling.is_fond and not is_mended)

  // A first stay isn't refunded, and nor is a lie about something else.
  expect not stay(guest, 3, [reply], mended).is_refunded()
  expect not stay(answered(guest, said(:apologize, :pipes)), 3, [reply], mended).is_refunded()
}

test "a refund goes by the newest reply on the subject, and a new promise is let off" {
  for (first, newer, is_refunded) in [
    (Stance.deny, Stance.apologize, false),
    (Stance.apologize, Stance.deny, true),
    (Stance.deny, Stance.promise, false),
    (Stance.promise, Stance.promise, true),
  ] {
    guest = answered(guest_who(:minds), said(first, :towels))
    expect stay(guest, 3, [said(newer, :towels, day: 3)], []).is_refunded() == is_refunded
  }
}
