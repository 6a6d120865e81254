import ./guests { Guest }
import ./samples { guest_who, said }
import ./stays { stay }

fn points_for(stay: Stay) -> Int { Review(stay).remarks.sum(remark => remark.points) }

expect [-9, -8, -7, -4, -3, 0, 1, 4, 5, 30].map(points => Int(stars_for(points)))
  == [1, 1, 2, 2, 3, 3, 4, 4, 5, 5]

// On day 0 only the towels and the pipes are faulty. These guests all mind the pipes a little.
test "the same stay is judged against what the guest was led to expect" {
  guest = guest_who(:dislikes)
  expect points_for(stay(guest, 0, [], [])) == -4 - 2
  expect points_for(stay(guest, 0, [said(:apologize, :towels, day: 0)], [])) == 0 - 2
  expect points_for(stay(guest, 0, [said(:deny, :towels, day: 0)], [])) == -7 - 2
  expect points_for(stay(guest, 0, [said(:promise, :towels, day: 0)], [:towels])) == 6 - 2
}

test "a tradition delights its admirer, unless it has been mended" {
  read = [said(:tradition, :towels, day: 0)]
  expect Review(stay(guest_who(:loves), 0, read, [])).stars == 5
  expect Review(stay(guest_who(:loves), 0, read, [:towels])).stars == 1
}

test "a review has the three strongest remarks, strongest first" {
  review = Review(stay(guest_who(:dislikes), 9, [said(:deny, :lift)], []))
  expect review.remarks.map(remark => (remark.encounter.quirk, remark.points))
    == [(:lift, -5), (:towels, -4), (:pipes, -2)]
  expect review.mentions(:lift) and not review.mentions(:pool)
}

test "a guest says nothing of trouble that they neither met nor read about" {
  lucky = Guest { ..guest_who(:loathes), stumbles_on: [] }
  expect Review(stay(lucky, 9, [], [])).remarks.is_empty()
  review = Review(stay(lucky, 9, [said(:deny, :lift)], []))
  expect review.remarks.map(remark => remark.reaction) == [:reassured]
}

test "an admirer who has read about a thing goes looking for it" {
  admirer = Guest { ..guest_who(:loves), stumbles_on: [] }
  expect not Review(stay(admirer, 1, [], [])).mentions(:towels)
  expect Review(stay(admirer, 1, [said(:tradition, :towels)], [])).stars == 5
}
