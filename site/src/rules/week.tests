import ./samples { answered, guest_who, said }

test "ten of twelve willing readers stay, and four of those review" {
  readers =
    List.filled_by(15, id => guest_who(if id < 3 { :minds } else { :loves }, reluctance: 1, id: id))
  week = Week(1, [said(:tradition, :towels)], [], readers)
  expect (week.unwilling().size, week.stays.size, week.turned_away()) == (3, 10, 2)
  expect week.reviews.map(review => review.id()) == [3, 4, 5, 6]
  expect (week.takings(), week.profit()) == (1000, 300)
}

test "an empty hotel gets no reviews, and still has its costs" {
  week = Week(1, [], [], [guest_who(:minds, reluctance: 5)])
  expect week.reviews.is_empty() and week.profit() == -700
}

test "those who look again are first in the queue, and review on top of the usual four" {
  denial = said(:deny, :towels)
  returning = [(20, 0), (21, 9), (22, 0)].map(
    ((id, reluctance)) => answered(guest_who(:minds, reluctance: reluctance, id: id), denial)
  )
  week =
    Week(3, [denial], [], List.filled_by(9, id => guest_who(:minds, id: id)), returning: returning)
  expect week.stays.map(stay => stay.guest.id) == [20, 22, 0, 1, 2, 3, 4, 5, 6, 7]
  expect week.reviews.map(review => review.stay.guest.id) == [20, 22, 0, 1, 2, 3]
  expect (week.unwilling(), week.turned_away()) == ([returning[1]], 1)
  expect (week.takings(), week.refunds(), week.profit()) == (1000, 200, 100)
}

test "a reply that's only remembered doesn't tempt anyone to book" {
  denial = said(:deny, :towels)
  guest = answered(guest_who(:loathes, reluctance: 1), denial)
  expect Week(3, [denial], [], [], returning: [guest]).stays.size == 1
  expect Week(3, [], [], [], returning: [guest]).stays.is_empty()
}
