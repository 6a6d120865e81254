import ./samples { guest_who, said }

test "ten of twelve willing readers stay, and four of those review" {
  readers =
    List.filled_by(15, id => guest_who(if id < 3 { :minds } else { :loves }, reluctance: 1, id: id))
  week = Week(1, [said(:tradition, :towels)], [], readers)
  expect (week.unwilling().size, week.stays.size, week.turned_away()) == (3, 10, 2)
  expect week.reviews.map(review => review.id()) == [3, 4, 5, 6]
  expect (week.takings(), week.profit()) == (1000, 300)
}

test "an empty hotel gets no reviews, and still has its costs" {
  week = Week(1, [], [], [guest_who(:minds, reluctance: 5)])
  expect week.reviews.is_empty() and week.profit() == -700
}
