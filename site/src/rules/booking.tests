import ./samples { guest_who, said }

test "a tradition draws those who love the thing, and a denial draws those who loathe it" {
  readers = [guest_who(:loves, reluctance: 3, id: 1), guest_who(:loathes, reluctance: 3, id: 2)]
  expect bookings(readers, []).is_empty()
  expect bookings(readers, [said(:tradition, :towels)]).map(guest => guest.id) == [1]
  expect bookings(readers, [said(:deny, :towels)]).map(guest => guest.id) == [2]
}

test "saying a thing twice persuades a more reluctant reader" {
  tastes = guest_who(:loves, reluctance: 12).tastes
  reply = said(:tradition, :towels)
  expect not would_book(tastes, [reply])
  expect would_book(tastes, [reply, reply])
}

test "a denial beside an admission puts off the reader that it would have drawn" {
  tastes = guest_who(:loathes).tastes
  denial = said(:deny, :towels)
  expect pull(denial, tastes, [denial]) == 3
  expect pull(denial, tastes, [said(:promise, :towels), denial]) == -2
}

test "a soft spot for apologies makes one tempting" {
  tastes = Tastes { ..guest_who(:minds).tastes, soft_spot: :apologize }
  apology = said(:apologize, :towels)
  expect pull(apology, tastes, [apology]) == 2
}

test "the first ten willing readers get the rooms" {
  readers = List.filled_by(30, id => guest_who(:minds, reluctance: id % 2, id: id))
  expect bookings(readers, []).map(guest => guest.id) == [0, 2, 4, 6, 8, 10, 12, 14, 16, 18]
}

test "a reader's reasons are the replies that moved them most" {
  tastes = guest_who(:loves).tastes
  visible = [said(:deny, :pipes), said(:tradition, :towels), said(:tradition, :lift)]
  expect best_reason(tastes, visible) == visible[1]
  expect worst_reason(tastes, visible) == visible[2]
  expect worst_reason(tastes, visible[..2]) is none
}

test "each stance moves each feeling by a set amount, and only on its own subject" {
  // The columns are for readers who loathe, dislike, mind, like and love the thing.
  for (stance, amounts) in [
    (Stance.apologize, [-3, -2, 0, 1, 3]),
    (Stance.deny, [3, 2, 1, -1, -3]),
    (Stance.promise, [3, 2, 1, -1, -3]),
    (Stance.tradition, [-3, -2, -1, 2, 6]),
  ] {
    (reply, unrelated) = (said(stance, :towels), said(stance, :lift))
    for column, feeling in Feeling.all {
      tastes = guest_who(feeling).tastes
      expect pull(reply, tastes, [reply]) == amounts[column]
      expect pull(reply, Tastes { ..tastes, soft_spot: stance }, [reply]) == amounts[column] + 2
      expect pull(unrelated, tastes, [unrelated]) == amounts[Int(Feeling.minds)]
    }
  }
}
