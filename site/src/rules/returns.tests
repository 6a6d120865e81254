import ./booking { would_book }
import ./players { Step, play_always, play_steps }
import ./replies { Stance }
import ./season { Season }

// This follows each reply to its guest, by the README's rules, and shares no code with
// `looking_again`.
fn expect_returns_to_follow_replies(season: Season) {
  first_reviews = season.reviews().filter(review => review.stay.guest.memory is none)
  for day, week in season.weeks {
    var expected = List<Guest>()
    for reply in season.replies.filter(reply => reply.day + 2 == day) {
      for review in first_reviews.filter(review => review.stay.guest.id == reply.answer.review) {
        (stay, stars) = (review.stay, review.stars)
        memory = Memory { day: stay.day, encounters: stay.encounters, stars, reply }
        expected.push(Guest { ..stay.guest, memory })
      }
    }

    expect week.returning == expected and season.due_on(day) == expected
    back = expected.filter(guest => would_book(guest.tastes, week.visible))
    authors = week.reviews.map(review => review.stay.guest)
    expect authors[..back.size] == back and authors[back.size..].all(it => it.memory is none)
    expect authors.size - back.size == min(4, week.stays.size - back.size)
  }

  ids = season.weeks.flat_map(week => week.stays.map(stay => stay.guest.id))
  expect ids.all(id => ids.count(other => other == id) <= 2)
  expect Set.of(season.reviews().map(review => review.id())).size == season.reviews().size
}

test "however it's played, just those who were answered look again" (seed: u32, steps: List<Step>) {
  expect_returns_to_follow_replies(play_steps(seed, steps))
}

test "an owner who answers everyone has guests back, and none a third time" {
  season = play_always(1959, each(Stance.all))
  expect_returns_to_follow_replies(season)
  expect season.reviews().any(review => review.stay.guest.is_returning())
}

test "nobody looks again in an older summer" {
  season = play_always(1959, each(Stance.all), edition: each(Edition.first, Edition.second))
  expect season.weeks.all(week => week.returning.is_empty() and week.refunds() == 0)
}

test "nobody looks again for a reply in the last two weeks" {
  review = Season(1959).reviews()[0]
  expect [1, 10, 11, 12].map(day => second_look(review, day, :third))
    == [some(3), some(12), none, none]
}
