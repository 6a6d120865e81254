// Who looks at the page again, because the owner answered them.
import ./editions { Edition }
import ./guests { Guest, Memory }
import ./replies { Reply }
import ./reviews { Review }
import ./season { weeks_to_play }

pub const saturdays_to_return = 2

// The Saturday on which a review's author looks again, if it's answered on `day`. It's none if they
// won't.
pub fn second_look(review: Review, day: Int, edition: Edition) -> Int? {
  is_in_time = day <= weeks_to_play - saturdays_to_return
  if edition.brings_guests_back() and not review.stay.guest.is_returning() and is_in_time {
    day + saturdays_to_return
  } else {
    none
  }
}

// Whether this is the author of that first review, unchanged but for a true memory of the stay, and
// of a reply to that very review.
pub spec fn is_back_from(guest: Guest, review: Review) -> Bool {
  first = review.stay.guest
  guest.memory is some(memory)
    and first.memory is none
    and guest.id == first.id
    and guest.tribe == first.tribe
    and guest.tastes == first.tastes
    and guest.stumbles_on == first.stumbles_on
    and memory.day == review.stay.day
    and memory.encounters == review.stay.encounters
    and memory.stars == review.stars
    and memory.reply.answer.review == first.id
}

// Whether the reply that the guest remembers is one of these, and was posted two Saturdays before.
pub spec fn was_answered_for(day: Int, guest: Guest, replies: [Reply]) -> Bool {
  guest.memory is some(memory) and replies.has(memory.reply) and memory.reply.day + 2 == day
}

// Everyone who looks again on `day`, in the order of their replies.
pub fn looking_again(
  day: Int,
  replies: [Reply],
  reviews: [Review],
  edition: Edition,
) -> List<Guest> {
  claim every guest in result {
    was_answered_for(day, guest, replies) and any review in reviews { is_back_from(guest, review) }
  }

  claim if replies.all_distinct(reply => reply.answer.review) {
    result.all_distinct(guest => guest.id)
  }

  claim if edition is :first | :second { result.is_empty() }

  // Nobody is forgotten.
  claim every reply in replies {
    every review in reviews {
      if edition is not :first | :second
          and reply.day + 2 == day <= weeks_to_play
          and review.stay.guest.memory is none
          and review.stay.guest.id == reply.answer.review {
        any guest in result { guest.id == review.stay.guest.id }
      }
    }
  }

  replies.filter_map(reply => {
    review = try reviews.first_where(it => it.id() == reply.answer.review)
    if second_look(review, reply.day, edition) == day { remembering(review, reply) } else { none }
  })
}

fn remembering(review: Review, reply: Reply) -> Guest {
  stay = review.stay
  memory = Memory { day: stay.day, encounters: stay.encounters, stars: review.stars, reply }
  Guest { ..stay.guest, memory }
}
