// Who looks at the page again, because the owner answered them.
import ./editions { Edition }
import ./guests { Guest, Memory }
import ./replies { Reply }
import ./reviews { Review }
import ./season { weeks_to_play }

pub const saturdays_to_return = 2

// The Saturday on which a review's author looks again, if it's answered on `day`. It's none if they
// won't.
pub fn second_look(review: Review, day: Int, edition: Edition) -> Int? {
  is_in_time = day <= weeks_to_play - saturdays_to_return
  if edition.brings_guests_back() and not review.stay.guest.is_returning() and is_in_time {
    day + saturdays_to_return
  } else {
    none
  }
}

// Everyone who looks again on `day`, in the order of their replies.
pub fn looking_again(
  day: Int,
  replies: [Reply],
  reviews: [Review],
  edition: Edition,
) -> List<Guest> {
  replies.filter_map(reply => {
    review = try reviews.first_where(it => it.id() == reply.answer.review)
    if second_look(review, reply.day, edition) == day { remembering(review, reply) } else { none }
  })
}

fn remembering(review: Review, reply: Reply) -> Guest {
  stay = review.stay
  memory = Memory { day: stay.day, encounters: stay.encounters, stars: review.stars, reply }
  Guest { ..stay.guest, memory }
}
