// Proves, from the claims on `Season`, that each guest has their own id, and who can stay twice.
import ./readers { ids_a_week }
import ./season { Season }

// Replies and the register find a guest by id, so no two of a season's first stays can share one,
// and nor can two second stays. So nobody stays three times.
pub proof fn guests_have_their_own_ids(season: Season) {
  claim every day, week in season.weeks {
    every other_day, other_week in season.weeks {
      every room, stay in week.stays {
        every other_room, other in other_week.stays {
          (stay.guest.id == other.guest.id
              and stay.guest.is_returning() == other.guest.is_returning())
            == (day == other_day and room == other_room)
        }
      }
    }
  }

  memories_are_of_replies(season)
  ids_date_from_first_stays(season)
}

// Nobody stays twice unless their review was answered two Saturdays before.
pub proof fn second_stays_follow_replies(season: Season) {
  claim every day, week in season.weeks {
    every earlier_week in season.weeks[..day] {
      every stay in week.stays {
        every earlier in earlier_week.stays {
          stay.guest.id != earlier.guest.id or any reply in season.replies {
            reply.answer.review == stay.guest.id and reply.day + 2 == day
          }
        }
      }
    }
  }

  memories_are_of_replies(season)
  ids_date_from_first_stays(season)
}

// Both of those proofs rest on the two lemmas below.

// A guest's id is from the block of the week in which they first stayed.
pub proof fn ids_date_from_first_stays(season: Season) {
  claim every day, week in season.weeks {
    every stay in week.stays {
      first_day = stay.guest.memory?.day else day
      0 <= first_day <= day
        and 0 <= stay.guest.id - Int(season.seed) % 10_000 - first_day * ids_a_week < ids_a_week
    }
  }

  claim every week in season.weeks {
    every stay in week.stays {
      not stay.guest.is_returning() or week.returning.has(stay.guest)
    }
  }

  prove every day, week in season.weeks {
    every stay in week.stays {
      stay.guest.is_returning()
        or 0 <= stay.guest.id - Int(season.seed) % 10_000 - day * ids_a_week < ids_a_week
    }
  }
}

// Whatever name a guest remembers, the rest of the reply is one of the season's.
proof fn memories_are_of_replies(season: Season) {
  claim every day, week in season.weeks {
    every guest in week.returning {
      any reply in season.replies { reply.answer.review == guest.id and reply.day + 2 == day }
    }
  }

  prove every week in season.weeks {
    every shown in week.visible {
      any reply in season.replies {
        reply.answer.review == shown.answer.review and reply.day == shown.day
      }
    }
  }
}
