// The facts that the prover needs for the claims in season.stet. Nothing here runs.
part of season

// For `as_last_read`. A reply that's off show was on show in the week of its own day, so that week
// has a copy of it. No review has two replies, so the copy can be found by its review.
proof fn was_read_on_its_day(season: Season, reply: Reply) {
  require season.replies.has(reply)
  claim season.visible().has(reply) or reply.day < season.weeks.size
  claim season.visible().has(reply)
    or any it in season.weeks[reply.day].visible { it.unnamed() == reply.unnamed() }
  claim season.visible().has(reply) or every it in season.weeks[reply.day].visible {
    it.answer.review != reply.answer.review or it.unnamed() == reply.unnamed()
  }

  // Every reply is on show on its own day.
  at = season.replies.find(reply) else 0
  on_show_when_posted(reply.day, at, season.replies, season.edition)
  if season.visible().has(reply) { return }

  // So one that isn't on show today is from a week that has gone by.
  prove reply.day < season.weeks.size

  // That week's copies are the replies that were on show then, apart from their names.
  shown = visible_on(reply.day, season.replies, season.edition)
  prove every place, it in season.weeks[reply.day].visible {
    it.unnamed() == shown[place].unnamed()
  }

  // No other reply answers that review.
  prove every it in season.replies { it.answer.review != reply.answer.review or it == reply }
}

// For `rename`. New names change no day's replies on show, so each past week still has the right
// ones.
proof fn alike_on_every_day(these: [Reply], those: [Reply], edition: Edition) {
  require are_alike(these, those)
  claim every day: Size {
    are_alike(visible_on(day, these, edition), visible_on(day, those, edition))
  } by {
    alike_on_show(day, these, those, edition)
  }
}

// For `run_week`. `looking_again` says that each guest is back from one of the season's reviews,
// and `Season` claims that it's in the week that they remember.
proof fn memories_are_of_past_weeks(season: Season, returning: [Guest]) {
  require every guest in returning {
    any review in season.reviews() { is_back_from(guest, review) }
  }

  claim every guest in returning {
    guest.memory is some(memory)
      and 0 <= memory.day < season.weeks.size
      and any review in season.weeks[memory.day].reviews { is_back_from(guest, review) }
  }

  // Every review is kept in the week of its own stay.
  prove every review in season.reviews() {
    0 <= review.stay.day < season.weeks.size and season.weeks[review.stay.day].reviews.has(review)
  }
}
