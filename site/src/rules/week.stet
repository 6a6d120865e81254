// One week of the season, from the Saturday when guests book to the one when they review.
import ./booking { rooms, would_book }
import ./guests { Guest }
import ./quirks { Quirk }
import ./replies { Reply }
import ./reviews { Review }
import ./stays { Stay, is_possible }

// The first few new guests to check out write reviews, and so does everyone who has come back.
pub const reviews_a_week = 4

// These are in pounds, for a week.
pub const room_rate = 100
pub const running_costs = 700

// `readers` came to the page for the first time that day, `returning` looked at it again, and
// `visible` is what they all saw there.
pub type Week {
  pub readonly day: Int,
  pub readonly visible: List<Reply>,
  pub readonly mended: List<Quirk>,
  pub readonly returning: List<Guest>,
  pub readonly readers: List<Guest>,
  pub readonly stays: List<Stay>,
  pub readonly reviews: List<Review>,
}
  // The guests are just the first in the queue whose tastes the visible replies suited.
  claim @stays.size == min(rooms, willing(@returning + @readers, @visible).size)
  claim every room, stay in @stays { stay.guest == willing(@returning + @readers, @visible)[room] }

  // Each guest read those replies, and found the hotel as it was that week.
  claim every stay in @stays { stay.day == @day and stay.visible == @visible }
  claim every stay in @stays {
    every encounter in stay.encounters { is_possible(encounter, @day, @mended) }
  }

  // Each review is of a different one of those stays.
  claim @reviews.size == min(@stays.size, willing(@returning, @visible).size + reviews_a_week)
  claim every room, review in @reviews { review.stay == @stays[room] }

spec fn willing(readers: [Guest], visible: [Reply]) -> [Guest] {
  readers.filter(reader => would_book(reader.tastes, visible))
}

pub fn Week.new(
  day: Int,
  visible: [Reply],
  mended: [Quirk],
  readers: [Guest],
  returning: [Guest] = [],
) -> Week {
  claim result.day == day and result.visible == visible and result.mended == mended
  claim result.readers == readers and result.returning == returning

  all_stays = booking.bookings(returning + readers, visible)
    .map(guest => stays.stay(guest, day, visible, mended))
  writers = returning.count(guest => would_book(guest.tastes, visible)) + reviews_a_week
  written = all_stays[..min(all_stays.size, writers)].map(stay => Review(stay))
  Week { day, visible, mended, returning, readers, stays: all_stays, reviews: written }
}

pub fn Week.takings(self) -> Int { @stays.size * room_rate }

pub fn Week.refunds(self) -> Int { @stays.count(stay => stay.is_refunded()) * room_rate }

pub fn Week.profit(self) -> Int { @takings() - @refunds() - running_costs }

// Everyone who read the page, in the order in which they could book.
pub fn Week.queue(self) -> List<Guest> { @returning + @readers }

// The readers who saw the same replies, and didn't want a room.
pub fn Week.unwilling(self) -> List<Guest> {
  @queue().filter(reader => not would_book(reader.tastes, @visible))
}

// How many wanted a room after the last one had gone.
pub fn Week.turned_away(self) -> Int { @queue().size - @unwilling().size - @stays.size }
