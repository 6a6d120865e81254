// A whole summer at the hotel, and the four things that its owner can do. To follow a week, start
// at `Season.new` and read down. Each `proof` line names a lemma in lemmas/season.stet, and never
// runs.
import ./editions { Edition, newest_edition }
import ./guests { Guest }
import ./quirks { Quirk }
import ./rating { Tenths, is_rounded_average }
import ./readers { first_guests, first_id, ids_a_week, readers_on }
import ./replies { Answer, Name, Reply, alike_on_show, are_alike, on_show_when_posted, visible_on }
import ./reputation { reputation_of }
import ./returns { is_back_from, looking_again, was_answered_for }
import ./reviews { Review }
import ./town
import ./week { Week }

part lemmas/season

pub const weeks_to_play = 12
pub const replies_a_day = 3
pub const opening_till = 600

pub type Refusal =
  | season_over
  | no_replies_left
  | already_answered
  | not_mentioned
  | not_faulty
  | cannot_afford

// Week 0 is over before the owner logs in, so there are reviews to answer on day 1.
pub type Season {
  pub readonly seed: u32,
  pub readonly edition: Edition,
  pub readonly weeks: List<Week>,
  pub readonly replies: List<Reply>,
  pub readonly mended: List<Quirk>,
}
  // Each week's readers saw just the replies that were visible that day, whatever was posted since.
  // A tradition may have been renamed after they read it.
  claim every day, week in @weeks {
    week.day == day and are_alike(week.visible, visible_on(day, @replies, @edition))
  }

  claim 1 <= @weeks.size <= weeks_to_play + 1

  // A summer is played to its end under the rules that it began with.
  claim every method { @edition == old @edition }

  // Each week's readers are numbered in order, and fit in that week's block of ids.
  claim every day, week in @weeks {
    week.readers.size <= ids_a_week
      and every place, reader in week.readers { reader.id == first_id(@seed, day) + place }
  }

  // Whoever looks again had their first review answered two Saturdays before. Nobody else has a
  // memory of the hotel, and nobody is in one week's queue twice.
  // The reply that they remember was on show, name and all, on its own day or on this one.
  claim every day, week in @weeks {
    every guest in week.returning {
      was_answered_for(day, guest, week.visible)
        or (day >= 2 and was_answered_for(day, guest, @weeks[day - 2].visible))
    }
  }
  claim every day, week in @weeks {
    every guest in week.returning {
      guest.memory is some(memory)
        and 0 <= memory.day < day
        and any review in @weeks[memory.day].reviews { is_back_from(guest, review) }
    }
  }
  claim every week in @weeks { week.returning.all_distinct(guest => guest.id) }
  claim every week in @weeks {
    every reader in week.readers { reader.memory is none }
  }
  claim every week in @weeks {
    @edition is not :first | :second or week.returning.is_empty()
  }

  // The replies are in the order of their days, so the last ones are the newest.
  claim every later, reply in @replies {
    1 <= reply.day <= @weeks.size
      and every earlier in @replies[..later] { earlier.day <= reply.day }
  }

  // Each answers a review that had been posted, about something that it mentions.
  claim every reply in @replies {
    any week in @weeks {
      week.day < reply.day and any review in week.reviews {
        review.id() == reply.answer.review and review.mentions(reply.answer.quirk)
      }
    }
  }

  // No review is answered twice, and no day has more than its share of replies.
  claim @replies.all_distinct(reply => reply.answer.review)
  claim every day: Int { @replies.count(reply => reply.day == day) <= replies_a_day }

  // A repair lasts, so each week had all the repairs of the weeks before it.
  claim every later, week in @weeks {
    week.mended.is_prefix_of(@mended)
      and every earlier in @weeks[..later] { earlier.mended.size <= week.mended.size }
  }

pub fn Season.new(seed: u32, edition: Edition = newest_edition) -> Season {
  Season { seed, edition, weeks: [Week(0, [], [], first_guests(seed))], replies: [], mended: [] }
}

pub fn Season.today(self) -> Int { @weeks.size }

pub fn Season.is_over(self) -> Bool { @today() > weeks_to_play }

// On a Saturday, the owner replies, repairs and renames, in any order.

pub fn Season.reply(edit self, answer: Answer) {
  claim succeeds == (old self).allows_reply(answer)
  claim if fails { identical(self, old self) }
  claim if succeeds { @replies == old @replies + [Reply { day: @today(), answer }] }
  claim @weeks == old @weeks and @mended == old @mended and @seed == old @seed

  if @is_over() { fail Refusal.season_over }
  if @reply_to(answer.review) is not none { fail Refusal.already_answered }
  if @replies_left() <= 0 { fail Refusal.no_replies_left }
  if not @reviews().any(review => review.id() == answer.review and review.mentions(answer.quirk)) {
    fail Refusal.not_mentioned
  }

  @replies.push(Reply { day: @today(), answer })
}

pub fn Season.repair(edit self, quirk: Quirk) {
  claim succeeds == (old self).allows_repair(quirk)
  claim if fails { identical(self, old self) } else { @mended == old @mended + [quirk] }
  claim @weeks == old @weeks and @replies == old @replies and @seed == old @seed

  // Nothing is paid for twice, or with money that the hotel doesn't have.
  claim if succeeds { not (old @mended).has(quirk) and @till() >= 0 }

  if @is_over() { fail Refusal.season_over }
  if @mended.has(quirk) or not @knows_of(quirk) { fail Refusal.not_faulty }
  if @till() < quirk.repair_cost { fail Refusal.cannot_afford }
  @mended.push(quirk)
}

// Each week that has gone by has its own copy of the replies, with the names that its guests read.
pub fn Season.rename(edit self, quirk: Quirk, name: Name) {
  claim fails == old @is_over()
  claim if fails { identical(self, old self) }

  // Every tradition on that subject gets the name, and every other reply is as it was.
  claim are_alike(@replies, old @replies)
  claim if succeeds {
    every position, reply in old @replies {
      if reply.answer.stance == :tradition and reply.answer.quirk == quirk {
        @replies[position].answer.name == name
      } else {
        @replies[position] == reply
      }
    }
  }

  // It costs nothing, and no guest is made to have read a name that came after their stay.
  claim @weeks == old @weeks and @mended == old @mended and @seed == old @seed
  claim @till() == old @till() and @replies_left() == old @replies_left()
  claim reputation_of(self) == reputation_of(old self)

  if @is_over() { fail Refusal.season_over }
  @replies = @replies.map(reply => reply.renamed(quirk, name))
  proof alike_on_every_day(@replies, old @replies, @edition)
}

// Then the owner takes bookings, and a week goes by.

// Gathers the day's readers, and leaves who books, stays and reviews to `Week.new`. The rating sets
// how many new people look at the page. It has no say in what any of them decides.
pub fn Season.run_week(edit self) {
  claim fails == old @is_over()
  claim if succeeds {
    @weeks[..old @today()] == old @weeks and @today() == old @today() + 1
  }

  claim if succeeds { @weeks[old @today()].visible == old @visible() }
  claim if succeeds { @weeks[old @today()].mended == @mended }
  claim if succeeds {
    @weeks[old @today()].returning
      == old looking_again(@today(), @replies.map(it => @as_last_read(it)), @reviews(), @edition)
  }

  claim @replies == old @replies and @mended == old @mended and @seed == old @seed
  claim if fails { identical(self, old self) }

  if @is_over() { fail Refusal.season_over }
  readers = readers_on(@seed, @today(), town.readers_at(@rank()))

  // What a guest remembers goes into their review, so it has to have a name that they could read.
  returning = looking_again(@today(), @replies.map(it => @as_last_read(it)), @reviews(), @edition)
  proof memories_are_of_past_weeks(self, returning)
  @weeks.push(Week(@today(), @visible(), @mended, readers, returning: returning))
}

// A reply as its own guest knows it today. They can read a new name only if it's still on show, and
// otherwise they remember it from the day that it was posted.
fn Season.as_last_read(self, reply: Reply) -> Reply {
  require @replies.has(reply)
  claim never panics
  claim result.unnamed() == reply.unnamed()
  claim if @visible().has(reply) { result == reply } else { @weeks[reply.day].visible.has(result) }

  proof was_read_on_its_day(self, reply)
  if @visible().has(reply) { return reply }
  @weeks[reply.day].visible.first_where(it => it.answer.review == reply.answer.review)
    else panic("a reply is on show on the day that it's posted")
}

// Those who are due to look again on `day`, for the owner's list. `run_week` finds the same people,
// but gives each their reply as they last read it. That isn't settled until their day comes, and
// the owner knows every renaming, so here each reply has its present name.
pub fn Season.due_on(self, day: Int) -> List<Guest> {
  looking_again(day, @replies, @reviews(), @edition)
}

// The rest only reads a season.

pub fn Season.visible(self) -> List<Reply> { visible_on(@today(), @replies, @edition) }

// Every review that has been posted, oldest first.
pub fn Season.reviews(self) -> List<Review> { @weeks.flat_map(week => week.reviews) }

pub fn Season.rating(self) -> Tenths? {
  spec posted = @reviews().map(review => review.stars)
  claim (result is none) == posted.is_empty()
  claim if result is some(tenths) { is_rounded_average(tenths, posted) }

  rating_of(@weeks)
}

// The rating as it stood when the last of these weeks was over.
pub fn rating_of(weeks: [Week]) -> Tenths? {
  spec posted = weeks.flat_map(week => week.reviews).map(review => review.stars)
  claim (result is none) == posted.is_empty()
  claim if result is some(tenths) { is_rounded_average(tenths, posted) }

  rating.average(weeks.flat_map(week => week.reviews).map(review => review.stars))
}

pub fn Season.rank(self) -> Int { town.rank(@rating()) }

// It's negative when the hotel is overdrawn.
pub fn Season.till(self) -> Int {
  traded = @weeks.sum(week => if week.day == 0 { 0 } else { week.profit() })
  opening_till + traded - @mended.sum(quirk => quirk.repair_cost)
}

pub fn Season.reply_to(self, review: Int) -> Reply? {
  @replies.first_where(reply => reply.answer.review == review)
}

pub fn Season.replies_left(self) -> Int {
  if @is_over() {
    0
  } else {
    replies_a_day - @replies.count(reply => reply.day == @today())
  }
}

// The owner learns of a fault only when a review mentions it.
pub fn Season.knows_of(self, quirk: Quirk) -> Bool {
  @weeks.any(week => week.reviews.any(review => review.mentions(quirk)))
}

// These say when a move is allowed. They are for the claims, so the code above never calls them.

pub spec fn Season.allows_reply(self, answer: Answer) -> Bool {
  is_open = @weeks.size <= weeks_to_play
  is_unanswered = every reply in @replies { reply.answer.review != answer.review }
  has_one_left = @replies.count(reply => reply.day == @weeks.size) < replies_a_day
  is_mentioned = any review in @reviews() {
    review.id() == answer.review and review.mentions(answer.quirk)
  }

  is_open and is_unanswered and has_one_left and is_mentioned
}

pub spec fn Season.allows_repair(self, quirk: Quirk) -> Bool {
  not @is_over() and not @mended.has(quirk) and @knows_of(quirk) and @till() >= quirk.repair_cost
}
