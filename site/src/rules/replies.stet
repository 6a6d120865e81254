// The management's replies, and which of them a reader can see. The game moves from one Saturday
// to the next, and a `day` counts those Saturdays.
import json { Json }
import unicode
import ./editions { Edition }
import ./quirks { Quirk }

// The site shows readers only this many replies.
pub const board_size = 6

// Where replies wear out, each lasts this many Saturdays, counting the one when it's posted.
pub const saturdays_on_show = 3

pub type Stance = apologize | deny | promise | tradition

pub const max_name_length = 32

// What the management calls a tradition. Its length is in letters as they're seen, so an emoji is
// one, however many code points it takes. Earlier versions counted code points, which are never
// fewer, and naming that count too lets `stet check` prove that their saves can still be read.
pub type Name = Text
  where not it.is_blank()
    and (it.char_count() <= max_name_length or unicode.grapheme_count(it) <= max_name_length)

// This is none if what was typed won't do as a name.
pub fn name_from(typed: Str) -> Name? { Name.of(unicode.trim(typed)) }

pub fn letters_in(typed: Str) -> Int { unicode.grapheme_count(unicode.trim(typed)) }

// `review` is the id of the review that it answers. `wording` picks among the ways of saying it,
// and only a tradition's wordings use `name`.
pub data Answer { review: Int, quirk: Quirk, stance: Stance, wording: Size = 0, name: Name? = none }

pub Stance is Json
pub Answer is Json

pub data Reply { day: Int, answer: Answer }

// This is the same reply, unless it calls that quirk a tradition.
pub fn Reply.renamed(self, quirk: Quirk, name: Name) -> Reply {
  if @answer.quirk != quirk or @answer.stance != :tradition { return self }
  Reply { ..self, answer: Answer { ..@answer, name } }
}

// All of a reply that a renaming has to leave alone.
pub spec fn Reply.unnamed(self) -> Reply {
  if @answer.stance != :tradition { return self }
  Reply { ..self, answer: Answer { ..@answer, name: none } }
}

// Whether these are the same replies in the same order, apart from the names of traditions.
pub spec fn are_alike(these: [Reply], those: [Reply]) -> Bool {
  these.map(reply => reply.unnamed()) == those.map(reply => reply.unnamed())
}

// The last Saturday that a reply can stay on show. It's none if replies don't wear out.
pub fn Reply.last_day(self, edition: Edition) -> Int? {
  if edition.wears_out_replies() { @day + saturdays_on_show - 1 } else { none }
}

// The replies that a reader sees on `day`, oldest first. They're the newest of those that have been
// posted by then, and haven't worn out.
pub fn visible_on(day: Size, replies: [Reply], edition: Edition) -> List<Reply> {
  spec current = replies.filter(
    reply => reply.day <= day
      and (edition is :first | :second or day - reply.day < saturdays_on_show)
  )
  claim result.size == min(current.size, board_size)
  claim result == current[current.size - result.size..]
  claim every reply in result { reply.day <= day and replies.has(reply) }

  // No reply outstays the last Saturday that the owner was given.
  claim every reply in result {
    if reply.last_day(edition) is some(last) { day <= last }
  }

  so_far = replies.filter(
    reply => reply.day <= day
      and not (edition.wears_out_replies() and reply.day <= day - saturdays_on_show)
  )
  so_far[max(0, so_far.size - board_size)..]
}

// The reply that a reader goes by for this quirk, which is the newest one that they saw.
pub fn last_word(quirk: Quirk, visible: [Reply]) -> Reply? {
  claim if result is some(reply) { visible.has(reply) and reply.answer.quirk == quirk }
  claim (result is none) == visible.all(reply => reply.answer.quirk != quirk)
  claim result == visible.filter(reply => reply.answer.quirk == quirk).last()

  visible.last_where(reply => reply.answer.quirk == quirk)
}

// Every stance but a denial admits to the trouble, and readers notice when they see both.
pub fn is_contradicted(reply: Reply, visible: [Reply]) -> Bool {
  reply.answer.stance == :deny
    and visible.any(
      other => other.answer.quirk == reply.answer.quirk and other.answer.stance != :deny
    )
}

// What the replies lead a guest to expect of one quirk.
pub type Expectation = unwarned | warned | denied | promised | overdue | celebrated

// A promise is new only while no promise from an earlier day is on show beside it.
pub fn expectation(quirk: Quirk, day: Int, visible: [Reply]) -> Expectation {
  reply = last_word(quirk, visible) else return :unwarned
  match reply.answer.stance {
    :apologize => :warned
    :deny => :denied
    :tradition => :celebrated
    :promise => if has_old_promise(quirk, day, visible) { :overdue } else { :promised }
  }
}

fn has_old_promise(quirk: Quirk, day: Int, visible: [Reply]) -> Bool {
  visible.any(
    reply => reply.answer.quirk == quirk and reply.answer.stance == :promise and reply.day < day
  )
}

// A name has no say in what a guest expects, which is what they score their stay against.
pub proof fn names_raise_no_hopes(quirk: Quirk, day: Int, these: [Reply], those: [Reply]) {
  require are_alike(these, those)
  claim expectation(quirk, day, these) == expectation(quirk, day, those)

  prove these.size == those.size
  prove every at, reply in these { reply.unnamed() == those[at].unnamed() }
}

// A name has no say in which replies are on show.
pub proof fn alike_on_show(day: Size, these: [Reply], those: [Reply], edition: Edition) {
  require are_alike(these, those)
  claim are_alike(visible_on(day, these, edition), visible_on(day, those, edition))
}

// Too few replies are posted in a day to push one of them off show.
pub proof fn on_show_when_posted(day: Size, at: Int, replies: [Reply], edition: Edition) {
  require 0 <= at < replies.size and replies[at].day == day
  require every later in replies[at..] { later.day >= day }
  require replies.count(reply => reply.day == day) <= board_size
  claim visible_on(day, replies, edition).has(replies[at])

  (older, newer) = (replies[..at], replies[at..])
  prove replies == older + newer
  proof count_join(older, newer, reply => reply.day == day)
  proof filter_join(older, newer, reply => is_posted_and_unworn(reply, day, edition))
  proof count_same(
    newer,
    reply => is_posted_and_unworn(reply, day, edition),
    reply => reply.day == day,
  )
  kept = newer.filter(reply => is_posted_and_unworn(reply, day, edition))
  prove 1 <= kept.size <= board_size and kept[0] == replies[at]
  current = replies.filter(reply => is_posted_and_unworn(reply, day, edition))
  prove current[current.size - kept.size] == replies[at]
  shown = visible_on(day, replies, edition)
  prove shown[shown.size - kept.size] == replies[at]
}

spec fn is_posted_and_unworn(reply: Reply, day: Int, edition: Edition) -> Bool {
  reply.day <= day and (edition is :first | :second or day - reply.day < saturdays_on_show)
}
