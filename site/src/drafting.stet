// The reply that's being written. There's only ever one, and it isn't saved.
import router
import ./game
import ./rules/quirks { Quirk }
import ./rules/replies { Answer, Name, Reply, Stance, name_from, visible_on }
import ./rules/reviews { Review }
import ./words/reply_lines { usual_name }

// `seed` is its summer's, since two summers' reviews can share an id. `name` is whatever is in the
// field, so unlike an answer's it may be blank.
pub data Draft { seed: u32, review: Int, quirk: Quirk, stance: Stance, wording: Size, name: Text }

var started: Draft? = none

// A name that's been typed outlasts its draft, until that tradition is posted, canceled or renamed.
var typed_names = Map<Quirk, Text>()

task protect_typing {
  run while @draft is not none and not @typed_names.is_empty()

  await router.ask_before_leaving("You haven't posted your reply. Leave anyway?")
}

// A draft lapses if its review can no longer be answered, as when another tab has answered it.
pub live draft: Draft? = if @started is some(open)
    and open.seed == game.season.seed
    and can_answer(open.review) {
  open
} else {
  none
}

// The replies that readers would see if the draft were posted. Its name makes no difference to
// them.
pub live visible_if_posted: List<Reply> = match @draft {
  some(open) => {
    answer = Answer { review: open.review, quirk: open.quirk, stance: open.stance }
    today = game.season.today()
    visible_on(today, game.season.replies + [Reply { day: today, answer }], game.season.edition)
  }
  none => game.season.visible()
}

pub fn can_answer(review: Int) -> Bool {
  game.season.replies_left() > 0
    and game.season.reply_to(review) is none
    and game.all_posts.any(post => post.review.id() == review and not post.paragraphs.is_empty())
}

// This is none while a tradition has no usable name.
pub fn Draft.answer(self) -> Answer? {
  name: Name? = if @stance == :tradition { try name_from(@name) } else { none }
  Answer { review: @review, quirk: @quirk, stance: @stance, wording: @wording, name }
}

// Only a tradition starts out as an answer to praise, if the review has anything else to answer.
pub fn begin(review: Review, stance: Stance) {
  fitting =
    review.remarks.find_where(remark => stance == :tradition or not remark.reaction.is_enjoyment())
  @started = fresh_draft(review.id(), review.remarks[fitting else 0].encounter.quirk, stance)
}

// A draft starts from the next wording that hasn't been used, and the tradition's latest name.
fn fresh_draft(review: Int, quirk: Quirk, stance: Stance) -> Draft {
  earlier =
    game.season.replies.filter(reply => reply.answer.quirk == quirk).map(reply => reply.answer)
  wording = earlier.count(answer => answer.stance == stance)
  posted_name: Text = game.latest_name(quirk) else usual_name(quirk)
  name: Text = @typed_names.get(quirk) else posted_name
  Draft { seed: game.season.seed, review, quirk, stance, wording, name }
}

pub fn choose_quirk(quirk: Quirk) {
  open = @started else return
  if quirk != open.quirk { @started = fresh_draft(open.review, quirk, open.stance) }
}

pub fn choose_stance(stance: Stance) {
  open = @started else return
  if stance != open.stance { @started = fresh_draft(open.review, open.quirk, stance) }
}

pub fn reword() {
  if edit @started is some(open) { open.wording += 1 }
}

// Keeps what is in the name field. It renames no tradition that has been posted.
pub fn type_name(name: Str) {
  if edit @started is some(open) {
    open.name = name
    @typed_names[open.quirk] = name
  }
}

// A tradition's new name replaces any that's waiting to be posted, unless the open form has one
// that was typed into it.
pub fn follow_renaming(quirk: Quirk, name: Name) {
  is_in_form = @draft is some(shown) and shown.quirk == quirk and shown.stance == :tradition
  if is_in_form and @typed_names.has(quirk) { return }
  _ = @typed_names.swap_remove(quirk)
  if edit @started is some(open) and open.quirk == quirk { open.name = name }
}

pub fn discard() {
  open = @started.take() else return
  if open.stance == :tradition { _ = @typed_names.swap_remove(open.quirk) }
}

pub fn post() {
  answer = @draft?.answer() else return
  if game.make(:reply(answer)) { discard() }
}
