// What's under a review: the management's reply, the form for writing one, or buttons that start
// it.
import ../drafting
import ../game
import ../rules/diary { Move }
import ../rules/replies { Answer, Reply, Stance }
import ../rules/reviews { Review }
import ../words/calendar
import ../words/guest_names
import ../words/labels
import ../words/letters
import ./composer { Composer }
import ./marks { StanceIcon }

pub view Response(review: Review) {
  live author = guest_names.full_name(review.stay.guest)

  if game.season.reply_to(review.id()) is some(reply) {
    <Posted reply={reply} review={review}/>
  } else if drafting.draft is some(draft) and draft.review == review.id() {
    <Composer draft={draft} review={review}/>
  } else if drafting.can_answer(review.id()) {
    <div class="stances" role="group" aria-label="Reply to {@author}">
      for stance in Stance.all {
        <button
          class="small"
          data-stance={stance.name}
          aria-label="{labels.verb(stance)}: {@author}"
          on.click={drafting.begin(review, stance)}
        >
          <StanceIcon stance={stance}/>
          {labels.verb(stance)}
        </button>
      }
    </div>
  }
}

view Posted(reply: Reply, review: Review) {
  live is_visible = game.season.visible().has(reply)

  fn take_back(move: Move) {
    game.take_back(move)
    Window.focus("review-{review.id()}")
  }

  <div class="reply" class.buried={not @is_visible} data-stance={reply.answer.stance.name}>
    <header>
      <b><StanceIcon stance={reply.answer.stance}/> "The management replies"</b>
      <small>
        "{calendar.date(reply.day)} · " if @is_visible { "on show" } else { "no longer on show" }
        if @is_visible and reply.last_day(game.season.edition) is some(day) {
          ", at most until {calendar.date(day)}"
        }
      </small>
      if game.todays_reply_to(review.id()) is some(move) {
        <button
          class="link"
          aria-label="Take back the reply to {guest_names.full_name(review.stay.guest)}"
          on.click={take_back(move)}
        >
          "Take back"
        </button>
      }
    </header>
    <LetterText answer={reply.answer} review={review}/>
  </div>
}

pub view LetterText(answer: Answer, review: Review) {
  live letter = letters.letter(answer)

  <p class="letter">
    "Dear {guest_names.first_name(review.stay.guest)}, {@letter.before}"
    <em>{@letter.phrase}</em>
    {@letter.after}
  </p>
}
