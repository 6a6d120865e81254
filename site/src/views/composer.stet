// The form in which a reply is put together.
import icons { Icon }
import ../drafting { Draft }
import ../game
import ../rules/replies { Expectation, Stance, expectation }
import ../rules/returns { second_look }
import ../rules/reviews { Review }
import ../rules/survey
import ../words/calendar
import ../words/guest_names
import ../words/labels
import ./marks { QuirkIcon, StanceIcon }
import ./response { LetterText }

pub view Composer(draft: Draft, review: Review) {
  live answer = draft.answer()

  // The form is about to go, so the focus moves to its review.
  fn finish(should_post: Bool) {
    if should_post { drafting.post() } else { drafting.discard() }
    Window.focus("review-{review.id()}")
  }

  task come_into_view { Window.scroll_into_view("composer") }

  <form
    id="composer"
    data-stance={draft.stance.name}
    aria-label="Your reply"
    on.submit={finish(true)}
    on.keydown.escape={finish(false)}
  >
    <Choices draft={draft} review={review}/>
    if draft.stance == :tradition {
      <label class="name">
        <span>"Name it"</span>
        <input
          aria-invalid={@answer is none}
          autocomplete="off"
          value={draft.name}
          on.input={drafting.type_name(value)}
        />
      </label>
    }
    <div class="paper" aria-live="polite">
      if @answer is some(ready) {
        <LetterText answer={ready} review={review}/>
        <button type="button" class="ghost small" on.click={drafting.reword()}>
          <Icon name={icons.refresh_cw}/> "Reword"
        </button>
      } else {
        <p class="muted">{labels.name_advice(draft.name)}</p>
      }
    </div>
    <Consequences draft={draft}/>
    if game.season.edition.brings_guests_back() { <p class="second-look">{prospect(review)}</p> }
    <div class="buttons">
      <button class="primary" disabled={@answer is none}>"Post reply"</button>
      <button type="button" class="ghost" on.click={finish(false)}>"Cancel"</button>
    </div>
  </form>
}

view Choices(draft: Draft, review: Review) {
  // The stance that the form opened with takes the focus, and no later one does.
  var first_stance = draft.stance

  <div class="choices" role="group" aria-label="Stance">
    for stance in Stance.all {
      <button
        type="button"
        class="small"
        data-stance={stance.name}
        aria-pressed={stance == draft.stance}
        autofocus={stance == @first_stance}
        on.click={drafting.choose_stance(stance)}
      >
        <StanceIcon stance={stance}/>
        {labels.verb(stance)}
      </button>
    }
  </div>
  if review.remarks.size > 1 {
    <div class="choices" role="group" aria-label="Subject">
      <span>"About"</span>
      for quirk in review.remarks.map(remark => remark.encounter.quirk) {
        <button
          type="button"
          class="small"
          aria-pressed={quirk == draft.quirk}
          on.click={drafting.choose_quirk(quirk)}
        >
          <QuirkIcon quirk={quirk}/>
          {labels.topic(quirk)}
        </button>
      }
    </div>
  }
}

fn prospect(review: Review) -> Text {
  name = guest_names.first_name(review.stay.guest)
  match second_look(review, game.season.today(), game.season.edition) {
    some(day) => "{name} will look again on {calendar.date(day)}, and remember what you said."
    none if review.stay.guest.is_returning() => "{name} won't look again. Twice was plenty."
    none => "{name} won't look again, as it's too late in the season."
  }
}

table outlook(expected: Expectation) -> Str {
  :unwarned   => ""
  :warned     => "Guests will expect the worst, and forgive most of it."
  :denied     => "Guests will expect no trouble, and be furious if they find any."
  :promised   => "Guests will expect a repair. They'll be patient for one week."
  :overdue    => "Your earlier promise is still on show, so guests will expect it done by now."
  :celebrated => "Guests will expect it to be there, and some will come for nothing else."
}

view Consequences(draft: Draft) {
  live shifts = survey.shifts(game.season.visible(), drafting.visible_if_posted)

  // The two greatest gains and the two greatest losses are enough to go by.
  live gains = @shifts.filter(shift => shift.after > shift.before)
  live losses = @shifts.filter(shift => shift.after < shift.before).reversed()
  live notable = @gains[..min(2, @gains.size)] + @losses[..min(2, @losses.size)]
  live dropped =
    game.season.visible().first_where(reply => not drafting.visible_if_posted.has(reply))

  <p class="outlook">
    {outlook(expectation(draft.quirk, game.season.today(), drafting.visible_if_posted))}
    if @dropped is some(reply) {
      " This takes your oldest reply off show, which is the {labels.noun(reply.answer.stance).lower_ascii()} about {labels.topic(reply.answer.quirk)}."
    }
  </p>
  <ul class="shifts" aria-label="Who would book">
    for shift in @notable {
      <li class.gain={shift.after > shift.before}>
        "{labels.people(shift.tribe)} " <b>"{shift.before}% → {shift.after}%"</b>
      </li>
    }
  </ul>
}
