// What a reader sees today, and who is tempted by it.
import ../drafting
import ../game
import ../rules/guests { Tribe }
import ../rules/replies { Reply, board_size, is_contradicted, saturdays_on_show }
import ../rules/returns { saturdays_to_return }
import ../rules/survey
import ../words/calendar
import ../words/guest_names
import ../words/labels
import ../words/letters
import ./faces { Portrait }
import ./marks { QuirkIcon }
import ./rename { RenameButton }

pub view Board() {
  live visible = game.season.visible()

  <section class="panel" id="board">
    <h3>"Replies on show"</h3>
    <p class="hint">
      "Readers see only your {board_size} newest, and book by them."
      if game.season.edition.wears_out_replies() {
        " Each lasts {saturdays_on_show} Saturdays at most."
      }
    </p>
    if game.season.replies.is_empty() {
      <p class="blank">"The management has not yet commented."</p>
    } else if @visible.is_empty() {
      <p class="blank">"The management has gone quiet."</p>
    }
    <ol>
      for reply in @visible.reversed() key reply.answer.review {
        <Slip reply={reply} visible={@visible}/>
      }
    </ol>
  </section>
}

view Slip(reply: Reply, visible: [Reply]) {
  live answer = reply.answer

  <li
    class="slip"
    class.leaving={not drafting.visible_if_posted.has(reply)}
    data-stance={@answer.stance.name}
  >
    <QuirkIcon quirk={@answer.quirk}/>
    <div>
      <q>{letters.phrase(@answer)}</q>
      <small>
        "{labels.noun(@answer.stance)} about {labels.topic(@answer.quirk)}"
        if warning_for(reply, visible) is some(warning) { " · " <b>{warning}</b> }
      </small>
      if @answer.stance == :tradition and not game.season.is_over() {
        <RenameButton answer={@answer}/>
      }
    </div>
    if reply.last_day(game.season.edition) is some(day) {
      <span class="until">"At most until " <time>{calendar.date(day)}</time></span>
    }
  </li>
}

fn warning_for(reply: Reply, visible: [Reply]) -> Text? {
  is_mended = game.season.mended.has(reply.answer.quirk)
  match reply.answer.stance {
    :deny if is_contradicted(reply, visible) => "contradicted"
    :promise if not is_mended and reply.day < game.season.today() => "overdue"
    :tradition | :apologize if is_mended => "no longer true"
    else => none
  }
}

// Who is still to look again, soonest first.
pub view SecondLooks() {
  live today = game.season.today()
  live due = List
    .filled_by(saturdays_to_return + 1, ahead => @today + ahead)
    .flat_map(day => game.season.due_on(day).map(guest => (day, guest)))

  <section class="panel" id="second-looks">
    <h3>"Who will look again"</h3>
    if @due.is_empty() { <p class="hint">"Nobody is due to."</p> }
    <ol>
      for (day, guest) in @due key guest.id {
        answer = guest.memory?.reply.answer else continue
        <li class="caller" data-stance={answer.stance.name}>
          <Portrait guest={guest}/>
          <div>
            <b>{guest_names.full_name(guest)}</b>
            <small>
              "{labels.noun(answer.stance)} about {labels.topic(answer.quirk)}: "
              <q>{letters.phrase(answer)}</q>
            </small>
          </div>
          <time>{calendar.date(day)}</time>
        </li>
      }
    </ol>
  </section>
}

// While a reply is being written, this shows how things would stand once it was posted.
pub view Forecast() {
  <section class="panel" id="forecast">
    <h3>"Who would book"</h3>
    <p class="hint">
      if drafting.draft is none {
        "Out of a hundred readers of each kind."
      } else {
        "If you post the reply that you're writing."
      }
    </p>
    <ul>
      for tribe in Tribe.all {
        percent = survey.percent_tempted(tribe, drafting.visible_if_posted)
        <li class="tribe" data-tribe={tribe.name}>
          <span>{labels.people(tribe)}</span>
          <span class="meter"><span style.width="{percent}%"></span></span>
          <span class="percent">"{percent}%"</span>
        </li>
      }
    </ul>
  </section>
}
