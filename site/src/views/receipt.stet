// The evidence behind a review: when its author booked, what they had read, and what they found.
import icons { Icon }
import ../rules/booking { best_reason }
import ../rules/reviews { Review }
import ../rules/week { room_rate }
import ../words/amounts
import ../words/calendar
import ../words/guest_names
import ../words/labels
import ../words/letters
import ../words/receipts

pub view Receipt(review: Review) {
  var is_open = false
  live stay = review.stay

  <button
    class="link"
    aria-expanded={@is_open}
    aria-label="Verified stay: {guest_names.reviewer(@stay.guest)}"
    on.click={@is_open = not @is_open}
  >
    <Icon name={icons.badge_check}/>
    "Verified stay"
    <Icon name={if @is_open { icons.chevron_up } else { icons.chevron_down }}/>
  </button>
  if @is_open {
    <div class="receipt">
      <p>
        "Booked on {calendar.date(@stay.day)}, with {@stay.visible.size.with_noun("reply", "replies")} on show."
        if best_reason(@stay.guest.tastes, @stay.visible) is some(reply) {
          " Fell for “{letters.phrase(reply.answer)}”."
        }
      </p>
      if @stay.guest.memory is some(memory) {
        letter = letters.letter(memory.reply.answer)
        <p class="remembered">
          "Remembered your reply of {calendar.date(memory.reply.day)}, about {labels.topic(memory.reply.answer.quirk)}: "
          "“Dear {guest_names.first_name(@stay.guest)}, {letter.before}{letter.phrase}{letter.after}”"
        </p>
      }
      <ul>
        for position, remark in review.remarks key position {
          <li>
            <span>
              <b>"{labels.heading(remark.encounter.quirk)}: "</b>
              {receipts.account(remark, @stay)}
            </span>
            <b class="points" class.success={remark.points > 0} class.danger={remark.points < 0}>
              {amounts.signed(remark.points)}
            </b>
          </li>
        }
      </ul>
      if @stay.is_refunded() {
        <p class="refund">"Refunded {amounts.pounds(room_rate)}."</p>
      }
    </div>
  }
}
