// The faults that the reviews have mentioned, and what each would cost to mend.
import ../game
import ../rules/quirks { Quirk }
import ../rules/replies { last_word }
import ../rules/week { room_rate, running_costs }
import ../words/amounts
import ../words/labels
import ./marks { QuirkIcon }

table job(quirk: Quirk) -> Str {
  :towels => "Hire a night porter"
  :pipes  => "Replace the pipes"
  :gulls  => "Book a hawk"
  :wifi   => "Plug in a router"
  :pool   => "Drain the pool"
  :lift   => "Mend the lift"
}

pub view Repairs() {
  <p class="terms">
    "A room brings in {amounts.pounds(room_rate)} a week, and the bills come to {amounts.pounds(running_costs)}. "
    "A repair lasts for good, but readers know only what your replies tell them. "
    "If you're overdrawn in autumn, the bank takes the hotel."
  </p>
  <ul class="panel">
    for quirk in Quirk.all {
      if game.season.knows_of(quirk) { <Job quirk={quirk}/> }
    }
  </ul>
}

view Job(quirk: Quirk) {
  live shortfall = quirk.repair_cost - game.season.till()
  live is_mended = game.season.mended.has(quirk)

  <li class="job" tabindex="-1" data-quirk={quirk.name}>
    <QuirkIcon quirk={quirk}/>
    <div class="about">
      <b>{job(quirk)}</b>
      <small class="opinion">{opinion(quirk)}</small>
      if not @is_mended and last_word(quirk, game.season.visible())?.answer.stance is some(stance) {
        if stance == :tradition {
          <small class="warning">"Guests are being told that this is a tradition."</small>
        }
        if stance == :promise { <small class="warning">"You have promised this."</small> }
      }
    </div>
    <div class="deal">
      if @is_mended {
        <span class="badge success">"Done"</span>
        if game.can_take_back(:repair(quirk)) {
          <button
            class="link"
            aria-label="Call it off: {job(quirk)}"
            on.click={game.take_back(:repair(quirk))}
          >
            "Call it off"
          </button>
        }
      } else if not game.season.is_over() {
        if @shortfall > 0 {
          <small class="shortfall">"{amounts.pounds(@shortfall)} short"</small>
        }
        <button
          class="primary"
          aria-label="Pay {amounts.pounds(quirk.repair_cost)}: {job(quirk)}"
          disabled={@shortfall > 0}
          on.click={_ = game.make(:repair(quirk))}
        >
          "Pay {amounts.pounds(quirk.repair_cost)}"
        </button>
      }
    </div>
  </li>
}

// This counts only the reviewers who ran into the fault.
fn opinion(quirk: Quirk) -> Text {
  remarks = game.all_posts
    .flat_map(post => post.review.remarks)
    .filter(remark => remark.encounter.quirk == quirk and remark.encounter.finding == :found)
  fond = remarks.count(remark => remark.reaction.is_enjoyment())
  complaints = (remarks.size - fond).with_noun("complaint", "complaints")
  "{complaints} about {labels.topic(quirk)}, and {fond.with_noun("compliment", "compliments")}"
}
