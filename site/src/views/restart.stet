// Starting another summer, whether or not this one is over.
import widgets/dialog
import ../drafting
import ../game
import ./desk

pub action new_summer() {
  skip if running

  seen = game.saturday
  if not game.season.is_over() {
    detail = "This summer's replies and reviews will be lost. You keep your plaques."
    is_sure = await dialog.confirm(
      "Start a new summer?",
      detail: detail,
      accept: "Start again",
      is_destructive: true,
    )
    if not is_sure { return }
  }

  if not game.apply(:start_over(u32(Random.below(1_000_000_000))), seen) { return }
  drafting.discard()
  desk.start_afresh()
}

pub view Footer() {
  <footer>
    <span>
      "Guestimate, the hotel and its guests are all made up. Your game is saved in this browser."
    </span>
    <button class="link" on.click={new_summer()}>"Start a new summer"</button>
  </footer>
}
