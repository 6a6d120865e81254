// Starting another summer, whether or not this one is over, or can even be read.
import widgets/dialog
import ../drafting
import ../game
import ./desk

pub action new_summer() {
  skip if running

  seen = game.saturday
  if not game.check_save_or_warn() { return }
  is_sure = await dialog.confirm(
    "Start a new summer?",
    detail: "This summer's replies and reviews will be lost. You keep your plaques.",
    accept: "Start again",
    is_destructive: true,
  )
  if is_sure and game.apply(:start_over(random_seed()), seen) { clear_desk() }
}

action give_up_save() {
  skip if running

  text = game.unreadable_text() else return
  is_sure = await dialog.confirm(
    "Start afresh?",
    detail: "The saved summer and its plaques will be lost.",
    accept: "Lose them",
    is_destructive: true,
  )
  if is_sure and game.replace_unreadable_save(text, random_seed()) { clear_desk() }
}

fn random_seed() -> u32 { u32(Random.below(1_000_000_000)) }

fn clear_desk() {
  drafting.discard()
  desk.return_to_reviews()
}

pub view UnreadableNotice() {
  <div class="alert danger" role="alert">
    <p>
      <b>"This page can't read your saved game,"</b>
      " so it won't make any move. A later version may have saved it, so try reloading the page. If that doesn't help, the save may be damaged."
    </p>
    <button on.click={give_up_save()}>"Start afresh"</button>
  </div>
}

pub view Footer() {
  <footer>
    <span>
      "Guestimate, the hotel and its guests are all made up. Your game is saved in this browser."
    </span>
    <button class="link" on.click={new_summer()}>"Start a new summer"</button>
  </footer>
}
