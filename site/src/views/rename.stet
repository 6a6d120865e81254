// Giving a tradition another name.
import router
import widgets/dialog
import ../drafting
import ../game
import ../rules/diary { Saturday }
import ../rules/quirks { Quirk }
import ../rules/replies { Answer, name_from }
import ../words/guest_names
import ../words/labels
import ../words/letters

// `seen` is the Saturday on which the button was pressed, since another tab may move on meanwhile.
data Request { seen: Saturday, quirk: Quirk, old_name: Text }

var request: Request? = none

pub view RenameButton(answer: Answer) {
  post = game.all_posts.first_where(it => it.review.id() == answer.review)
    else panic("every reply answers a review")

  <button
    class="link"
    aria-label="Rename the tradition in the reply to {guest_names.reviewer(post.review.stay.guest)}"
    on.click={@request = Request {
      seen: game.saturday,
      quirk: answer.quirk,
      old_name: letters.phrase(answer),
    }}
  >
    "Rename"
  </button>
}

pub view RenameDialog() {
  if @request is some(open) { <Form asked={open}/> }
}

view Form(asked: Request) {
  var typed = asked.old_name
  live name = name_from(@typed)

  task protect_typing {
    run while @typed != asked.old_name

    await router.ask_before_leaving("You haven't saved the new name. Leave anyway?")
  }

  fn save() {
    chosen = @name else return
    if game.apply(:make(:rename(asked.quirk, chosen)), asked.seen) {
      drafting.follow_renaming(asked.quirk, chosen)
    }

    @request = none
  }

  <dialog.Dialog id="rename" aria-label="Rename the tradition" on.close={@request = none}>
    <form on.submit={save()}>
      <hgroup>
        <h2>"Rename the tradition"</h2>
        <p>
          "This renames every reply that calls {labels.topic(asked.quirk)} a tradition, and it's free."
          " Past guests' reviews keep the name that they read."
        </p>
      </hgroup>
      <label>
        "New name"
        <input aria-invalid={@name is none} autocomplete="off" autofocus value={edit @typed}/>
      </label>
      <p class="muted" aria-live="polite">{labels.name_advice(@typed)}</p>
      <footer>
        <button type="button" class="ghost" on.click={@request = none}>"Cancel"</button>
        <button class="primary" disabled={@name is none}>"Save"</button>
      </footer>
    </form>
  </dialog.Dialog>
}
