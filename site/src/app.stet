import widgets/dialog
import widgets/toasts
import widgets/tooltips
import ./game
import ./views/autumn { Autumn }
import ./views/desk { Desk }
import ./views/listing { Listing }
import ./views/rename { RenameDialog }
import ./views/restart { Footer, UnreadableNotice }
import ./views/top_bar { TopBar }
import ./views/week_report { WeekReport }

// The save changes only through these. The first should do no more to it than call `Diary.apply`.
claim never uses Storage.set except [game.record, game.replace_unreadable_save]

// No move is saved unless the page has found that it can read the save, and a save that it can't is
// given up only if the owner has been asked.
claim before game.record(_, _) { game.check_save_or_warn returned true }
claim before game.replace_unreadable_save(_, _) { dialog.confirm returned true }

// A summer, finished or not, is replaced only if the owner has been asked. If this is broken,
// `stet prove` searches for minutes in the view that's at fault, and names it as it goes.
claim before game.record(change, _) { change is not :start_over(_) or dialog.confirm returned true }

view Page() {
  <TopBar/>
  <main>
    if game.is_unreadable { <UnreadableNotice/> }
    if game.season.is_over() and not week_report.is_plaque_veiled { <Autumn/> }
    <Listing/>
    <Desk/>
  </main>
  <Footer/>
  <WeekReport/>
  <RenameDialog/>
  <dialog.ConfirmDialog/>
  <toasts.ToastList/>
  <tooltips.Tooltips/>
}
