import widgets/dialog
import widgets/toasts
import widgets/tooltips
import ./game
import ./views/autumn { Autumn }
import ./views/desk { Desk }
import ./views/listing { Listing }
import ./views/restart { Footer }
import ./views/top_bar { TopBar }
import ./views/week_report { WeekReport }

// The save changes only through this, which should do no more than call `Diary.apply`.
claim never uses Storage.set except [game.apply]

view Page() {
  <TopBar/>
  <main>
    if game.season.is_over() { <Autumn/> }
    <Listing/>
    <Desk/>
  </main>
  <Footer/>
  <WeekReport/>
  <dialog.ConfirmDialog/>
  <toasts.ToastList/>
  <tooltips.Tooltips/>
}
