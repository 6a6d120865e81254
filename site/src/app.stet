import widgets/dialog
import widgets/toasts
import widgets/tooltips
import ./game
import ./views/autumn { Autumn }
import ./views/desk { Desk }
import ./views/listing { Listing }
import ./views/restart { Footer }
import ./views/top_bar { TopBar }
import ./views/week_report { WeekReport }

view Page() {
  <TopBar/>
  <main>
    if game.season.is_over() { <Autumn/> }
    <Listing/>
    <Desk/>
  </main>
  <Footer/>
  <WeekReport/>
  <dialog.ConfirmDialog/>
  <toasts.ToastList/>
  <tooltips.Tooltips/>
}
