import widgets/dialog
import widgets/toasts
import widgets/tooltips
import ./game
import ./views/autumn { Autumn }
import ./views/desk { Desk }
import ./views/listing { Listing }
import ./views/restart { Footer }
import ./views/top_bar { TopBar }
import ./views/week_report { WeekReport }

// The save changes only through these four, and each should just call one of the diary's methods.
claim never uses Storage.set except [game.make, game.take_back, game.run_week, game.start_over]

view Page() {
  <TopBar/>
  <main>
    if game.season.is_over() { <Autumn/> }
    <Listing/>
    <Desk/>
  </main>
  <Footer/>
  <WeekReport/>
  <dialog.ConfirmDialog/>
  <toasts.ToastList/>
  <tooltips.Tooltips/>
}
