import widgets/dialog
import widgets/toasts
import ./views/desk { Desk }
import ./views/listing { Listing }
import ./views/top_bar { TopBar }
import ./views/week_report { WeekReport }

view Page() {
  <TopBar/>
  <main>
    <Listing/>
    <Desk/>
  </main>
  <WeekReport/>
  <dialog.ConfirmDialog/>
  <toasts.ToastList/>
}
