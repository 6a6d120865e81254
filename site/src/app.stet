import widgets/dialog
import widgets/toasts
import ./views/board { Board, Forecast }
import ./views/feed { Feed }
import ./views/listing { Listing }
import ./views/top_bar { TopBar }
import ./views/week_report { WeekReport }

view Page() {
  <TopBar/>
  <main>
    <Listing/>
    <div class="desk">
      <Feed/>
      <aside aria-label="What readers see">
        <Board/>
        <Forecast/>
      </aside>
    </div>
  </main>
  <WeekReport/>
  <dialog.ConfirmDialog/>
  <toasts.ToastList/>
}
