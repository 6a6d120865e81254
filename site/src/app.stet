import widgets/toasts
import ./views/feed { Feed }
import ./views/listing { Listing }
import ./views/top_bar { TopBar }

view Page() {
  <TopBar/>
  <main>
    <Listing/>
    <Feed/>
  </main>
  <toasts.ToastList/>
}
