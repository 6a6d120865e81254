// The part of the page under the listing, where the owner works.
import widgets/tabs
import ../game
import ./board { Board, Forecast }
import ./feed { Feed }
import ./memo { Memo }
import ./register { Register }
import ./repairs { Repairs }
import ./summer { Summer }

table Section | label: Str {
  reviews     | "Reviews"
  repairs     | "Repairs"
  summer      | "Progress"
  register    | "Guest register"
}

var section = Section.reviews

// The focus goes to the reviews too, so a key that's held down doesn't pass week after week.
pub action start_afresh() {
  restart if running

  @section = :reviews
  await next_draw()
  Window.focus("desk")
  Window.scroll("html", 0, 0)
}

pub view Desk() {
  <div id="desk" tabindex="-1">
    <div>
      <tabs.Tabs
        id="sections"
        aria-label="Sections"
        items={Section.all}
        selected={@section}
        on.select={@section = value}
      >
        view label(item) { {item.label} }
      </tabs.Tabs>
      <tabs.Panel id="sections" class="sheet">
        match @section {
          :reviews => {
            <Memo/>
            <Feed key="{game.season.seed} {game.season.today()}"/>
          }
          :repairs => <Repairs/>
          :summer => <Summer/>
          :register => <Register/>
        }
      </tabs.Panel>
    </div>
    <aside aria-label="What readers see">
      <Board/>
      <Forecast/>
    </aside>
  </div>
}
