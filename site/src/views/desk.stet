// The part of the page under the listing, where the owner works.
import widgets/tabs
import ../game
import ./board { Board, Forecast, SecondLooks }
import ./feed { Feed }
import ./memo { Memo }
import ./register { Register }
import ./repairs { Repairs }
import ./summer { Summer }

table Section | label: Str {
  reviews     | "Reviews"
  readers     | "On show"
  repairs     | "Repairs"
  summer      | "Progress"
  register    | "Guests"
}

// In a narrow window there's no room for the side column, so it gets a tab instead.
const narrow = "(max-width: 60rem)"

var is_narrow = Window.matches_media(narrow)
var chosen = Section.reviews

live sections = Section.all.filter(section => @is_narrow or section != :readers)
live current = if @sections.has(@chosen) { @chosen } else { Section.reviews }

task follow_width {
  loop {
    await Window.wait_for(["resize"])
    @is_narrow = Window.matches_media(narrow)
  }
}

// The focus goes to the reviews too, so a key that's held down doesn't pass week after week.
pub action return_to_reviews() {
  restart if running

  @chosen = :reviews
  await next_draw()
  Window.focus("desk")
  Window.scroll("html", 0, 0)
}

pub action show_draft() {
  restart if running

  @chosen = :reviews
  await next_draw()
  Window.scroll_into_view("composer")
}

pub view Desk() {
  <div id="desk" class.wide={not @is_narrow} tabindex="-1">
    <div>
      <tabs.Tabs
        id="sections"
        aria-label="Sections"
        items={@sections}
        selected={@current}
        on.select={@chosen = value}
      >
        view label(item) { {item.label} }
      </tabs.Tabs>
      <tabs.Panel id="sections" class="sheet">
        match @current {
          :reviews => {
            <Memo/>
            // The key clears the feed's filter when there are new reviews to read.
            <Feed key="{game.season.seed} {game.season.today()}"/>
          }
          :readers => <Readers/>
          :repairs => <Repairs/>
          :summer => <Summer/>
          :register => <Register/>
        }
      </tabs.Panel>
    </div>
    if not @is_narrow { <Readers/> }
  </div>
}

view Readers() {
  <aside aria-label="What readers see">
    <Board/>
    <Forecast/>
    if game.season.edition.brings_guests_back() { <SecondLooks/> }
  </aside>
}
