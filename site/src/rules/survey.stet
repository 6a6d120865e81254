// The site's forecast of who would book. It shows the replies to a fixed panel of readers from
// each tribe, who decide by the same rule as real ones.
import random
import ./booking { would_book }
import ./guests { Tastes, Tribe, random_guest }
import ./replies { Reply }

const panel_size = 100
const panels: List<List<Tastes>> = Tribe.all.map(tribe => recruit(tribe))

fn recruit(tribe: Tribe) -> List<Tastes> {
  var rng = random.new(Int(tribe)), panel = List<Tastes>()
  for id in 0..panel_size { panel.push(random_guest(id, tribe, edit rng).tastes) }
  panel
}

pub fn percent_tempted(tribe: Tribe, visible: [Reply]) -> Int {
  100 * panels[Int(tribe)].count(tastes => would_book(tastes, visible)) / panel_size
}

pub data Shift { key tribe: Tribe, before: Int, after: Int }

// The tribes that a change of replies would move, from the greatest gain to the greatest loss.
pub fn shifts(before: [Reply], after: [Reply]) -> List<Shift> {
  Tribe.all
    .map(tribe => Shift {
      tribe,
      before: percent_tempted(tribe, before),
      after: percent_tempted(tribe, after),
    })
    .filter(shift => shift.before != shift.after)
    .sorted_by(shift => shift.before - shift.after)
}
