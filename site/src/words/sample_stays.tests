// Every kind of stay, for tests that have to reach every line.
import ../rules/guests { Feeling, Guest, Memory, Tastes }
import ../rules/quirks { Quirk }
import ../rules/replies { Reply, Stance }
import ../rules/samples { said }
import ../rules/stays { Encounter, Finding, Stay, stay }

// Every way in which a guest can have read about one quirk and met it. The distracted ones were
// also lied to about another, which takes over their title and their first paragraph.
pub fn every_kind_of_stay(quirk: Quirk) -> List<Stay> {
  other = Quirk.all[(Int(quirk) + 1) % Quirk.all.size]
  var boards: List<List<Reply>> = [[], [said(:promise, quirk, day: 8)]]
  for stance in Stance.all { boards.push([said(stance, quirk, day: 9)]) }

  var found = List<Stay>()
  for feeling in [Feeling.dislikes, Feeling.likes] {
    feelings = Quirk.all.map(each => if each == quirk { feeling } else { Feeling.loathes })
    tastes = Tastes { feelings, soft_spot: none, reluctance: 0 }
    for met in [List<Quirk>(), List.filled(1, quirk)] {
      guest = Guest { id: 0, tribe: :families, tastes, stumbles_on: met }
      distracted = Guest { ..guest, stumbles_on: met + [other] }
      for mended in [List<Quirk>(), List.filled(1, quirk)] {
        for board in boards {
          found.push(stay(guest, 9, board, mended))
          found.push(stay(distracted, 9, board + [said(:deny, other, day: 9)], mended))
        }
      }
    }
  }

  found
}

// The same stays, by guests who had found the quirk in every way before, and were answered about it
// or about another.
pub fn every_kind_of_second_stay(quirk: Quirk, finding: Finding) -> List<Stay> {
  other = Quirk.all[(Int(quirk) + 1) % Quirk.all.size]
  encounters = [Encounter { quirk, finding }, Encounter { quirk: other, finding: :found }]
  var found = List<Stay>()
  for visit in every_kind_of_stay(quirk) {
    mended = visit.encounters.filter(it => it.finding == :mended).map(it => it.quirk)
    for reply in [said(:promise, quirk, day: 7), said(:apologize, other, day: 7)] {
      memory = Memory { day: 6, encounters, stars: 3, reply }
      found.push(stay(Guest { ..visit.guest, memory }, 9, visit.visible, mended))
    }
  }

  found
}
