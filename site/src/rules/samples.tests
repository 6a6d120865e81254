// Values that several files' tests start from.
import ./guests { Feeling, Guest, Memory, Tastes }
import ./quirks { Quirk }
import ./replies { Answer, Reply, Stance }
import ./reviews { Review }
import ./stays { stay }

pub fn said(stance: Stance, quirk: Quirk, day: Int = 1) -> Reply {
  Reply { day, answer: Answer { review: 0, quirk, stance } }
}

// A guest who has one feeling about the towels, minds the rest, and runs into everything.
pub fn guest_who(feeling: Feeling, reluctance: Int = 0, id: Size = 0) -> Guest {
  feelings = Quirk.all.map(quirk => if quirk == :towels { feeling } else { Feeling.minds })
  tastes = Tastes { feelings, soft_spot: none, reluctance }
  Guest { id, tribe: :families, tastes, stumbles_on: Quirk.all }
}

// The same guest, once they've stayed on day 0 with nothing on show, and had this reply.
pub fn answered(guest: Guest, reply: Reply) -> Guest {
  first = Review(stay(guest, 0, [], []))
  Guest {
    ..guest,
    memory: Memory { day: 0, encounters: first.stay.encounters, stars: first.stars, reply },
  }
}

// Each is one letter to the eye, however many code points it takes.
pub table Letter        | text: Str {
  plain                 | "W"
  accented              | "é"
  combined              | "e\u{301}"
  umbrella              | "🏖"
  umbrella_from_a_phone | "🏖\u{fe0f}"
  flag                  | "🇬🇧"
  family                | "👨\u{200d}👩\u{200d}👧"
}

pub table Space | text: Str {
  plain         | " "
  no_break      | "\u{a0}"
  full_width    | "\u{3000}"
}
