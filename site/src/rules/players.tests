// Owners who play a whole season by a plan, for tests of the rules and of the game's balance.
import ./editions { Edition, newest_edition }
import ./quirks { Quirk }
import ./replies { Answer, Stance }
import ./season { Season }

// Replies to the newest unanswered review that mentions the quirk, if the rules allow it.
pub fn say(edit season: Season, stance: Stance, quirk: Quirk, wording: Size = 0) {
  review = season.reviews()
      .last_where(review => review.mentions(quirk) and season.reply_to(review.id()) is none)
    else return
  _ = season.reply(Answer { review: review.id(), quirk, stance, wording }) catch _ {}
}

// Each week this owner makes whichever of the repairs they can afford, and then the same replies.
pub fn play(
  seed: u32,
  weekly: [(Stance, Quirk)],
  repairs: [Quirk] = [],
  edition: Edition = newest_edition,
) -> Season {
  var season = Season(seed, edition: edition)
  while not season.is_over() {
    for quirk in repairs {
      _ = season.repair(quirk) catch _ {}
    }

    for (stance, quirk) in weekly { say(edit season, stance, quirk) }
    season.run_week() catch _ { break }
  }

  season
}

// This owner takes one stance on the main subject of each new review.
pub fn play_always(
  seed: u32,
  stance: Stance,
  repairs: [Quirk] = [],
  edition: Edition = newest_edition,
) -> Season {
  var season = Season(seed, edition: edition)
  while not season.is_over() {
    for quirk in repairs {
      _ = season.repair(quirk) catch _ {}
    }

    for review in season.reviews().reversed() {
      remark = review.remarks.first() else continue
      _ = season.reply(Answer {
        review: review.id(),
        quirk: remark.encounter.quirk,
        stance,
      }) catch _ {}
    }

    season.run_week() catch _ { break }
  }

  season
}

pub type Step = speak(Stance, Quirk, u8) | mend(Quirk) | wait

// This owner takes the steps over and over, and a week goes by after each round of them.
pub fn play_steps(seed: u32, steps: [Step]) -> Season {
  var season = Season(seed)
  while not season.is_over() {
    for step in steps {
      match step {
        :speak(stance, quirk, wording) => say(edit season, stance, quirk, wording: wording)
        :mend(quirk) => _ = season.repair(quirk) catch _ {}
        :wait => _ = season.run_week() catch _ {}
      }
    }

    _ = season.run_week() catch _ {}
  }

  season
}
