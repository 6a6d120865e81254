// What the site itself says about the hotel.
import ../rules/reputation { Reputation }

// `hint` is for a plaque that hasn't been won yet.
pub data WriteUp { headline: Text, account: Text, hint: Text }

pub fn write_up(reputation: Reputation) -> WriteUp {
  match reputation {
    :for_early_risers => WriteUp {
      headline: "A beloved destination for competitive early risers",
      account: "By four each morning the corridors are full of people stretching. Nobody has been seen to lie on a lounger since July, and next year there will be heats.",
      hint: "Be proud of the towels.",
    }
    :for_ghost_hunters => WriteUp {
      headline: "The most reliably haunted plumbing on the coast",
      account: "Guests sit up all night with their microphones against the radiators, and complain if they get any sleep. The colonel now has his own pigeonhole.",
      hint: "Listen to the pipes.",
    }
    :for_birdwatchers => WriteUp {
      headline: "A world-class place to be robbed by a seabird",
      account: "Breakfast is served to the guests and collected by the gulls, and both parties regard this as the arrangement. Scars are compared over sherry.",
      hint: "Side with the gulls.",
    }
    :for_unpluggers => WriteUp {
      headline: "The retreat where head office cannot find you",
      account: "Directors of large companies may be found in the lounge, looking at a wall and smiling. Several have been declared missing, and have asked to stay on.",
      hint: "Make a virtue of the Wi-Fi.",
    }
    :for_wild_swimmers => WriteUp {
      headline: "England's finest accidental wetland",
      account: "Bathers queue from dawn to lower themselves among the newts, and then tell one another about it until dusk. It may now be illegal to clean it.",
      hint: "Let the pool be.",
    }
    :for_romantics => WriteUp {
      headline: "Where love gets stuck between floors",
      account: "Single people dress for the lift, and ride it all day in hope. The fire brigade has been asked to knock first, and has been to three of the weddings.",
      hint: "Trust the lift.",
    }
    :honest => WriteUp {
      headline: "Every bit as bad as it says it is",
      account: "In an age of exaggeration, here is a hotel that tells you just how it will let you down, and then does so. Visitors describe a strange sense of peace.",
      hint: "Say sorry, and keep saying it.",
    }
    :notorious => WriteUp {
      headline: "Flawless, according to the management",
      account: "There are no towels, the pipes are silent, and you did not see what you saw. Former guests meet on Thursdays to reassure one another.",
      hint: "Admit nothing.",
    }
    :imminent => WriteUp {
      headline: "Always about to be lovely",
      account: "No hotel in the country has a brighter future, or has had one for longer. The man is coming on Monday. It is never established which Monday.",
      hint: "Promise everything.",
    }
    :reformed => WriteUp {
      headline: "A hotel where things, alarmingly, work",
      account: "The management said that all would be well, and a surprising amount of it is. Older residents of the town still don't trust it.",
      hint: "Keep your word.",
    }
    :shabby => WriteUp {
      headline: "A hotel, with rooms, near the sea",
      account: "Our inspector stayed for a week, and cannot remember doing so. It continues to stand at the end of the promenade.",
      hint: "Stay open, and be known for nothing.",
    }
    :repossessed => WriteUp {
      headline: "An exciting opportunity for flats",
      account: "The bank has taken the keys, and its surveyor reports that the place is quite empty. Each morning there are towels on all the loungers.",
      hint: "Run out of money.",
    }
  }
}

const culprits: List<Text> = [
  "The head waiter, in his sleep. He has been told, and it has made no difference.",
  "A family from Solihull who reserved the loungers in 1987, and have paid the milkman to keep it up.",
  "The laundry. The dryer broke in May, and nobody liked to say.",
  "Mrs Abernathy, 94, who lives in the attic. She doesn't care for the sun. She just likes to win.",
]

// Who has been putting out the towels.
pub fn culprit(seed: u32) -> Text { culprits[Int(seed) % culprits.size] }
