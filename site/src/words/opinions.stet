// What a guest can make of an incident, and what they can call their review.
// To add or change a line, follow the steps in proofreading.tests.
import ../rules/quirks { Quirk }
import ../rules/reactions { Reaction }
import ../rules/replies { Stance }

// How a guest brings up a reply. TOPIC and PHRASE are filled in from the one that they read. It
// has to suit a guest who never ran into the thing.
pub fn citations(stance: Stance) -> List<Text> {
  match stance {
    :apologize => [
      "I had read the apology about TOPIC (“PHRASE”).",
      "The management does admit it: “PHRASE”.",
      "They do own up about TOPIC: “PHRASE”.",
    ]
    :deny => [
      "The management wrote, and I quote, “PHRASE”.",
      "Here is the management on TOPIC: “PHRASE”.",
      "I printed out the reply about TOPIC: “PHRASE”.",
    ]
    :promise => [
      "There was a promise on this page about TOPIC: “PHRASE”.",
      "The management gave its word: “PHRASE”.",
      "I had it in writing: “PHRASE”.",
    ]
    :tradition => [
      "I had read about “PHRASE”.",
      "The management calls it “PHRASE”.",
      "The management makes much of “PHRASE”.",
      "A word on “PHRASE”.",
    ]
  }
}

// A verdict or a title may take for granted only what `is_warranted`, in reviews.stet, says of its
// reaction.
pub fn verdicts(reaction: Reaction) -> List<Text> {
  match reaction {
    :appalled => [
      "Nobody warned us.",
      "Unacceptable.",
      "I am still shaking.",
      "Not a word of warning.",
      "I shall be writing to someone.",
    ]
    :forewarned => [
      "In fairness, they did say.",
      "But we were warned, and I respect that.",
      "Exactly as bad as described.",
      "One can't say they hid it.",
    ]
    :lied_to => [
      "And they DENY it.",
      "The management is lying to you.",
      "I have photographs, whatever they say.",
      "So much for the denial.",
    ]
    :patient => [
      "Still, they say it's in hand.",
      "I suppose the promise was only just made.",
      "They've promised a fix, so I'll allow it, once.",
    ]
    :strung_along => [
      "How long have they been promising to fix this?",
      "That promise is getting old.",
      "Promises, promises.",
    ]
    :unamused => [
      "Giving it a name does not help.",
      "Apparently this is heritage.",
      "I'm told it's a tradition. So was the plague.",
      "Not my kind of tradition.",
    ]
    :charmed => [
      "Why don't they advertise this?",
      "A wonderful surprise.",
      "They should put it in the brochure.",
    ]
    :protective => [
      "Whatever the management says, don't change a thing.",
      "They ought to be proud of it.",
      "I can't think why they're embarrassed.",
    ]
    :fulfilled => [
      "Everything I'd hoped for.",
      "Already booked for next year.",
      "Long may the tradition continue.",
      "I have found my people.",
      "Even better than they say.",
      "Worth the drive.",
    ]
    :pleased => ["Very nice.", "Most agreeable.", "I approve."]
    :relieved => ["No complaints there.", "So that was all right.", "A small mercy."]
    :reassured => [
      "Just as the management said.",
      "The management is quite right.",
      "I don't know what the denial was even for.",
    ]
    :impressed => [
      "They said they'd fix it, and they DID.",
      "A promise kept. I had to sit down.",
      "They kept their word, which I did not see coming.",
    ]
    :cheated => [
      "This is not what I was led to expect.",
      "What have they DONE?",
      "They've ruined it.",
      "I want it put back as described.",
    ]
  }
}

// The title of a review whose first remark has this reaction to this quirk.
pub fn titles(reaction: Reaction, quirk: Quirk) -> List<Text> {
  match reaction {
    :appalled => complaints(quirk)
    :charmed | :protective | :fulfilled => praises(quirk)
    :forewarned => ["Bad, but honest", "As advertised, sadly", "You can't say they didn't tell you"]
    :lied_to => [
      "LIES",
      "Do not believe the replies",
      "I know what I saw",
      "Gaslit by a hotel",
      "See you in court",
    ]
    :patient => ["Work in progress", "Came a week too soon", "Nearly nice"]
    :strung_along => ["Still waiting", "Any day now, apparently", "Jam tomorrow"]
    :unamused => ["Not for me", "That is not a tradition", "I don't get it"]
    :pleased => ["Rather pleasant", "A decent week", "Small comforts"]
    :relieved => ["Better than I feared", "Could have been worse", "Survived"]
    :reassured => ["Fair's fair", "The management has a point", "Credit where it's due"]
    :impressed => [
      "They actually fixed it",
      "A hotel of its word",
      "Faith restored",
      "Well, I never",
    ]
    :cheated => ["Sold out", "Ruined by improvements", "It's just a hotel now"]
  }
}

pub const mixed_titles: List<Text> = [
  "Mixed feelings",
  "A week of two halves",
  "Yes and no",
  "Hard to say",
]

pub const uneventful_titles: List<Text> = ["Fine", "A week", "Nothing to report"]
pub const uneventful_line = "I arrived, and some days later I left."

fn complaints(quirk: Quirk) -> List<Text> {
  match quirk {
    :towels => [
      "WHO IS DOING THIS",
      "Towels, towels everywhere",
      "Never sat down",
      "A nice holiday for a towel",
      "Seven days, no lounger",
    ]
    :pipes => ["So tired", "The walls are screaming", "Bring earplugs and a priest", "No sleep"]
    :gulls => [
      "Robbed at beakpoint",
      "Bed and no breakfast",
      "Hitchcock with toast",
      "Still hungry",
    ]
    :wifi => ["Loading…", "Posted from the train home", "Welcome to 1974", "No bars"]
    :pool => ["That is a pond", "Do not put your head under", "Green", "It touched me"]
    :lift => ["Take the stairs", "Going nowhere", "Small room, no view", "Let me out"]
  }
}

fn praises(quirk: Quirk) -> List<Text> {
  match quirk {
    :towels => [
      "The Wimbledon of towels",
      "Worthy opponents at last",
      "Up at four and loving it",
      "Elite-level lounging",
      "Sleep is for the loungerless",
      "A podium finish",
      "Came, saw, reserved",
    ]
    :pipes => [
      "Definitely haunted",
      "Didn't sleep a wink!",
      "We were not alone",
      "Very active radiator",
      "A spirited welcome",
    ]
    :gulls => [
      "Robbed by the best",
      "Magnificent thieves",
      "Pecked, and proud",
      "Beak season",
      "Nature, red in beak and ketchup",
    ]
    :wifi => [
      "Out of office",
      "Gloriously unreachable",
      "Zero bars, zero cares",
      "I can hear myself think",
      "Inbox unknown",
    ]
    :pool => [
      "Come on in, it's thick",
      "Pond life",
      "At one with the newts",
      "Green and pleasant",
      "Bracing, and nutritious",
    ]
    :lift => [
      "Stuck on you",
      "Love between floors",
      "Going up!",
      "Brief encounter (three hours)",
      "Out of order, in love",
    ]
  }
}
