// What a guest can make of an incident, and what they can call their review.
// To add or change a line, follow the steps in proofreading.tests.
import ../rules/quirks { Quirk }
import ../rules/reactions { Reaction }
import ../rules/replies { Stance }
import ./lines { Line }

// How a guest brings up a reply. TOPIC and PHRASE are filled in from the one that they read. It
// has to suit a guest who never ran into the thing.
pub fn citations(stance: Stance) -> List<Text> {
  match stance {
    :apologize => [
      "I had read the apology about TOPIC (“PHRASE”).",
      "The management does admit it: “PHRASE”.",
      "They do own up about TOPIC: “PHRASE”.",
    ]
    :deny => [
      "The management wrote, and I quote, “PHRASE”.",
      "Here is the management on TOPIC: “PHRASE”.",
      "I printed out the reply about TOPIC: “PHRASE”.",
    ]
    :promise => [
      "There was a promise on this page about TOPIC: “PHRASE”.",
      "The management gave its word: “PHRASE”.",
      "I had it in writing: “PHRASE”.",
    ]
    :tradition => [
      "I had read about “PHRASE”.",
      "The management calls it “PHRASE”.",
      "The management makes much of “PHRASE”.",
      "A word on “PHRASE”.",
    ]
  }
}

// A verdict or a title may take for granted only what `is_warranted`, in reviews.stet, says of its
// reaction.
pub fn verdicts(reaction: Reaction) -> List<Line> {
  match reaction {
    :appalled => [
      Line("Nobody warned us.", second_stay: "And to think that I came back."),
      Line("Unacceptable."),
      Line("I am still shaking."),
      Line("Not a word of warning.", second_stay: "That is twice I have come here on purpose."),
      Line("I shall be writing to someone."),
    ]
    :forewarned => [
      Line("In fairness, they did say."),
      Line("But we were warned, and I respect that."),
      Line("Exactly as bad as described."),
      Line("One can't say they hid it.", second_stay: "The apology, at least, is accurate."),
    ]
    :lied_to => [
      Line("And they DENY it."),
      Line("The management is lying to you."),
      Line("I have photographs, whatever they say."),
      Line("So much for the denial."),
    ]
    :patient => [
      Line("Still, they say it's in hand."),
      Line(
        "I suppose the promise was only just made.",
        second_stay: "A fix is promised, so I am counting to ten.",
      ),
      Line(
        "They've promised a fix, so I'll allow it, once.",
        second_stay: "They've promised a fix, and I am weak.",
      ),
    ]
    :strung_along => [
      Line("How long have they been promising to fix this?"),
      Line("That promise is getting old."),
      Line("Promises, promises."),
    ]
    :unamused => [
      Line("Giving it a name does not help."),
      Line("Apparently this is heritage.", second_stay: "Heritage or not, I want it stopped."),
      Line(
        "I'm told it's a tradition. So was the plague.",
        second_stay: "They call it a tradition. So was the plague.",
      ),
      Line("Not my kind of tradition."),
    ]
    :charmed => [
      Line("Why don't they advertise this?", second_stay: "This is why one comes back."),
      Line("A wonderful surprise.", second_stay: "It does the heart good."),
      Line("They should put it in the brochure.", second_stay: "I may have my post sent here."),
    ]
    :protective => [
      Line("Whatever the management says, don't change a thing."),
      Line("They ought to be proud of it.", second_stay: "That reply should have been a fanfare."),
      Line("I can't think why they're embarrassed."),
    ]
    :fulfilled => [
      Line("Everything I'd hoped for."),
      Line("Already booked for next year."),
      Line("Long may the tradition continue."),
      Line("I have found my people.", second_stay: "It is good to be back among my people."),
      Line("Even better than they say.", second_stay: "All that they say it is."),
      Line("Worth the drive."),
    ]
    :pleased => [Line("Very nice."), Line("Most agreeable."), Line("I approve.")]
    :relieved => [
      Line("No complaints there."),
      Line("So that was all right."),
      Line("A small mercy."),
    ]
    :reassured => [
      Line("Just as the management said."),
      Line(
        "The management is quite right.",
        second_stay: "On this week's evidence, the management is right.",
      ),
      Line(
        "I don't know what the denial was even for.",
        second_stay: "For one week at least, the denial held.",
      ),
    ]
    :impressed => [
      Line("They said they'd fix it, and they DID."),
      Line("A promise kept. I had to sit down."),
      Line(
        "They kept their word, which I did not see coming.",
        second_stay: "They kept their word. I may frame it.",
      ),
    ]
    :cheated => [
      Line(
        "This is not what I was led to expect.",
        second_stay: "It is not as that reply describes.",
      ),
      Line("What have they DONE?", second_stay: "I am in mourning."),
      Line("They've ruined it."),
      Line("I want it put back as described."),
    ]
  }
}

// The title of a review whose first remark has this reaction to this quirk.
pub fn titles(reaction: Reaction, quirk: Quirk) -> List<Line> {
  match reaction {
    :appalled => complaints(quirk)
    :charmed | :protective | :fulfilled => praises(quirk)
    :forewarned => [
      Line("Bad, but honest"),
      Line("As advertised, sadly"),
      Line("You can't say they didn't tell you"),
    ]
    :lied_to => [
      Line("LIES"),
      Line("Do not believe the replies"),
      Line("I know what I saw"),
      Line("Gaslit by a hotel"),
      Line("See you in court"),
    ]
    :patient => [
      Line("Work in progress"),
      Line("Came a week too soon", second_stay: "Not there yet"),
      Line("Nearly nice"),
    ]
    :strung_along => [Line("Still waiting"), Line("Any day now, apparently"), Line("Jam tomorrow")]
    :unamused => [Line("Not for me"), Line("That is not a tradition"), Line("I don't get it")]
    :pleased => [Line("Rather pleasant"), Line("A decent week"), Line("Small comforts")]
    :relieved => [
      Line("Better than I feared", second_stay: "All that dread for nothing"),
      Line("Could have been worse", second_stay: "Let off lightly"),
      Line("Survived"),
    ]
    :reassured => [
      Line("Fair's fair"),
      Line("The management has a point"),
      Line("Credit where it's due"),
    ]
    :impressed => [
      Line("They actually fixed it"),
      Line("A hotel of its word"),
      Line("Faith restored"),
      Line("Well, I never", second_stay: "Three cheers"),
    ]
    :cheated => [Line("Sold out"), Line("Ruined by improvements"), Line("It's just a hotel now")]
  }
}

pub const mixed_titles: List<Line> = [
  Line("Mixed feelings"),
  Line("A week of two halves"),
  Line("Yes and no"),
  Line("Hard to say"),
]

pub const uneventful_titles: List<Line> = [Line("Fine"), Line("A week"), Line("Nothing to report")]
pub const uneventful_line = "I arrived, and some days later I left."

fn complaints(quirk: Quirk) -> List<Line> {
  match quirk {
    :towels => [
      Line("WHO IS DOING THIS"),
      Line("Towels, towels everywhere"),
      Line("Never sat down"),
      Line("A nice holiday for a towel"),
      Line("Seven days, no lounger"),
    ]
    :pipes => [
      Line("So tired"),
      Line("The walls are screaming"),
      Line("Bring earplugs and a priest"),
      Line("No sleep"),
    ]
    :gulls => [
      Line("Robbed at beakpoint"),
      Line("Bed and no breakfast"),
      Line("Hitchcock with toast"),
      Line("Still hungry"),
    ]
    :wifi => [
      Line("Loading…"),
      Line("Posted from the train home"),
      Line("Welcome to 1974"),
      Line("No bars"),
    ]
    :pool => [
      Line("That is a pond"),
      Line("Do not put your head under"),
      Line("Green"),
      Line("It touched me"),
    ]
    :lift => [
      Line("Take the stairs"),
      Line("Going nowhere"),
      Line("Small room, no view"),
      Line("Let me out"),
    ]
  }
}

fn praises(quirk: Quirk) -> List<Line> {
  match quirk {
    :towels => [
      Line("The Wimbledon of towels"),
      Line("Worthy opponents at last", second_stay: "The return fixture"),
      Line("Up at four and loving it"),
      Line("Elite-level lounging"),
      Line("Sleep is for the loungerless"),
      Line("A podium finish"),
      Line("Came, saw, reserved"),
    ]
    :pipes => [
      Line("Definitely haunted"),
      Line("Didn't sleep a wink!"),
      Line("We were not alone"),
      Line("Very active radiator"),
      Line("A spirited welcome"),
    ]
    :gulls => [
      Line("Robbed by the best"),
      Line("Magnificent thieves"),
      Line("Pecked, and proud"),
      Line("Beak season"),
      Line("Nature, red in beak and ketchup"),
    ]
    :wifi => [
      Line("Out of office"),
      Line("Gloriously unreachable"),
      Line("Zero bars, zero cares"),
      Line("I can hear myself think"),
      Line("Inbox unknown"),
    ]
    :pool => [
      Line("Come on in, it's thick"),
      Line("Pond life"),
      Line("At one with the newts"),
      Line("Green and pleasant"),
      Line("Bracing, and nutritious"),
    ]
    :lift => [
      Line("Stuck on you"),
      Line("Love between floors"),
      Line("Going up!"),
      Line("Brief encounter (three hours)"),
      Line("Out of order, in love"),
    ]
  }
}
