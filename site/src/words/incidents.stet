// What a guest can have been through. Each line is about its own quirk alone, and says nothing of
// what the guest had read, so it suits anyone that its list's comment describes.
// To add or change a line, follow the steps in proofreading.tests.
import ../rules/quirks { Quirk }
import ./lines { Line }

// The guest ran into the thing, and minded.
pub fn ordeals(quirk: Quirk) -> List<Line> {
  match quirk {
    :towels => [
      Line("Came down at six and every lounger had a towel on it. NOBODY WAS THERE. Just towels."),
      Line("I spent a week sunbathing upright, beside twelve towels having a lovely time."),
      Line("I moved one towel four inches. Next morning there was a towel on my car."),
      Line("Set an alarm for five. The towels were already out, and had dew on them."),
      Line("I got a lounger on Thursday, stood up to sneeze, and there was a towel on it."),
      Line("Who is putting out the towels? I watched the terrace all night. I blinked ONCE."),
      Line("The same towel held the best lounger for seven days. It has a better tan than I do."),
      Line("We ended up lying in the car park, and by Wednesday there was a towel there too."),
    ]
    :pipes => [
      Line("The pipes groan from midnight until four, like a cow receiving bad news."),
      Line("Somebody upstairs ran a tap and our radiator screamed."),
      Line("The plumbing knocks all night. I shouted at it and it stopped, which was worse."),
      Line("I slept nine hours in total. The pipes did not sleep at all."),
      Line("At 3 a.m. the pipes quite clearly said my name."),
      Line("Imagine a tuba falling slowly down a well. That is the plumbing, nightly."),
      Line("I wore earplugs, but you hear the pipes mainly through your teeth."),
      Line("The radiator sobbed until dawn. I ended up comforting it."),
    ]
    :gulls => [
      Line("A gull took my sausage, then came back for the fork."),
      Line("I was mugged at breakfast by a gull the size of a spaniel."),
      Line("The gulls work in pairs. One asks you the time."),
      Line("Seven breakfasts were served to me and a gull ate all seven."),
      Line("A gull stood in my beans and maintained eye contact."),
      Line("I ate my toast under the table. There was a gull under the table."),
      Line("The waiter now hands the kippers straight to the gulls, to save time."),
      Line("A gull has my reading glasses. I have seen it wearing them."),
    ]
    :wifi => [
      Line("The Wi-Fi password is forty characters long and leads nowhere."),
      Line("I got one bar of signal by standing in the wardrobe. It was a French signal."),
      Line("I sent an email on Sunday and got home before it did."),
      Line("Asked for the Wi-Fi and was brought an encyclopedia, volumes A to F."),
      Line("With no Wi-Fi I was forced to look at a jigsaw."),
      Line("I followed the Wi-Fi cable. It goes into a plant pot."),
      Line("The weather forecast finally loaded over the Wi-Fi on Friday. It was for Monday."),
      Line("No signal whatsoever. My sister reported me missing."),
    ]
    :pool => [
      Line("The pool is the color and thickness of pea soup."),
      Line("Something in the deep end held my hand."),
      Line("I dropped a coin in the pool and it stayed on top."),
      Line("I went into the pool blond."),
      Line("There are more frogs in the pool than there is pool."),
      Line("I did one length of the pool and came out with a newt in my costume."),
      Line("I mistook the pool for the lawn. Briefly."),
      Line("The pool has reeds. The pool has a smell. On Tuesday the pool had a wave of its own."),
    ]
    :lift => [
      Line("Stuck in the lift for three hours with a man who sells guttering."),
      Line("I saw most of my holiday from between the first and second floors, in the lift."),
      Line("The lift stopped, sighed, and turned its own light off."),
      Line("I pressed the alarm in the lift and it played Greensleeves."),
      Line("Got into the lift after lunch on Monday. Missed dinner."),
      Line("Somebody has scratched a tally on the wall of the lift. I added to it."),
      Line("Trapped in the lift so long that housekeeping slid a mint under the door."),
      Line(
        "The lift has a chair and a bucket in it. I soon learned why.",
        second_stay: "The lift has a chair and a bucket in it. I had time for both.",
      ),
    ]
  }
}

// The guest ran into the thing, and was glad.
pub fn joys(quirk: Quirk) -> List<Line> {
  match quirk {
    :towels => [
      Line("Towel down at 4:52, a personal best, and I still only came fourth."),
      Line(
        "I took lounger three with an overarm throw from the fire escape. Never sat on it. That isn't the point."
      ),
      Line("Head torches, bare feet, the snap of a towel in the dark. I have never felt so alive."),
      Line("Beaten to the last lounger by a woman of eighty. We shook hands. I'll be back."),
      Line("By Wednesday I was sleeping in my sandals with the towel pre-rolled."),
      Line("The standard of towel work here is the highest I have seen outside Majorca."),
      Line("Two loungers by 4:30, and then the whole day free to think about tomorrow's."),
      Line(
        "I went out at three to be safe. There was already one towel. Whoever you are: respect."
      ),
      Line("A photo finish for the lounger by the bins. Both towels are with the stewards."),
      Line(
        "I dampen my towel for extra distance. Here, at last, nobody asked me why.",
        second_stay: "I dampen my towel for extra distance. Nobody here asks me why.",
      ),
    ]
    :pipes => [
      Line(
        "The pipes began at midnight exactly. I asked if anyone was there, and got two knocks and a gurgle."
      ),
      Line(
        "Six hours of moaning from the radiator, all on tape. Played backward, it is a complaint about the soup."
      ),
      Line("A cold spot, a long wail from the plumbing, and then brown water. Textbook."),
      Line("I sat up with the pipes every night. I believe we have become close."),
      Line("I have slept in nine castles and heard nothing like this radiator."),
      Line("The pipes knocked out what I am almost sure was my late aunt's phone number."),
      Line("Something in the plumbing is very unhappy, and I could listen to it for ever."),
      Line("I said goodnight to the radiator, and it said something back."),
    ]
    :gulls => [
      Line("A third-winter herring gull took a sausage from my actual mouth. What a privilege."),
      Line("Forty-one gulls before the toast had come. I wept into my notebook."),
      Line(
        "A great black-backed gull stood on my head for most of breakfast. I didn't dare breathe."
      ),
      Line("I have lain in marshes for days to get half as close as that gull got to my egg."),
      Line("Lost five pounds in weight and gained nine hundred photographs of gulls."),
      Line("The big gull, whom I call Gerald, bit me on Tuesday. I hope it scars."),
      Line("I ordered the kippers purely as bait. The gulls were magnificent."),
      Line("Watched a gull open a miniature marmalade. I am writing a paper."),
    ]
    :wifi => [
      Line("No Wi-Fi, no signal. I missed eleven meetings and saw a cloud."),
      Line("On the third day without email, my eyelid stopped twitching."),
      Line("I may have been sacked. With no signal there is simply no way to know. Bliss."),
      Line("With no Wi-Fi I read a whole book. It was about tractors. I cried."),
      Line("My phone searched for a signal until it died. We buried it on the beach."),
      Line("A week with no internet. I have remembered my middle name."),
      Line("Without Wi-Fi I had a thought, all the way through, from one end to the other."),
      Line("I held my phone up, saw no signal, and slept for nineteen hours."),
    ]
    :pool => [
      Line("The pool is alive in every sense. I swam with a newt, as an equal."),
      Line(
        "Eleven degrees, no visibility, and a frog on each shoulder. The finest pool in England."
      ),
      Line("I came out of the pool entirely green and have told everyone I know."),
      Line("You don't so much swim in the pool as part it. Glorious."),
      Line("Swallowed some of the pool on Monday and haven't needed lunch since."),
      Line("I lay in the pool so long that a frog laid spawn in my hat. An honor."),
      Line("Proper silt in the deep end. You can't fake that."),
      Line("The pool cured my shoulder and gave me something else. No regrets."),
    ]
    :lift => [
      Line("The lift stuck for two hours. Reader, I am marrying the other passenger."),
      Line("Stuck in the lift with a widowed dentist and one mint. We shared the mint."),
      Line("When the fire brigade opened the lift, we asked for five more minutes."),
      Line("I rode the lift all week until it stuck with the right person in it."),
      Line(
        "The lift stopped, the bulb flickered, and somebody's hand found mine. I never got a name."
      ),
      Line("Three hours in the lift with a stranger. It's the longest anyone has listened to me."),
      Line("I entered the lift single and left it with a shared dog."),
      Line("The lift stuck with only me in it, and do you know, we got on very well."),
    ]
  }
}

// The thing was faulty, and the guest had read of it, but happened never to run into it.
pub fn escapes(quirk: Quirk) -> List<Line> {
  match quirk {
    :towels => [
      Line("It rained whenever I was up, so I never went near the loungers."),
      Line("I spent my days on the beach, and had no trouble with towels."),
    ]
    :pipes => [
      Line("I never heard the pipes, though I do take my hearing aid out."),
      Line("My room was in the annexe, and the pipes didn't wake me once."),
    ]
    :gulls => [
      Line("I slept through breakfast, and was not attacked by any gull."),
      Line("I had the muesli, and no gull so much as looked at it."),
    ]
    :wifi => [
      Line("I forgot my charger, so the Wi-Fi gave me no trouble."),
      Line("The one time I tried the Wi-Fi, a page loaded."),
    ]
    :pool => [
      Line("I only saw the pool after dark, when it looked fine."),
      Line(
        "I never found the pool, and came to no harm.",
        second_stay: "I stayed clear of the pool, and came to no harm.",
      ),
    ]
    :lift => [
      Line("I took the lift twice and arrived both times."),
      Line("My room was on the ground floor, so the lift never trapped me."),
    ]
  }
}

// The thing had been mended, and the guest had read of it, or met it on their first stay. These are
// deadpan, since some guests are sorry about it.
pub fn absences(quirk: Quirk) -> List<Line> {
  match quirk {
    :towels => [
      Line("I came down at ten and there were loungers, with nothing on them."),
      Line("A porter guards the loungers all night. There wasn't a towel in sight."),
      Line("You can just walk up to a lounger and sit on it. Anyone can."),
    ]
    :pipes => [
      Line("The pipes made no sound all week."),
      Line("I turned on the tap and water came out. The plumbing had nothing to add."),
      Line("Seven nights, and not a murmur from the radiator."),
    ]
    :gulls => [
      Line("There is a hawk on the roof, and not a gull for miles."),
      Line("I ate an entire sausage outdoors. No gull came."),
      Line("Breakfast was on my plate, and then it was in me. No gulls were involved."),
    ]
    :wifi => [
      Line("The Wi-Fi connected at once, and 412 emails arrived."),
      Line("There is a full signal everywhere, even in the bath."),
      Line("The Wi-Fi works. My manager was able to reach me throughout."),
    ]
    :pool => [
      Line("The pool is blue, and has nothing in it but water."),
      Line("I could see the bottom of the pool. It's tiled."),
      Line("The pool smells of chlorine. I was the only thing living in it."),
    ]
    :lift => [
      Line("The lift went up, and later it came down."),
      Line("The lift takes nine seconds. I didn't get to know anybody."),
      Line("I pressed 2 in the lift and was taken to the second floor."),
    ]
  }
}

// The thing had been mended, and the guest had read nothing of it. They don't know that it was ever
// faulty, so they can tell only of what's there, and not of what's gone.
pub fn comforts(quirk: Quirk) -> List<Line> {
  match quirk {
    :towels => [
      Line("I strolled down at ten and had my pick of the loungers."),
      Line("A porter stands by the loungers all night, which I thought very grand."),
      Line("I lay on a lounger from breakfast until tea, and turned over once."),
    ]
    :pipes => [
      Line("The plumbing is brand new. I had four baths in a day."),
      Line("The radiator was warm, and I slept like a pudding."),
      Line("Such shiny pipes. I took a photograph."),
    ]
    :gulls => [
      Line("There is a hawk on the roof. It watched over my breakfast like an uncle."),
      Line("I had a sausage on the terrace, and a hawk nodded to me."),
      Line("A hawk presides at breakfast. I sat up straight and finished my egg."),
    ]
    :wifi => [
      Line("The Wi-Fi connected at once, and I watched a film about otters."),
      Line("The Wi-Fi is so quick that I did my tax return for fun."),
      Line("Five bars of signal on the terrace. I rang everybody."),
    ]
    :pool => [
      Line("The pool is a lovely blue. I did forty lengths."),
      Line("I floated in the pool until I went wrinkly."),
      Line("The pool has very good tiles. I went down twice to look."),
    ]
    :lift => [
      Line("The lift is very smooth. I rode it for pleasure."),
      Line("The lift has a mirror in which I look well."),
      Line("I pressed 2 in the lift, and was there before I had finished pressing."),
    ]
  }
}
