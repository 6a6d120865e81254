// What a guest can have been through. Each line is about its own quirk alone, and says nothing of
// what the guest had read, so it suits anyone that its list's comment describes.
// To add or change a line, follow the steps in proofreading.tests.
import ../rules/quirks { Quirk }

// The guest ran into the thing, and minded.
pub fn ordeals(quirk: Quirk) -> List<Text> {
  match quirk {
    :towels => [
      "Came down at six and every lounger had a towel on it. NOBODY WAS THERE. Just towels.",
      "I spent a week sunbathing upright, beside twelve towels having a lovely time.",
      "I moved one towel four inches. Next morning there was a towel on my car.",
      "Set an alarm for five. The towels were already out, and had dew on them.",
      "I got a lounger on Thursday, stood up to sneeze, and there was a towel on it.",
      "Who is putting out the towels? I watched the terrace all night. I blinked ONCE.",
      "The same towel held the best lounger for seven days. It has a better tan than I do.",
      "We ended up lying in the car park, and by Wednesday there was a towel there too.",
    ]
    :pipes => [
      "The pipes groan from midnight until four, like a cow receiving bad news.",
      "Somebody upstairs ran a tap and our radiator screamed.",
      "The plumbing knocks all night. I shouted at it and it stopped, which was worse.",
      "I slept nine hours in total. The pipes did not sleep at all.",
      "At 3 a.m. the pipes quite clearly said my name.",
      "Imagine a tuba falling slowly down a well. That is the plumbing, nightly.",
      "I wore earplugs, but you hear the pipes mainly through your teeth.",
      "The radiator sobbed until dawn. I ended up comforting it.",
    ]
    :gulls => [
      "A gull took my sausage, then came back for the fork.",
      "I was mugged at breakfast by a gull the size of a spaniel.",
      "The gulls work in pairs. One asks you the time.",
      "Seven breakfasts were served to me and a gull ate all seven.",
      "A gull stood in my beans and maintained eye contact.",
      "I ate my toast under the table. There was a gull under the table.",
      "The waiter now hands the kippers straight to the gulls, to save time.",
      "A gull has my reading glasses. I have seen it wearing them.",
    ]
    :wifi => [
      "The Wi-Fi password is forty characters long and leads nowhere.",
      "I got one bar of signal by standing in the wardrobe. It was a French signal.",
      "I sent an email on Sunday and got home before it did.",
      "Asked for the Wi-Fi and was brought an encyclopedia, volumes A to F.",
      "With no Wi-Fi I was forced to look at a jigsaw.",
      "I followed the Wi-Fi cable. It goes into a plant pot.",
      "The weather forecast finally loaded over the Wi-Fi on Friday. It was for Monday.",
      "No signal whatsoever. My sister reported me missing.",
    ]
    :pool => [
      "The pool is the color and thickness of pea soup.",
      "Something in the deep end held my hand.",
      "I dropped a coin in the pool and it stayed on top.",
      "I went into the pool blond.",
      "There are more frogs in the pool than there is pool.",
      "I did one length of the pool and came out with a newt in my costume.",
      "I mistook the pool for the lawn. Briefly.",
      "The pool has reeds. The pool has a smell. On Tuesday the pool had a wave of its own.",
    ]
    :lift => [
      "Stuck in the lift for three hours with a man who sells guttering.",
      "I saw most of my holiday from between the first and second floors, in the lift.",
      "The lift stopped, sighed, and turned its own light off.",
      "I pressed the alarm in the lift and it played Greensleeves.",
      "Got into the lift after lunch on Monday. Missed dinner.",
      "Somebody has scratched a tally on the wall of the lift. I added to it.",
      "Trapped in the lift so long that housekeeping slid a mint under the door.",
      "The lift has a chair and a bucket in it. I soon learned why.",
    ]
  }
}

// The guest ran into the thing, and was glad.
pub fn joys(quirk: Quirk) -> List<Text> {
  match quirk {
    :towels => [
      "Towel down at 4:52, a personal best, and I still only came fourth.",
      "I took lounger three with an overarm throw from the fire escape. Never sat on it. That isn't the point.",
      "Head torches, bare feet, the snap of a towel in the dark. I have never felt so alive.",
      "Beaten to the last lounger by a woman of eighty. We shook hands. I'll be back.",
      "By Wednesday I was sleeping in my sandals with the towel pre-rolled.",
      "The standard of towel work here is the highest I have seen outside Majorca.",
      "Two loungers by 4:30, and then the whole day free to think about tomorrow's.",
      "I went out at three to be safe. There was already one towel. Whoever you are: respect.",
      "A photo finish for the lounger by the bins. Both towels are with the stewards.",
      "I dampen my towel for extra distance. Here, at last, nobody asked me why.",
    ]
    :pipes => [
      "The pipes began at midnight exactly. I asked if anyone was there, and got two knocks and a gurgle.",
      "Six hours of moaning from the radiator, all on tape. Played backward, it is a complaint about the soup.",
      "A cold spot, a long wail from the plumbing, and then brown water. Textbook.",
      "I sat up with the pipes every night. I believe we have become close.",
      "I have slept in nine castles and heard nothing like this radiator.",
      "The pipes knocked out what I am almost sure was my late aunt's phone number.",
      "Something in the plumbing is very unhappy, and I could listen to it for ever.",
      "I said goodnight to the radiator, and it said something back.",
    ]
    :gulls => [
      "A third-winter herring gull took a sausage from my actual mouth. What a privilege.",
      "Forty-one gulls before the toast had come. I wept into my notebook.",
      "A great black-backed gull stood on my head for most of breakfast. I didn't dare breathe.",
      "I have lain in marshes for days to get half as close as that gull got to my egg.",
      "Lost five pounds in weight and gained nine hundred photographs of gulls.",
      "The big gull, whom I call Gerald, bit me on Tuesday. I hope it scars.",
      "I ordered the kippers purely as bait. The gulls were magnificent.",
      "Watched a gull open a miniature marmalade. I am writing a paper.",
    ]
    :wifi => [
      "No Wi-Fi, no signal. I missed eleven meetings and saw a cloud.",
      "On the third day without email, my eyelid stopped twitching.",
      "I may have been sacked. With no signal there is simply no way to know. Bliss.",
      "With no Wi-Fi I read a whole book. It was about tractors. I cried.",
      "My phone searched for a signal until it died. We buried it on the beach.",
      "A week with no internet. I have remembered my middle name.",
      "Without Wi-Fi I had a thought, all the way through, from one end to the other.",
      "I held my phone up, saw no signal, and slept for nineteen hours.",
    ]
    :pool => [
      "The pool is alive in every sense. I swam with a newt, as an equal.",
      "Eleven degrees, no visibility, and a frog on each shoulder. The finest pool in England.",
      "I came out of the pool entirely green and have told everyone I know.",
      "You don't so much swim in the pool as part it. Glorious.",
      "Swallowed some of the pool on Monday and haven't needed lunch since.",
      "I lay in the pool so long that a frog laid spawn in my hat. An honor.",
      "Proper silt in the deep end. You can't fake that.",
      "The pool cured my shoulder and gave me something else. No regrets.",
    ]
    :lift => [
      "The lift stuck for two hours. Reader, I am marrying the other passenger.",
      "Stuck in the lift with a widowed dentist and one mint. We shared the mint.",
      "When the fire brigade opened the lift, we asked for five more minutes.",
      "I rode the lift all week until it stuck with the right person in it.",
      "The lift stopped, the bulb flickered, and somebody's hand found mine. I never got a name.",
      "Three hours in the lift with a stranger. It's the longest anyone has listened to me.",
      "I entered the lift single and left it with a shared dog.",
      "The lift stuck with only me in it, and do you know, we got on very well.",
    ]
  }
}

// The thing was faulty, and the guest had read of it, but happened never to run into it.
pub fn escapes(quirk: Quirk) -> List<Text> {
  match quirk {
    :towels => [
      "It rained whenever I was up, so I never went near the loungers.",
      "I spent my days on the beach, and had no trouble with towels.",
    ]
    :pipes => [
      "I never heard the pipes, though I do take my hearing aid out.",
      "My room was in the annexe, and the pipes didn't wake me once.",
    ]
    :gulls => [
      "I slept through breakfast, and was not attacked by any gull.",
      "I had the muesli, and no gull so much as looked at it.",
    ]
    :wifi => [
      "I forgot my charger, so the Wi-Fi gave me no trouble.",
      "The one time I tried the Wi-Fi, a page loaded.",
    ]
    :pool => [
      "I only saw the pool after dark, when it looked fine.",
      "I never found the pool, and came to no harm.",
    ]
    :lift => [
      "I took the lift twice and arrived both times.",
      "My room was on the ground floor, so the lift never trapped me.",
    ]
  }
}

// The thing had been mended, and the guest had read of it, or met it on their first stay. These are
// deadpan, since some guests are sorry about it.
pub fn absences(quirk: Quirk) -> List<Text> {
  match quirk {
    :towels => [
      "I came down at ten and there were loungers, with nothing on them.",
      "A porter guards the loungers all night. There wasn't a towel in sight.",
      "You can just walk up to a lounger and sit on it. Anyone can.",
    ]
    :pipes => [
      "The pipes made no sound all week.",
      "I turned on the tap and water came out. The plumbing had nothing to add.",
      "Seven nights, and not a murmur from the radiator.",
    ]
    :gulls => [
      "There is a hawk on the roof, and not a gull for miles.",
      "I ate an entire sausage outdoors. No gull came.",
      "Breakfast was on my plate, and then it was in me. No gulls were involved.",
    ]
    :wifi => [
      "The Wi-Fi connected at once, and 412 emails arrived.",
      "There is a full signal everywhere, even in the bath.",
      "The Wi-Fi works. My manager was able to reach me throughout.",
    ]
    :pool => [
      "The pool is blue, and has nothing in it but water.",
      "I could see the bottom of the pool. It's tiled.",
      "The pool smells of chlorine. I was the only thing living in it.",
    ]
    :lift => [
      "The lift went up, and later it came down.",
      "The lift takes nine seconds. I didn't get to know anybody.",
      "I pressed 2 in the lift and was taken to the second floor.",
    ]
  }
}

// The thing had been mended, and the guest had read nothing of it. They don't know that it was ever
// faulty, so they can tell only of what's there, and not of what's gone.
pub fn comforts(quirk: Quirk) -> List<Text> {
  match quirk {
    :towels => [
      "I strolled down at ten and had my pick of the loungers.",
      "A porter stands by the loungers all night, which I thought very grand.",
      "I lay on a lounger from breakfast until tea, and turned over once.",
    ]
    :pipes => [
      "The plumbing is brand new. I had four baths in a day.",
      "The radiator was warm, and I slept like a pudding.",
      "Such shiny pipes. I took a photograph.",
    ]
    :gulls => [
      "There is a hawk on the roof. It watched over my breakfast like an uncle.",
      "I had a sausage on the terrace, and a hawk nodded to me.",
      "A hawk presides at breakfast. I sat up straight and finished my egg.",
    ]
    :wifi => [
      "The Wi-Fi connected at once, and I watched a film about otters.",
      "The Wi-Fi is so quick that I did my tax return for fun.",
      "Five bars of signal on the terrace. I rang everybody.",
    ]
    :pool => [
      "The pool is a lovely blue. I did forty lengths.",
      "I floated in the pool until I went wrinkly.",
      "The pool has very good tiles. I went down twice to look.",
    ]
    :lift => [
      "The lift is very smooth. I rode it for pleasure.",
      "The lift has a mirror in which I look well.",
      "I pressed 2 in the lift, and was there before I had finished pressing.",
    ]
  }
}
