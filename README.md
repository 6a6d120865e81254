# The Management Replies

You own the Hotel Splendide, and somebody is putting towels on all the loungers before dawn. You can
barely afford repairs, but you can answer your reviews. Your replies decide who books next and what
they expect to find. After twelve weeks, the hotel gets a plaque for whatever it has become.

It's a web page, written in Stet.

    stet run --watch    # serves the page at http://127.0.0.1:8080
    stet test           # runs the tests, some of them in Chromium
    stet prove          # proves the claims
    stet release        # writes the site to site/dist

## A first week

It's 3 July, with a rating of 1.8 and £600 in the till.

1. Under Len Okafor's review, press **Call it a tradition**, and then **Post reply**. Do the same
   for Rosalind Pickering, then Gareth Zielinski.
2. Press **Take bookings**. The report says "52 people read your page, and 12 wanted your 10 rooms",
   with a profit of £300 and a rating of 1.8 → 2.8.
3. Press **Read the reviews**. The till has £900, and Ingrid Vance has given you four stars, under
   the title "The Wimbledon of towels".

## The rules

A summer opens with four reviews and £600, and has twelve Saturdays. On each, you make your *moves*,
which are replies, repairs and renamings, and then you take bookings. Until you do, you can take
back that day's replies and repairs.

### Replying

- You can answer three reviews a week. A review gets one reply, about one thing that it mentions.
  You can apologize, deny it, promise a fix, or call it a tradition.
- Readers see your six newest replies, which are *on show*. A reply wears out after three Saturdays,
  counting the one when it's posted. Its last Saturday may fall after the season's end, as 2 October
  does.
- A reply that you're writing isn't saved. A name that you've typed lasts until its tradition is
  posted or canceled, and while the form is open the browser asks before a reload loses it.

### Naming a tradition

- Spaces of any width at a name's ends are dropped. What's left can't be blank, and has 32 letters
  at most. A longer name is never cut short. It's refused, and the form says how long it is.
- A *letter* is whatever looks like one character, which Unicode calls a grapheme. A space or a mark
  is one. So is a letter with its accents, a flag, or an emoji such as 🏖.
- The next tradition on a subject starts with its latest name. Giving it another renames nothing.

### Taking bookings

- The rating is the average of all posted scores, to the nearest tenth, with a tie going up. It
  ranks you among the town's nine places to stay, and your rank brings from 48 to 80 new readers.
  Everyone's first summer has the same readers, and later ones are random.
- Each reader decides by their own tastes and by every reply on show. The rank has no say in that,
  and nor have the reviews, or repairs that no reply mentions.
- The first ten who want a room get one, and arrive that day. Each pays £100, and the week's bills
  are £700.
- The week's report opens at its top. Its button has the focus even when it's out of sight, so Enter
  closes it.

### Reviews

- The first four new guests write reviews. A review has up to three *remarks*, each about one
  subject, with the strongest first.
- A guest judges what they find against the newest reply that they read about it, even if an older
  one persuaded them to book. A promise counts as *old* if they read any on that subject from an
  earlier Saturday.
- **Verified stay**, on any review, shows what its author was told and what they found.

### Repairs

You can mend a fault once a review has mentioned it, if the till has the money. It stays mended.

| Fault | Begins | Repair | Loved by |
|-|-|-|-|
| The towels | Before you arrive | £800 | Early risers |
| The pipes | Before you arrive | £1,200 | Ghost hunters |
| The gulls | 3 July | £500 | Birdwatchers |
| The Wi-Fi | 10 July | £700 | Burnt-out executives |
| The pool | 24 July | £1,000 | Wild swimmers |
| The lift | 7 August | £1,400 | Hopeless romantics |

### Guests who come back

- A guest whose first review you answer looks again two Saturdays later, if bookings are still being
  taken. They're extra to that day's readers, and first in the queue, in the order of your replies.
  They decide as anyone does, and the report counts them as readers.
- If they come back, they go looking for the subject of your reply, and run into it unless it's
  mended. They remember that reply even if it's off show, though a newer one on the subject wins. A
  promise that they remember is old, even if you've promised again.
- They don't go by the other replies that they read for their first stay. So their second review and
  its Verified stay go by this stay alone, but never speak as if they hadn't been told before.
- Their review is on top of the usual four. It opens by comparing the two stays, and a remark on
  that subject counts as its strongest. Both reviews count, and each can be answered.
- They get their £100 back if they run into that subject, aren't fond of it, and were told that all
  was well or read an old promise about it. Nobody else gets a refund.

### Renaming a tradition

- Until the hotel closes, each tradition on show has a **Rename** button. The new name follows the
  same rules, and goes to all of this summer's traditions on that subject, on show or not.
- Renaming is free and spends no reply. Each reply keeps its date, its place and its last Saturday.
  Only another renaming undoes it, even if you take back the reply on which you pressed Rename.
- The new name replaces one that you typed for that subject and left behind, but not one that's
  typed in the open form. The list of who will look again has it too.
- Guests take it up from the next bookings on. Past guests' reviews, their Verified stay and the
  register keep the name that they read.
- A guest who comes back reads the new name if their reply is still on show. Otherwise they remember
  the name that it had when bookings were taken on the day that it was posted.

### The plaque

The sixteen latest reviews vote on what the hotel is known for, which the "Guestimate says" line
shows all summer. Each votes by its strongest remark that fits a row of this table. The plaque with
the most votes wins if it has at least five, and is yours in autumn. A tie goes to the one with the
oldest vote.

| Plaque | A remark votes for it if its guest |
|-|-|
| One for each of the six faults | Loves that fault, read that it's a tradition, met it, and gave four stars or more. This vote counts twice |
| Every bit as bad as it says it is | Read an apology, met the fault, and minded |
| Flawless, according to the management | Read a denial, met the fault, and minded |
| Always about to be lovely | Read a promise, met the fault, and minded |
| A hotel where things, alarmingly, work | Read a promise or a denial, found the fault mended, and wasn't fond of it |

- If nothing has five votes, it's "A hotel, with rooms, near the sea". A hotel that's overdrawn in
  autumn goes to the bank as "An exciting opportunity for flats", however well it's loved.
- While the last report is open, the plaque and the "Guestimate says" line are held back. A reload
  closes the report.
- Autumn's count of guests has each person once, while the register and the chart have every stay.
- Starting a new summer always asks first, since the reviews are lost. You keep your plaques.

### The save

- Your browser saves your moves, and the page replays the summer from them. If another tab has
  passed the week or begun a new summer, a press does nothing, and says so.
- If the page can't read the save, it says so, suggests a reload, and makes no move until it can.
  Meanwhile it shows the last summer that it could read, or else a first day.
- **Start afresh** is the way out of a damaged save. After a yes, it begins a new summer with no
  plaques, and keeps the old text in the browser under "diary.unread". If another tab has replaced
  the save meanwhile, it does nothing, and says so.

### Older editions

An *edition* is a version of the rules, and those above are the third. A summer is played to its end
under the edition that it began with, so an update never changes its guests, scores, till or plaque,
and never takes a plaque off the shelf. Only a correction to wording may reach it. A first visit and
every new summer get the newest edition.

- The second edition is the same, renaming included, except that replies last until newer ones push
  them off show, and nobody looks again.
- The first is like the second, except that a guest who read a denial and merely missed the fault
  also votes that things work. A save that names no edition is of the first.

## What is proved, and what is only tested

The proofs are about the game behind the page. They trust Stet's libraries, and take their numbers
from the code, so only tests check that there are ten rooms, and so on.

**Each review comes from a guest who stayed, and mentions only what they read or experienced.**
- Proved: every review is of a stay in that week, and no stay has two. Putting them into words adds
  none and drops none. Each remark is about something in that stay, and goes by the newest reply
  that the guest read on it, under the name that they read. Nobody meets a fault before it begins or
  after it's mended, or finds a repair that wasn't made.
- Proved: each reaction fits what the guest read and met, as `is_warranted` in reviews.stet spells
  out. The score comes only from those reactions and how strongly the guest feels, and no subject
  counts twice. A fault that they met is left out only if the review is full. If they mind it, no
  reply earns more points than an apology, or fewer than a denial.
- Only tested: that the sentences say no more than the remark does. Every line is searched for words
  that its guest couldn't know to use. That can miss a hint, so any changed line also fails a test
  until it's proofread.

**Guests book according to their own tastes and the replies visible that day.**
- Proved: the rooms go to the first ten in the queue who would book, by their tastes and the replies
  on show alone, and never by one that they only remember. Everyone who comes back reviews, and so
  do the first four new guests. The replies on show are the six newest that haven't worn out.
- Only tested: how far each reply moves each reader and how much is enough, the forecast, and that
  nothing you do changes the new readers, apart from how many there are.

**The rating is the correctly rounded average of all posted scores.** That's proved, and so is how
its digits are written.

**Nobody stays twice unless you answered them two Saturdays before, and nobody stays three times.**
- Proved: both of those. Everyone who is due does look again, with the same tastes and luck, and
  nobody does in an older edition.
- Proved: a returning guest has read just what was on show and their own reply, under the name that
  the rules give. They remember their first stay's date, findings and stars. They run into their
  reply's subject unless it's mended, and a remark on it comes first. They're refunded just when
  their review has them lied to about it, or let down by an old promise.
- Only tested: their order in the queue, that refunds come out of the till, and that a second
  review's words and its Verified stay are true to both stays.

**Nobody is mistaken for anyone else, and no move breaks the rules.**
- Proved: no two of a summer's guests share a full name. Each reply answers a posted review, about
  something that it mentions. No review gets two, and no day more than three. Until autumn, any
  reply within those limits is accepted, unless another tab has moved on. Nothing is mended twice,
  or with money that isn't in the till.
- Only tested: that a guest's two reviews can each have a reply.

**What has been posted stays posted, until you start a new summer.**
- Proved: nothing that you do changes an earlier week's readers, what they saw, or its guests,
  reviews or scores. Earlier replies don't change either, apart from a renaming's names.
- Proved: an accepted move takes effect, and taking one back leaves the others in order. Taking
  bookings adds one week, until autumn. A press is refused if the save has moved on to another day
  or summer. Every readable save replays without a crash, even one that was edited by hand.
- Only tested: that a review's words stay the same, that a press asks for the day that the page was
  showing, and that the page saves just what the rules allow. The compiler checks that all saving
  goes through `record` or `replace_unreadable_save`, in game.stet.

**Renaming never changes who books, a score, the till or the plaque.**
- Proved: a renaming is accepted until autumn, and names every tradition on its subject. It changes
  nothing else about any reply, nor the weeks so far, the till, the replies left or what the hotel
  is known for. No name has a say in what's on show, in who would book, or in what a guest expects.
- Only tested: that the rest of the summer then comes out the same, and which name a form offers.

**Only guests who found something mended can make the hotel known as one where things work.**
- Proved, after the first edition: it takes five of the sixteen latest reviews, each with a remark
  on a repair that followed a promise or a denial. It never happens if nothing has been mended.
- Only tested: that this plaque can be won, the rest of the vote, and who wins the others.

**Nothing replaces a summer, or a save that can't be read, without your yes.**
- Proved: nothing starts a new summer, or starts afresh, without a yes to a question. No other press
  is saved unless `check_save_or_warn`, in game.stet, has passed the save since that press.
- Only tested: that this function answers rightly, even in a tab that missed the news of a save,
  what each question says, and that a yes gives up only the save that was asked about.

**An update never changes a saved summer.**
- Proved: a save keeps its edition until you start a new summer, and a new game or summer has the
  newest. No move or new summer loses a plaque from a readable save, and a new summer keeps the one
  just won.
- Only tested: that a reload keeps the edition, and that each edition still plays as it did. No
  proof compares two versions, so tests keep old saves and digests of whole summers.

Everything else is only tested. That includes all that the page draws, the till's sums, the points
for each star, a name's trimming and counting, and the browser's storage.

## Limits

- Stet's pages are experimental, and this one has only been tried in Chromium.
- A renaming in another tab doesn't replace a name that's in this tab's open form, or was typed here
  and left behind.
- Start afresh can't replace a damaged save while the browser's storage is full.
- Reload any open tabs after an update. One that's running a version from before Start afresh calls
  a save that it can't read a new game. Its next move overwrites that save and its plaques, leaving
  a copy under "diary.unread". It can't read a later edition, a kind of move that it doesn't know,
  or a name of over 32 code points. A move in a tab of the first edition may also turn a newer
  summer into one of the first.
- On a screen 320 pixels wide, Take bookings runs a little off the edge late in the summer. On any
  screen, a long "Fell for" can push the register's Stars out of sight to the right.

## The code

It's all in site/src.

| Where | What's there |
|-|-|
| rules/ | The game and its claims. season.stet has a week, and diary.stet a replay. To change a rule, start at editions.stet |
| words/ | The text. To add a joke, start at proofreading.tests |
| game.stet, drafting.stet | The saved game, and the reply that's being written |
| views/, picture/ | The page, and the SVG picture of the hotel |
| owner.tests, readings.tests | The page tests' helpers |

The page uses Stet's look, icons, tabs, dialogs, toasts, tooltips and data table. It leaves out
`avatar`, since a drawn face can show a guest's kind and mood where initials can't. The town's
ranking has only its order to show, and the list of who will look again is short and narrow, so
neither is a data table.
