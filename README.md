# The Management Replies

You own the Hotel Splendide, and somebody is putting towels on all the loungers before dawn. You
can barely afford repairs, but you can answer your reviews.

Each week, reply to up to three of them. You can apologize, deny it, promise a fix, or call it a
tradition and give it a name. Then press **Take bookings**. Readers see your six newest replies and
book by them, and the guests review their stay against what they were led to expect. Replies wear
out, and the people that you answer may come back to hold you to it. After twelve weeks the hotel
gets one of twelve plaques, for whatever it has become. **Verified stay**, on any review, shows what
its author was told and what they found.

    stet run --watch    # serves the page at http://127.0.0.1:8080
    stet test           # runs the tests, some of them in Chromium
    stet prove          # proves the claims
    stet release        # writes the site to site/dist

It's written in Stet, whose pages are experimental. It has only been tried in Chromium.

## Replies wear out, and guests come back

These rules came with the third edition. A summer that began earlier has none of them.

- A reply is on show for three Saturdays at most, counting the one when it's posted.
- A guest whose first review you answer reads the page once more, two Saturdays after your reply,
  if bookings are still being taken. They're extra to that day's readers, and first in the queue, in
  the order of your replies. They book or stay away by the usual rule.
- If they come back, they go looking for the subject of your reply, and run into it unless it's
  mended. They remember that reply even if it's off show, though a newer one on the subject wins.
- They write a second review, on top of the four by new guests. It opens by comparing the two stays,
  and a remark on that subject counts as its strongest. Both reviews count, and each can be answered.
- They don't go by the other replies that they read for their first stay. So their second review and
  its Verified stay speak of this stay alone, and never as if they hadn't been told before.
- They get their £100 back if they run into that subject, aren't fond of it, and were told that all
  was well or read an old promise about it. Nobody else gets a refund.

In every summer, the plaque stays hidden until the last week's report is closed. Starting a new
summer always asks first, since the reviews are lost, though the plaques are kept.

## Naming a tradition

These rules are the same in the reply form and in Rename.

- Spaces of any width at a name's ends are dropped. What's left can't be blank, and has 32 letters
  at most.
- A *letter* is whatever looks like one character, which Unicode calls a grapheme. A space or a mark
  inside the name is one. So is a letter with its accents, a flag, or an emoji such as 🏖, however
  many code points it takes.
- A name that's too long is never cut short. It can't be saved or posted, and the form says how many
  letters it has.

## Renaming a tradition

This works in every summer, whichever edition it began with, until the hotel closes for the winter.

- Each tradition on show has a **Rename** button. The new name follows the rules above.
- Saving renames all of this summer's traditions on that subject, on show or not. It's free, spends
  no reply, and can't be taken back except by renaming again.
- A renamed reply keeps its date, its place and its last Saturday, and today's can be taken back.
- The next tradition on that subject starts with the new name. Giving it another renames nothing.
- Guests take up the new name from the next bookings on. Those who have already stayed never read
  it, so their reviews, their Verified stay and the register keep the name that they did read.
- A guest who comes back reads the new name if their reply is still on show. If it isn't, they
  remember it as it stood when bookings were taken on the day that it was posted.

## A save that can't be read

- The page says so, suggests a reload, and makes no move until the save can be read. Meanwhile it
  shows the last summer that it could read, or else a first day.
- **Start afresh** is the way out, if the save is damaged. After a yes, it begins a new summer with
  no plaques. The old text is kept in the browser, under the key "diary.unread".
- A yes gives up only the save that was asked about. If another tab has replaced that, nothing is
  done, and the page says so.
- **A tab that's still running a version from before this rule can't be helped,** so reload it after
  an update. It calls a save that it can't read a new game, and its next move overwrites that save
  and its plaques, leaving a copy under "diary.unread". It can't read a later edition, a kind of
  move that it doesn't know, or a name of over 32 code points. A move in a tab of the first edition
  may also turn a newer summer into one of the first edition.

## The rules that it keeps

The proofs are about the game behind the page. What the page draws from it is only tested. Below, a
*remark* is what a review says about one subject, and a *move* is a reply, a repair or a renaming.
The save holds your moves, and the page replays the summer from them.

**Each review comes from a guest who stayed, and mentions only what they read or experienced.**
- Proved: every review is of a stay in that week, and no stay has two. Putting the reviews into
  words adds none and drops none. Each remark is about something that happened in that stay. It goes
  by the newest reply that the guest read on that subject, under the name that they read. Nobody
  runs into a fault before it begins or after it's mended, or finds a repair that wasn't made.
- Proved: a guest's reaction fits what they read and met. Only someone who read a denial and then
  met the fault feels lied to, and only someone who read a promise and found a repair is impressed.
  `is_warranted`, in rules/reviews.stet, has all fourteen reactions. The score comes only from the
  review's reactions and how strongly the guest feels, and no subject counts twice. A guest leaves
  out a fault that they met only if their review already has three remarks.
- Only tested: that the sentences say what the remark does, and no more. Every line is written out
  for every kind of stay, and searched for words that give away a reply, a repair or another fault.
  A guest who never read of a fault, and came after it was mended, mustn't notice that it's gone.
  A list of words can't catch every hint, so a test also fails whenever a line changes, until
  someone has proofread it. That test is in words/proofreading.tests, and says how.
- Only tested: that each card has its own review's words, and that Verified stay is true to it.

**Nobody stays twice unless you answered their review two Saturdays before, and nobody stays three
times.**
- Proved: both of those. Everyone whose first review was answered two Saturdays before does look
  again if bookings are still being taken, and is the same person, with the same tastes and luck.
  Nobody looks again in a summer of the first or second edition.
- Only tested: that they queue in the order of your replies, and what the form, the list and the
  week's report say about them.

**A second review mentions only what its guest read or experienced, and is true to their first.**
- Proved: all that's proved of a first review's remarks and score. A returning guest has read what
  was on show and the reply to their own review, and nothing else. They remember the date, the
  findings and the stars of their own first stay. They run into the subject of their reply unless
  it's mended, and a remark on it comes first. If their reply is a tradition that's still on show,
  they know its present name. If it's off show, they know the name from the day that it was posted.
- Proved: a guest is refunded if their second review has them lied to, or let down by an old
  promise, about the subject of their reply. Nobody else is.
- Only tested: that the opening recalls that memory and compares the stars rightly, that no line
  treats the stay as a first visit, and that each refund comes out of the till. The lines are
  searched and proofread as a first review's are.
- Only tested, in the same way: that nothing in a second review, its title or its Verified stay says
  or suggests that the guest had never been told something.

**Guests book according to their own tastes and the replies visible that day.**
- Proved: the rooms go to the first ten in the queue who would book. The queue is those who look
  again, and then the new readers. Each decides by their tastes and the replies on show alone, and
  never by a reply that they only remember. Everyone who comes back reviews, and so do the first
  four new guests.
- Proved: the replies on show are the six newest that have been posted and haven't worn out. Nothing
  that's posted or renamed later changes what that day's readers saw.
- Only tested: the decision itself, which is how far each reply moves each reader and how much is
  enough. So are the forecast, that the page's list of replies on show is those six, and that
  nothing the owner does changes the new readers, apart from how many there are.

**The rating is the correctly rounded average of all posted scores.**
- Proved: the rating is that average to the nearest tenth, with a tie going up, and its digits are
  written correctly.
- Only tested: that the page draws this rating in the listing, the week's report, the chart, the
  ranking and the plaque, and the same scores on its cards.

**What has been posted stays posted,** until you start a new summer.
- Proved: nothing that you do changes an earlier week's readers, guests, reviews or scores, or the
  names that those guests read. Nothing changes an earlier day's replies either, except that
  renaming changes the names of traditions.
- Proved: a move that's accepted takes effect, and taking one back leaves the day's other moves in
  order. Taking bookings adds one week, until autumn. Every save that can be read replays without a
  crash, even one that was edited by hand.
- Proved: a press is refused if the save has moved on to another day or summer since it was asked
  for.
- Only tested: that a review's words stay the same, that a press asks for the day that the page was
  showing, and that the page saves just what these rules allow. All saving goes through `record` or
  `replace_unreadable_save` in game.stet, which the compiler checks.

**Nothing replaces a summer, finished or not, or a save that can't be read, without your yes.**
- Proved: nothing on the page starts a new summer, or starts afresh, without a yes to a question. No
  other press is saved unless `check_save_or_warn`, in game.stet, has passed the save since that press.
- Only tested: that this function answers rightly, even in a tab that missed the news of a save,
  what each question says, and that a yes gives up no save but the one that was asked about.

**Renaming never changes who books, a score, the till or the plaque, or any other reply.**
- Proved: a renaming is accepted until autumn. It gives the name to every tradition on its subject,
  changes nothing else about them, and leaves every other reply as it was. It leaves the weeks so
  far, the till, the replies left and what the hotel is known for as they were. No name has a say in
  which replies are on show, in whether a reader would book, or in what a guest expects.
- Only tested: that the rest of the summer then has the same guests, scores, till and plaque, by
  playing generated summers with and without renamings. So are the dialog, the name that the next
  tradition starts with, and where the page shows each name.

**An update never changes a saved summer's guests, scores, till or plaque, and never takes a plaque
off the shelf.** A summer is played to its end under the edition of the rules that it began with.
A first visit and every new summer get the newest. Only a correction to wording may reach an old
summer. To change a rule, add an edition, as rules/editions.stet says.
- Proved: a save keeps its edition until you start a new summer. A new game or a new summer has the
  newest. No move and no new summer loses a plaque from a save that can be read, and a new summer
  keeps the one just won. No proof compares one version of the page with another.
- Only tested: that a reload keeps the edition, that a save which names none gets the first, and
  that each edition still plays as it did. Tests keep four old saves, and for each edition, digests
  of 88 whole summers and of 24 more with every week's "Guestimate says" line.
- A tab that's still running an earlier version can break this rule, as "A save that can't be read"
  says.

**The hotel is known as one where things work only by the votes of guests who found something
mended.** A remark counts toward that plaque, and that "Guestimate says" line, only if its guest
found the thing mended after reading a promise or a denial about it. If they read a denial and
merely missed the fault, their review votes by its next strongest remark that suggests a reputation.
Only a summer that began under the first edition counts those guests toward this plaque.
- Proved, after the first edition: a remark counts toward it only if its guest found the thing
  mended after a promise or a denial. The hotel is known for it only if at least five of the sixteen
  latest reviews have such a remark, and never if nothing has been mended.
- Only tested: that it can be won, the rest of the vote, and that the page shows the winner.

**Nobody is mistaken for anyone else.**
- Proved: no two of a summer's guests have the same full name. Each reply answers a review that
  had been posted, about something that it mentions. No review gets two replies, and no day more
  than three. Until autumn, any reply within those limits is accepted, unless another tab has moved
  on.
- Only tested: that a guest's two reviews can each have a reply, and that the page puts each reply
  under its review, and each score in the register.

It's also proved that nothing is mended twice or with money that isn't in the till. For a guest
who minds a fault and runs into it, no reply earns more points than an apology, or fewer than a
denial.

The proofs take their numbers from the code, so only tests check that there are ten rooms, six
replies on show, three replies a week, and so on. They also take Stet's own libraries as given.
Everything else is only tested, including the till's sums, how many points make each star, how a
typed name is tidied and counted, the browser's storage, and who wins the other plaques.

## Choices where the brief is silent

- The game moves a week at a time. Guests book and arrive on Saturday, and the first four new ones
  review.
- The hotel's rank sets how many new people read the page, from 48 to 80. It has no say in what any
  one of them decides, and nor have the reviews, or repairs that no reply mentions.
- A review gets one reply, about one thing that it mentions. A reply or a repair can be taken back
  until bookings are taken.
- Every visible reply counts toward a booking. But a guest goes by the newest that they read on a
  subject, even if an older one persuaded them to book.
- A reply's last Saturday is always two weeks after it's posted, so one from 18 September gives
  2 October, though the season has ended by then.
- A returning guest who remembers a promise counts it as an old one, even if you've promised again.
- The week's report counts those who looked again among its readers. Autumn's count of guests has
  each person once, while the register and the chart have every stay.
- A report opens at its top. Its button has the focus, even if that's out of sight below, so Enter
  closes it.
- While the last report is open, the "Guestimate says" line is held back too, since it has the
  plaque's words. A reload closes the report, and so shows the plaque.
- A hotel that's overdrawn in autumn goes to the bank, however well it's loved.
- Everyone's first summer has the same readers, and later ones are random.
- A reply that's being written isn't saved. A name that's been typed lasts until its tradition is
  posted or canceled, and while the form is open the browser asks before a reload loses it.
- A renaming replaces a name that was typed for that subject and left behind, but not one that's
  typed in the open form. It outlasts taking back the reply on which Rename was pressed.
- The list of who will look again has each reply under its present name.
- A press does nothing, and says so, if another tab has passed the week or begun a new summer.

## Limits

- A renaming in another tab doesn't replace a name that's in this tab's open form, or was typed here
  and left behind.
- Start afresh can't replace a damaged save while the browser's storage is full.
- On a screen 320 pixels wide, Take bookings runs a little off the edge late in the summer. On any
  screen, a long "Fell for" can push the register's Stars out of sight to the right.

## The code

It's all in site/src.

| | |
|-|-|
| rules/ | The game and its claims, with no vars or views. Start at season.stet |
| words/ | The text of the replies, the reviews and the plaques |
| game.stet, drafting.stet | The saved game, and the reply that's being written |
| views/, picture/ | The page, and the SVG picture of the hotel |

The page uses Stet's look, icons, tabs, dialogs, toasts, tooltips and data table. It leaves out
`avatar`, since a drawn face can show a guest's kind and mood where initials can't. The town's
ranking is a plain numbered list and not a data table, since its order is all that it has to say.
So is the list of who will look again, which has nine rows at most and sits in the narrow column.
