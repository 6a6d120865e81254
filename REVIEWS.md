# Reviews

## 9 January 2027, of 65cf9df

Three small bugs, all about a tradition's name, and two things for the owner to decide. I found
nothing wrong with the bookings, the scores, the rating or the till.

### What I tried

All of it was on the released page, in Chromium.
- Sixteen random summers of the second and third editions, with 480 replies, 197 renamings, 60
  take-backs, 26 repairs and some reloads. A separate model checked the replies on show, the names
  under the reviews and on the signs, what guests quote, how many look again, the till and the
  rating, and that no posted review changes. They always agreed.
- Odd names: Unicode spaces, emoji, control characters, quotes, "TOPIC PHRASE", and 32 Ws on a
  phone. Each save could be read after a reload.
- Double clicks on Rename, Save, Take back and Pay, a held Enter, and Escape in an input method.
- Two tabs, a week that passes under an open Rename dialog, full storage, and a tab that's still
  running the version before renaming.

### Bugs, worst first

Each begins in a new game, on 3 July.

**1. A renaming in another tab doesn't reach the next tradition.**
- Input: in tab A, call the towels a tradition to Len Okafor. Begin one to Gareth Zielinski, type
  "The Scramble", switch to Apologize, and post that. In tab B, rename Len's "The Towel Derby". In
  tab A, which now shows that name, press "Call it a tradition" under Rosalind Pickering's review.
- Right: the field holds "The Towel Derby", as it does if the renaming is made in tab A. The ticket
  says that the next tradition starts with the new name, and the README that a renaming replaces a
  name that was typed and left behind.
- Seen: it holds "The Scramble". Likewise, a tradition's form that's open in tab A, with nothing
  typed in it, keeps the name from before the renaming.

**2. A name of 32 letters loses its last one if it has a space in front.**
- Input: call the towels a tradition to Len, and press Rename. Paste
  " The Great Sandling Towel Tourney", with that one leading space, and save.
- Right: "The Great Sandling Towel Tourney". Spaces at the ends are dropped, and what's left is the
  32 letters that the ticket's case 4 saves whole. With the space at the other end, it works.
- Seen: "The Great Sandling Towel Tourne" is saved and goes on the sign, with no warning. The reply
  form does the same. The limit also counts an emoji as two, so 20 of 🏖 are saved as 16.

**3. Only ASCII spaces are dropped from a name's ends.**
- Input: call the towels a tradition to Len. Rename it "Towelgate", with a full-width space (U+3000,
  from a Japanese or Chinese keyboard) at each end, and take bookings.
- Right: "Towelgate", since spaces at the ends are dropped. The page does count these as spaces when
  it refuses a blank name.
- Seen: they're saved, and a guest writes `I had read about “　Towelgate　”.` No-break spaces
  (U+00A0), as in text that's pasted from a web page, are saved too.

### For the owner to decide

The README names both of these, so I haven't counted them as bugs.

**A tab that's left open across an update can undo a summer, and its plaque.** Leave a tab open on
the version before renaming (e4e4997). In a tab of this version, call the towels a tradition to Len,
rename it, and play to autumn, which puts one plaque on the shelf. The old tab says "Your saved game
and its plaques couldn't be read, so this is a new game", but it's still showing the summer as it
stood before the renaming. Press Take bookings there. Both tabs are now in week 2, with the old name,
and the plaque is gone from the save. The newer tab says nothing. The lost save is under
"diary.unread", but nothing on the page brings it back. This version shows the same notice over its
old summer when another tab saves an edition that it doesn't know, so the next update may do it
again. Should such a tab ask for a reload, and refuse to save?

**Guests can still quote a typing mistake after it's been put right.** On 3 July, call the towels
"The Dwan Towel Dash" to Len, Rosalind and Gareth, and take bookings. On 10 July, rename it "The
Towel Derby". On that day and on 17 July, apologize three times for the pipes, and take bookings.
Until the last of those bookings, "Who will look again" has all three guests under "The Towel
Derby". But their replies have been pushed off show, and the two who come back quote "The Dwan Towel
Dash", two weeks after the renaming. That keeps the spec's rule that a review mentions only what its
guest read. But the ticket says "whether or not it's still on show" and "Guests take it up too", and
the dialog warns only about past guests' reviews. Which should win?

## 9 January 2027, a second review, of 2583e3f

Two small bugs, and two things for the owner to decide. The code hasn't changed since the review
above, so I looked where that didn't, and left names alone.

### What I tried

All of it was on the released page, in Chromium. The phones were emulated, with touch.
- Updates: 16 random summers played on builds of the first edition (05a4a2b) and the second
  (4bd191a), and opened on this one. Half were finished here and taken back. The reviews, replies,
  till, rating and plaque always agreed.
- Second reviews: 300 of them, from 24 random summers. Each compared the stars rightly. I checked
  each Verified stay against the first one's, and read 22 pairs of reviews in full.
- Screens from 320 to 1,920 pixels wide, dark mode, and double clicks and taps on the buttons that
  begin and post a reply, pass a week, and close a report. No double press did a second thing.
- The register's sorting, search and pages, also while another tab starts a new summer.
- Coming back by the browser's Back button after another tab has played on, and storage that's
  blocked or cleared. The page caught up, or said that it couldn't save.
- Saves that were cut short or edited, with extreme numbers, repeated moves, 440 weeks or 2,000
  renamings. Each replayed, or was reported as unreadable.
- Week 12 with the processor slowed six times. Taking bookings took under two seconds.
- The README's warning that a tab of the first edition can turn a newer summer into one of its own.
  I couldn't make that happen, with 05a4a2b rebuilt by today's toolchain. The old tab showed the
  summer by its own rules, but said that it couldn't save, and left the save alone.

### Bugs, worst first

Each begins in a new game, on 3 July.

**1. A second review can contradict its guest's first, about a promise.**
- Input: promise Len Okafor a fix for the towels, and take bookings twice. On 17 July, apologize to
  Len Jellicoe about the pipes, and take bookings twice. On 31 July, promise Gareth Zielinski a fix
  for the towels, and take bookings. Read Len Jellicoe's two reviews.
- Right: the README says that a second review is true to the first, and that no line treats the stay
  as a first visit. His first quotes the promise about the towels, and says "That promise is getting
  old." So his second shouldn't speak as if he'd never been promised that before.
- Seen: three weeks later he writes "The towels were out again, and one of them is now on the
  residents' committee. I suppose the promise was only just made." Hamish Lumb, Jean Osei and Dennis
  Sowerby end on the same sentence if one of them gets the apology instead, about the pipes for
  Hamish and the Wi-Fi for the others. Jean's first review asks "How long have they been promising
  to fix this?"

**2. On a small screen, the week's report opens at its end.**
- Input: on a phone of 360 by 640, call the towels a tradition to Len Okafor, apologize to Rosalind
  Pickering, and promise Gareth Zielinski a fix. Take bookings three times.
- Right: the third report opens at its heading, "55 people read your page, and 8 booked". That, and
  the largest crowd under it, are the main news of the week.
- Seen: it opens scrolled 294 pixels down. The heading and the largest crowd are out of sight until
  you scroll up, so the report seems to begin "1 bargain hunter fell for". The heading is hidden at
  390 by 664 too, and in all three reports on a phone that's held sideways (844 by 390).

Two blemishes aren't worth counting. At 320 pixels, Take bookings runs 11 pixels off the screen in
week 12. And a long "Fell for" can push the register's Stars out of sight to the right, even in a
window 1,920 pixels wide.

### For the owner to decide

**On a phone, a second tap on "Close for the winter" can erase the finished summer.** On a screen of
390 by 844, call it a tradition under the top three unanswered reviews every week. In the last
report, tap the middle of "Close for the winter", and tap again about 0.6 seconds later. "Play
another summer" has come up under the finger, and asks nothing, so the page is in week 1 of a new
summer. The plaque is kept, but it was on screen for half a second, and the shelf isn't shown again
until next autumn. The reviews are gone for good. This happened in 9 of 20 tries, over four ways of
playing and five phones. A quicker double tap is ignored. The README promises a question only before
autumn. Should there be one in autumn too, or should the button be somewhere else?

**A returning guest forgets the replies that they read for their first stay.** The README says that
they've read only what's on show and their own reply, so this looks deliberate, but it shows on the
page. In bug 1, Len Jellicoe is scored as patient with a new promise, though his own review calls
the last one old. In the 300 second reviews, Verified stay said "was told nothing" 31 times about a
subject on which the same guest's first Verified stay has them reading a reply. Should they remember
those replies, or should the words allow for their having forgotten?
