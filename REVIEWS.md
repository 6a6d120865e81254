# Reviews

## 9 January 2027, of 65cf9df

Three small bugs, all about a tradition's name, and two things for the owner to decide. I found
nothing wrong with the bookings, the scores, the rating or the till.

### What I tried

All of it was on the released page, in Chromium.
- Sixteen random summers of the second and third editions, with 480 replies, 197 renamings, 60
  take-backs, 26 repairs and some reloads. A separate model checked the replies on show, the names
  under the reviews and on the signs, what guests quote, how many look again, the till and the
  rating, and that no posted review changes. They always agreed.
- Odd names: Unicode spaces, emoji, control characters, quotes, "TOPIC PHRASE", and 32 Ws on a
  phone. Each save could be read after a reload.
- Double clicks on Rename, Save, Take back and Pay, a held Enter, and Escape in an input method.
- Two tabs, a week that passes under an open Rename dialog, full storage, and a tab that's still
  running the version before renaming.

### Bugs, worst first

Each begins in a new game, on 3 July.

**1. A renaming in another tab doesn't reach the next tradition.**
- Input: in tab A, call the towels a tradition to Len Okafor. Begin one to Gareth Zielinski, type
  "The Scramble", switch to Apologize, and post that. In tab B, rename Len's "The Towel Derby". In
  tab A, which now shows that name, press "Call it a tradition" under Rosalind Pickering's review.
- Right: the field holds "The Towel Derby", as it does if the renaming is made in tab A. The ticket
  says that the next tradition starts with the new name, and the README that a renaming replaces a
  name that was typed and left behind.
- Seen: it holds "The Scramble". Likewise, a tradition's form that's open in tab A, with nothing
  typed in it, keeps the name from before the renaming.

**2. A name of 32 letters loses its last one if it has a space in front.**
- Input: call the towels a tradition to Len, and press Rename. Paste
  " The Great Sandling Towel Tourney", with that one leading space, and save.
- Right: "The Great Sandling Towel Tourney". Spaces at the ends are dropped, and what's left is the
  32 letters that the ticket's case 4 saves whole. With the space at the other end, it works.
- Seen: "The Great Sandling Towel Tourne" is saved and goes on the sign, with no warning. The reply
  form does the same. The limit also counts an emoji as two, so 20 of 🏖 are saved as 16.

**3. Only ASCII spaces are dropped from a name's ends.**
- Input: call the towels a tradition to Len. Rename it "Towelgate", with a full-width space (U+3000,
  from a Japanese or Chinese keyboard) at each end, and take bookings.
- Right: "Towelgate", since spaces at the ends are dropped. The page does count these as spaces when
  it refuses a blank name.
- Seen: they're saved, and a guest writes `I had read about “　Towelgate　”.` No-break spaces
  (U+00A0), as in text that's pasted from a web page, are saved too.

### For the owner to decide

The README names both of these, so I haven't counted them as bugs.

**A tab that's left open across an update can undo a summer, and its plaque.** Leave a tab open on
the version before renaming (e4e4997). In a tab of this version, call the towels a tradition to Len,
rename it, and play to autumn, which puts one plaque on the shelf. The old tab says "Your saved game
and its plaques couldn't be read, so this is a new game", but it's still showing the summer as it
stood before the renaming. Press Take bookings there. Both tabs are now in week 2, with the old name,
and the plaque is gone from the save. The newer tab says nothing. The lost save is under
"diary.unread", but nothing on the page brings it back. This version shows the same notice over its
old summer when another tab saves an edition that it doesn't know, so the next update may do it
again. Should such a tab ask for a reload, and refuse to save?

**Guests can still quote a typing mistake after it's been put right.** On 3 July, call the towels
"The Dwan Towel Dash" to Len, Rosalind and Gareth, and take bookings. On 10 July, rename it "The
Towel Derby". On that day and on 17 July, apologize three times for the pipes, and take bookings.
Until the last of those bookings, "Who will look again" has all three guests under "The Towel
Derby". But their replies have been pushed off show, and the two who come back quote "The Dwan Towel
Dash", two weeks after the renaming. That keeps the spec's rule that a review mentions only what its
guest read. But the ticket says "whether or not it's still on show" and "Guests take it up too", and
the dialog warns only about past guests' reviews. Which should win?
