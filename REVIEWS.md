# Reviews

## 2027-01-09, at d584672
I found three small bugs. None loses data, shows a hidden list or changes a score.

**What I tried,** on the built server and in Chromium:
- Guests, strangers and visitors on the host's calls, round numbers out of range, repeated calls, and the door phrase's edges.
- Races to join, deal and start a rematch. Six kills in the middle of four busy games, a second server on the same data, data behind a link, and a data file cut short, which stops the server from starting.
- Every accented Latin, Greek and Cyrillic letter below U+2000, clues at the edge of "too close" in several scripts, an 800 KB paste, and odd names.
- Double clicks and taps, a drag while another round was scored, one draft in two tabs, a lock sent during a restart, signing out, a dialog left open while its round ended or its player left, and being removed while watching.
- The giver's screen at nine sizes, and a game of 12 players, 500 words and 100 rounds, through to its awards and rematch.

### Bugs, worst first
1. **Two players can have labels that look exactly alike.**
   - *Input:* "Bo" joins a game. Someone else signs up as "Bo" followed by U+2800, the blank Braille cell, and joins too.
   - *Right answer:* "Bo" and "Bo (2)", as with U+200B in its place. NOTES.md says that no two people have the same label, and that characters that aren't drawn don't make a different name. The app itself refuses U+2800 alone as a name.
   - *What it did:* neither was numbered. Players showed two rows that both read "Bo", so a host can't tell by name which to remove. U+13441, a blank hieroglyph, isn't numbered either.
2. **One player's name can turn the text on the others' screens backward.**
   - *Input:* someone signs up as U+202E (right-to-left override) followed by "oB", and is dealt into a lap.
   - *Right answer:* the name is refused, or it changes nothing around it. The giver should read "… and Bo to rainbow, with a word that's on neither list."
   - *What it did:* the giver read "… and .tsil rehtien no s'taht drow a htiw ,wobniar ot Bo", with the target spelled backward. The lap's progress read "Waiting for eulc s'Bo". The name itself is drawn as "Bo", and isn't numbered beside a real Bo. An ordinary Hebrew name was fine.
3. **A used word that's added again in other capitals is dealt as if it were fresh.**
   - *Input:* three players with 30 words score one round. The host removes its ten words and adds them again in capitals, so each shows 1 and 20 are unused. They deal round 2.
   - *Right answer:* all ten of its words are unused ones. NOTES.md says that lists come from the twenty words that have gone longest without being revealed, and that capitals don't make a different word.
   - *What it did:* in each of 20 games, round 2 listed from 2 to 6 of the words that had just been revealed. With the same spelling, it listed none in 20 games.

### For the owner to decide
Each of these looks deliberate, or is a gap that README.md or NOTES.md names. I saw each one happen.
- **A removed player can still write on the game's screens.** Once removed, Bo renamed himself "Ann is a cheat", and that showed in the standings. As "Cy", he turned the real Cy into "Cy (2)". The host can only stop it by deleting the game.
- **On a phone, a slow second tap locks a list unread.** In a lap, the belly list's "Lock my ranking" appears just where the head list's was. A second tap after 0.4 s was dropped, but one after 0.55 s locked the belly list as it was dealt, which can't be undone.
- **Some ordinary words are refused.** Persian "کتاب‌خانه" and Sinhala "ශ්‍රී" are spelled with an invisible joiner, and the pool says that neither is "a word of up to 24 letters". Nor can the Persian one be a clue. Hyphens and combining marks also count toward the 24.
- **Some different words count as one.** The pool keeps only one of Macedonian "куќа" and "кука", of Spanish "año" and "ano", and of the six tones of Vietnamese "ma". Ukrainian ї matches і, and Belarusian ў matches у, though NOTES.md says that the marks that a script spells with make a difference.
- **A called-off round's words stay unused,** though the ticket counts each round that a word was dealt in. That's the open question in NOTES.md.
- **A deleted game stays on disk.** Its words were still in the data folder after the server had stopped.
- **Guessing isn't slowed.** A thousand wrong invitation codes took 0.6 s, and 40 wrong passwords in a row for one account were each answered as usual, from the server's own machine. A code's length protects it, but a weak password has no such help.
- **The clue's field fits a page of 1280 by 800, with little to spare for the browser's own bars.** In a lap it ends 752 px down, so a giver with 713 px of page has to scroll. On a 360 by 640 phone it ends at 646.

## 2027-01-09, second review, at 4c27b59
I looked where the review above didn't, and found two small bugs. Neither shows a hidden list. The code hasn't changed since that review, so its findings stand, with the one correction at the end.

**What I tried,** on the built server and in Chromium:
- Password reset through a real mail relay, with refused, deferred and slow addresses among good ones, and a link used twice. A change of password, and a second person signing in where a session had just ended.
- An upgrade from the first release (705e24e), with a round in play and a tab left open, and then going back to that release, which refuses the data and leaves it intact.
- The settings for a proxy and for plain http on a home network, a call from another site, and twelve sign-ups at once from one address.
- Ranking by keys, taps and touch, with storage blocked, offline, on a slow network, and before the script had loaded. A half-typed clue across screens, games and a reload. A hidden tab's title, and Back after signing out.
- Markup and control characters in names, words such as "constructor", the longest names and clues at 320 and 360 px, the dark theme, and standings with 60 people who had left.
- Who is dealt in with whom, in 126 games of 30 to 100 single rounds.

**Not tried:** `out/backup`, the Dockerfile and a verified release, since this machine's Stet lacks the tools that make them.

### Bugs, worst first
1. **A guesser can lock a different order from the one on their screen.**
   - *Input:* a guesser has bat, beach, carrot, pizza and island. They click island's handle and press the up arrow four times, so island is drawn at the top, and a screen reader is told "island is 1 of 5". Without pressing Space to drop it, they click "Lock my ranking".
   - *Right answer:* island is locked first, or nothing is locked until the move is finished. A lock can't be undone, and it decides three people's points.
   - *What it did:* it locked island last, with no warning, in each of four tries. The only signs beforehand were a ring on the handle, and that the top row's number still read 5. Dragging, tapping, the arrow buttons and dropping with Space all locked what was shown.
2. **Removing someone from a rematch that the first release saved loses the rematch for everyone.**
   - *Input:* on the build of 705e24e, Ann finishes a game of four and starts its rematch. Two join it, and Cy hasn't yet. After an upgrade to today's build, Ann removes one of the two from the rematch.
   - *Right answer:* the old game still offers "Go to the rematch" to those who are in it, and tells the others to ask Ann for its code. NOTES.md says that a game has one rematch unless that's deleted.
   - *What it did:* the guests read "If Ann starts a rematch, you can join it from here". Ann was offered "Play again with these words", which made a second rematch, and the removed player was given that one's code. The first was still in Ann's list of games.

### For the owner to decide
Each of these follows NOTES.md or looks deliberate. I saw each one happen.
- **Six players who deal single rounds often split into two fixed trios.** In 100 games of 30 rounds, the same two trios alternated from first to last in 7, and for at least the last 20 rounds in 28. Each trio then shares every score, so those seven games ended with points such as 13, 13, 13, 22, 22, 22. With twelve players, from 8 to 14 of the 66 pairs never met in 100 rounds.
- **A guest who leaves can't be shut out.** Leaving calls off their rounds, which in a lap of three is all of it. The code stays the same, so they can come back and do it again, and the host only has a Remove button while they're in.
- **Called-off rounds use up a game's 100.** In a game of three, one guest's script dealt and called off the last 99 in a tenth of a second, and nothing more could be dealt.
- **Removing someone from a finished game doesn't keep them out of its rematch,** if that has already started. The code that they had been shown still let them join.
- **A list can be reordered while its lock is on the way.** Offline or on a slow network, the screen showed the new order, and then the earlier one was saved.
- **Lists with other languages' commas are refused whole,** as "猫，犬，鳥", "猫、犬" and "قط، كلب" were, though Words says to put commas between them.
- **Some spellings of a listed word pass as a clue.** "ネコ" was accepted with "ねこ" listed. So was the target itself after U+13441, a blank hieroglyph that the app counts as invisible in a name, and which this machine drew as a box.

**A correction to the review above:** guessing passwords is slowed for callers on other machines. Behind a proxy, each wrong password after the fifth took 1.5 s, and the server later logged that the caller had used up its tries.
