# Reviews

## 2027-01-09, at d584672
I found three small bugs. None loses data, shows a hidden list or changes a score.

**What I tried,** on the built server and in Chromium:
- Guests, strangers and visitors on the host's calls, round numbers out of range, repeated calls, and the door phrase's edges.
- Races to join, deal and start a rematch. Six kills in the middle of four busy games, a second server on the same data, data behind a link, and a data file cut short, which stops the server from starting.
- Every accented Latin, Greek and Cyrillic letter below U+2000, clues at the edge of "too close" in several scripts, an 800 KB paste, and odd names.
- Double clicks and taps, a drag while another round was scored, one draft in two tabs, a lock sent during a restart, signing out, a dialog left open while its round ended or its player left, and being removed while watching.
- The giver's screen at nine sizes, and a game of 12 players, 500 words and 100 rounds, through to its awards and rematch.

### Bugs, worst first
1. **Two players can have labels that look exactly alike.**
   - *Input:* "Bo" joins a game. Someone else signs up as "Bo" followed by U+2800, the blank Braille cell, and joins too.
   - *Right answer:* "Bo" and "Bo (2)", as with U+200B in its place. NOTES.md says that no two people have the same label, and that characters that aren't drawn don't make a different name. The app itself refuses U+2800 alone as a name.
   - *What it did:* neither was numbered. Players showed two rows that both read "Bo", so a host can't tell by name which to remove. U+13441, a blank hieroglyph, isn't numbered either.
2. **One player's name can turn the text on the others' screens backward.**
   - *Input:* someone signs up as U+202E (right-to-left override) followed by "oB", and is dealt into a lap.
   - *Right answer:* the name is refused, or it changes nothing around it. The giver should read "… and Bo to rainbow, with a word that's on neither list."
   - *What it did:* the giver read "… and .tsil rehtien no s'taht drow a htiw ,wobniar ot Bo", with the target spelled backward. The lap's progress read "Waiting for eulc s'Bo". The name itself is drawn as "Bo", and isn't numbered beside a real Bo. An ordinary Hebrew name was fine.
3. **A used word that's added again in other capitals is dealt as if it were fresh.**
   - *Input:* three players with 30 words score one round. The host removes its ten words and adds them again in capitals, so each shows 1 and 20 are unused. They deal round 2.
   - *Right answer:* all ten of its words are unused ones. NOTES.md says that lists come from the twenty words that have gone longest without being revealed, and that capitals don't make a different word.
   - *What it did:* in each of 20 games, round 2 listed from 2 to 6 of the words that had just been revealed. With the same spelling, it listed none in 20 games.

### For the owner to decide
Each of these looks deliberate, or is a gap that README.md or NOTES.md names. I saw each one happen.
- **A removed player can still write on the game's screens.** Once removed, Bo renamed himself "Ann is a cheat", and that showed in the standings. As "Cy", he turned the real Cy into "Cy (2)". The host can only stop it by deleting the game.
- **On a phone, a slow second tap locks a list unread.** In a lap, the belly list's "Lock my ranking" appears just where the head list's was. A second tap after 0.4 s was dropped, but one after 0.55 s locked the belly list as it was dealt, which can't be undone.
- **Some ordinary words are refused.** Persian "کتاب‌خانه" and Sinhala "ශ්‍රී" are spelled with an invisible joiner, and the pool says that neither is "a word of up to 24 letters". Nor can the Persian one be a clue. Hyphens and combining marks also count toward the 24.
- **Some different words count as one.** The pool keeps only one of Macedonian "куќа" and "кука", of Spanish "año" and "ano", and of the six tones of Vietnamese "ma". Ukrainian ї matches і, and Belarusian ў matches у, though NOTES.md says that the marks that a script spells with make a difference.
- **A called-off round's words stay unused,** though the ticket counts each round that a word was dealt in. That's the open question in NOTES.md.
- **A deleted game stays on disk.** Its words were still in the data folder after the server had stopped.
- **Guessing isn't slowed.** A thousand wrong invitation codes took 0.6 s, and 40 wrong passwords in a row for one account were each answered as usual, from the server's own machine. A code's length protects it, but a weak password has no such help.
- **The clue's field fits a page of 1280 by 800, with little to spare for the browser's own bars.** In a lap it ends 752 px down, so a giver with 713 px of page has to scroll. On a 360 by 640 phone it ends at 646.
