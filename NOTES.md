# Notes

## Open questions
None.

## Rules that always hold
A line that's indented under a rule says how it works out today.

### Who sees what
- Someone who isn't in a game sees nothing of it. With its invitation code they see its name, its host and how many are playing.
- Only the host sees the pool and its words' counts. The others see how many words it has.
- Until both rankings are locked, a round shows each person only what their role in that round allows, even if it's called off. The giver sees both lists and their targets, a guesser sees their own list without its target, and everyone else, even the host, sees neither list. Everyone sees the clue, but nobody sees another's ranking or the giver's explanation.
- Once both rankings are locked, everyone in the game sees all of the round.
- A refusal tells nobody more than they may see.
- Nobody is shown another's email address, or the door phrase.

### Who does what
- With a door phrase set, nobody makes an account without that phrase, or the current code of a game that's neither finished nor full. Anyone else is refused, and isn't told whether their email address is taken.
- Anyone with an account can host a game, or join one whose code they have. Nobody is put in a game by someone else.
- Someone who hosts 50 games or more, counting finished ones and rematches, keeps them all, but can't start another until they have fewer.
- Only the host changes the pool, finishes the game, deletes it or removes a player.
- A finished game has no round in play, is never reopened, and can't be joined.

### Dealing
- Only a player deals, and nothing is dealt while any round is in play. So rounds are only in play together if they're of one lap.
- A round has a giver and two guessers, who are three different players and aren't sitting out when it's dealt. Each of its two lists has five words from the pool, and one target.
- The pool has ten words for each round of a deal and ten more, or else a host who was guessing could work out a hidden list.
- Lists and targets are drawn at random, so nobody can work them out from the pool or from earlier rounds. Turns stay fair, and no deal depends on anything hidden.
- A lap is one round for each ready player, and is dealt whole or not at all. Each of them gives once, has a head list once and has a belly list once, and with four or more, no two of its rounds have the same three people. Its rounds take the next numbers, and never pass round 100.

### Playing a round
- A round's trio, lists and targets never change, and once it's over nothing in it does.
- Only the giver gives the clue, and only once. It's a single word. A clue that has been given stands, even if today's rules would refuse it.
- A new clue is refused if it matches any of its own round's ten words. It's also refused if it begins with one, or one begins with it, and the shorter of the two has at least three letters or digits. The refusal names the listed word, and the giver may try again. Any other single word is accepted.
  - Toward the three letters, a mark counts as none, and ß, æ and œ count as two, since they match ss, ae and oe.
- **Locking.** A guesser ranks all five of their words after the clue has come, and only they can lock that ranking. What's locked is the order that they were looking at, even with a word still being moved, and it never changes after that.
  - Until then, each list's order is kept in their browser until they sign out. It outlasts a reload, but doesn't follow them to another device.
  - While a lock is on its way, the list can't be reordered. If it fails, they can reorder and lock again.
  - When Play moves to a list by itself in a lap, and only then, that list can't be locked for two seconds. Its button looks unavailable and an early press is dropped, but it can be reordered at once.
- A round scores five points minus the worse of the two targets' ranks, so from 0 to 4. Each of the trio gets those points, and they count once toward the group's total.
- Only the host or one of its trio calls a round off, and it then scores nothing. Only the host calls off the rest of a lap in one step, and its scored rounds keep their points.

### Words
- **Matching.** No two words match in a pool, in a round's ten or in a lap. A word's count and how long it has rested go by matches too, so it keeps both if it's removed and added again.
  - Two words match if they differ only in capitals, accents, hyphens or apostrophes. The marks that a script spells with, such as Hindi's vowels or the one on й, do make a difference, and "cat" doesn't match "cats".
- A word's count is how many of this game's scored rounds have it on either list, so a rematch starts from none. A round that's in play or was called off counts for nothing, whatever the host's role in it. A word with no count is unused. The counts, the number of unused words and the button that removes the used ones always agree.
- **Removing the used words** takes them all in one step, keeps every unused word in its order, and changes no round or score. It may leave too few to deal.
  - It asks first, and says how many will go. If the used words change before the host confirms, as when a round is scored, nothing is removed and they're told to try again.

### People
- Only you can change your name. A new name has a visible letter, digit or emoji, but an account keeps one that it already has.
- Nobody's name changes how the words around it read. Direction controls in a name have no effect wherever it's shown, even in one that's already saved, and a name in a right-to-left script still reads from right to left.
  - A saved name of nothing but direction controls shows to its owner as "?", until they change it.
- **Labels.** Each person has one label wherever a game names them, on everyone's screen, even once they've left. No two people in a game have the same one.
  - Repeats of a name are numbered in the order that people first joined, as in "Bo" and "bo (2)", and someone whose own name is "Bo (2)" may become "Bo (2) (2)".
  - Capitals, extra spaces and characters that aren't drawn don't make a different name, and U+2800, U+13441 and U+13442 count as spaces.
  - Joining, leaving and rejoining change nobody's number, but a change of name can. The exception is someone who left before labels came in, who is numbered after everyone else.
- **Leaving.** The host can't leave their own game. When anyone else leaves or is removed, each round in play that they're in is called off, and nobody's points or awards change. They then see nothing of the game, aren't dealt in, and take none of its places. The standings and awards still count everyone who was in a scored round, and mark those who have left.
  - Someone who was in no scored round drops out of the standings, and of the list of players beside the round. Someone who rejoins has one row, with their points and no mark.
  - A removal gives the game a new code, so that they can't come back uninvited. After a removal from a rematch, those who aren't in it need its new code from the host.

## Other rules that a player would notice
- The door phrase has to be typed exactly as it was set. A guest who came by a link types nothing extra, unless its code is refused. Anyone else types the phrase or a code.
- An invitation code has twelve symbols, or eight in an older game. Its capitals, spaces and hyphens don't matter.
- People can join after a game has begun. Sitting out, or a change to the pool, doesn't touch a round that's in play, and someone who wasn't dealt in watches until the next deal.
- A word has up to 24 letters or digits. One in the pool may have hyphens or apostrophes, but a clue may not. Phrases are split into their words, and repeats are left out.
- A clue's explanation has up to 200 characters.
- The host deals first, and after that any player can, whether it's a lap or a single round. If two deal at once, the first deal stands, and neither sees an error.
- A single round's giver is whoever has waited longest to give, and chance picks among those who never have. The guessers are whoever has been dealt in least, so a latecomer plays until they've caught up. Where that leaves a choice, they're the pair who have been in a trio with this giver the fewest times, all three together, in any roles. Remaining ties go to the pair whose longer waiter has waited longest to play, then by the other's wait, and then to chance. Rounds of laps and called-off rounds count toward all of that.
- For a lap, chance puts the ready players in a circle, and each gives to the next two. Its rounds count toward later turns and words in the order of their numbers, whichever ends first.
- The lists are drawn from the words that have gone longest without being revealed: twenty for a single round, and for a lap as many as it needs.
- With three or more players ready, and too few words for a lap of them, Words says how many more a lap needs.
- In a lap, Play opens on your clue, then your head list, then your belly list, skipping any that isn't waiting for you. It only moves by itself when your tasks change and the round that's shown isn't one of them. With no task left, it stays where it is.
- With short names and words, a giver sees both lists and the clue's field without scrolling, on a phone and in a 1280 by 800 window.
- A new deal scrolls Play to its top, and the deal before it is kept below until the new one is over.
- A lap's total is out of four for each round that was scored. Laps are numbered from 1 in each game.
- A tied award is shared.
- A rematch is a new game with the same name and pool, which the old game's players can join from its last screen. A game has one, unless that's deleted.
