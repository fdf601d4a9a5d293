# Notes

## Open questions
None.

## Rules that always hold

### Who sees what
- Someone who isn't in a game sees nothing of it. With its invitation code they see its name, its host and how many are playing.
- Only the host sees the pool, and its words' counts. The others see how many words it has.
- The giver sees both lists, and the target in each.
- A guesser sees only their own list until both rankings are locked, and doesn't see its target.
- Everyone else, even the host, sees the clue but neither list until both rankings are locked.
- Until then, nobody sees another's ranking or the giver's explanation.
- Once both rankings are locked, everyone in the game sees all of the round.
- A round that's called off shows nothing more than it did before.
- In a lap, all of that goes by a person's role in each round. Their other roles show them nothing more of it.
- A refusal tells nobody more than they may see.
- Nobody sees another's email address.
- The door phrase is never shown to anyone.

### Who does what
- With a door phrase set, nobody makes an account without that phrase, or the current code of a game that's neither finished nor full. Anyone else is refused, and isn't told whether their email address is taken.
- Anyone with an account can host a game, or join one whose code they have.
- Someone who hosts 50 games, counting finished ones and rematches, can't start another until they delete one. A host who already has more keeps them all.
- Only the host changes the pool, finishes the game, deletes it or removes a player.
- Nobody is put in a game by someone else, and the host can't leave their own.
- Only a player deals a round or a lap.
- A finished game is never reopened, and nobody joins one.
- Only you can change your name. A new name has a visible letter, digit or emoji, but an account keeps one that it already has.

### A round
- It has a giver and two guessers. They're three different players, and none is sitting out when it's dealt.
- It's only dealt from a pool of at least twenty words. With ten, a host who was guessing would know the other list.
- The head list and the belly list each have five words from the pool and one target. No two of the ten words match, and nor do two in the pool.
- Its lists and targets are drawn at random, so nobody can work them out from the pool or from earlier rounds.
- Turns stay fair, and no deal depends on anything hidden.
- Its trio, lists and targets never change.
- Only the giver gives the clue, and only once. It's a single word.
- A new clue is refused if it matches any of the ten listed words. It's also refused if it begins with one, or one begins with it, and the shorter of the two has at least three letters or digits. The refusal names the listed word, and the giver may try again. Any other single word is accepted.
- A clue that has been given stands, even if today's rules would refuse it.
- A guesser ranks all five of their words, after the clue has come. Only they can lock their ranking, and it never changes after that.
- The ranking that's locked is the order that its guesser was looking at when they locked it.
- The round scores five points minus the worse of the two targets' ranks, so from 0 to 4. Each of the trio gets those points, and they count once toward the group's total.
- Only the host or one of the trio can call a round off. It then scores nothing.
- It doesn't stay in play once one of its trio has left the game.
- A round that's over never changes.
- Rounds are only in play together if they're of one lap. Nothing is dealt while any round is in play, and a finished game has none in play.

### A lap
- It's one round for each ready player, and is dealt whole or not at all. Its rounds take the next numbers, and never pass round 100.
- Each ready player gives once, has a head list once, and has a belly list once. With four or more, no two of its rounds have the same three people.
- No word is listed twice in it. It's only dealt from a pool that has ten words for each of its rounds, and ten more.
- Each of its rounds follows the rules for a round, at its own pace. A clue is only checked against its own round's ten words.
- Only the host calls off the rest of a lap in one step. Its scored rounds keep their points.

### Used words
- A word's count is how many of this game's scored rounds have it on either list, in a lap or alone. A round that's in play or was called off counts for nothing, whatever the host's role in it.
- Counts go by when two words match, so a word that's removed and added again keeps its count. A rematch starts from none.
- A word with no count is unused. The counts, the number of unused words and the button that removes the used ones always agree.
- Removing the used words takes them all in one step, keeps every unused word in its order, and changes no round or score. It may leave too few to deal.

### Labels and results
- Each person has one label wherever a game names them, on everyone's screen, even once they've left. No two people in a game have the same one.
- Nobody's name changes how the words around it read. Direction controls in a name have no effect wherever it's shown, even in one that's already saved, and a name in a right-to-left script still reads from right to left.
- Nobody's leaving or removal changes anyone's points or awards.
- The standings and awards count everyone who was in a scored round, and mark those who have left.
- Those who have left see nothing of the game, aren't dealt in, and take none of its places.

## Other rules that a player would notice
- The door phrase has to be typed exactly as it was set. A guest who came by a link types nothing extra, unless its code is refused. Anyone else types the phrase or a code.
- A game has up to 12 players, 500 words and 100 rounds. People can join after it has begun.
- A word has up to 24 letters or digits. One in the pool may have hyphens or apostrophes, but a clue may not. Phrases are split into their words, and repeats are left out.
- Two words match if they differ only in capitals, accents, hyphens or apostrophes. The marks that a script spells with, such as Hindi's vowels or the one on й, do make a difference. A pool can hold both "cat" and "cats".
- Toward the three letters that make a clue too close, a mark counts as none, and ß, æ and œ count as two, since they match ss, ae and oe.
- The host deals first, and after that any player can, whether it's a lap or a single round. If two deal at once, the first deal stands, and neither sees an error. A round has no time limit.
- For a lap, chance puts the ready players in a circle, and each gives to the next two. Its rounds count toward later turns and words in the order of their numbers, whichever ends first.
- A single round's giver is whoever has waited longest to give, and chance picks among those who never have. The guessers are whoever has been dealt in least, so a latecomer plays until they've caught up. A round that's called off counts as a turn.
- Where that leaves a choice, the guessers are the pair who have been in a trio with this giver the fewest times, all three together, in any roles. Rounds of laps and called-off rounds count. Remaining ties go to the pair with whoever has waited longest to play, then to the one whose other member has, and then to chance.
- The lists are drawn from the words that have gone longest without being revealed: twenty for a single round, and for a lap as many as it needs. How long a word has rested goes by when two words match, as its count does.
- Removing the used words asks first, and says how many will go. If the used words change before the host confirms, as when a round is scored, nothing is removed and they're told to try again.
- With three or more players ready, and too few words for a lap of them, Words says how many more a lap needs.
- In a lap, Play opens on your clue, then your head list, then your belly list, skipping any that isn't waiting for you. It only moves by itself when your tasks change and the round that's shown isn't one of them. With no task left, it stays where it is.
- When Play moves to a list by itself, that list can't be locked for two seconds. Its button looks unavailable and an early press is dropped, but it can be reordered at once. Opening or reloading Play brings no wait, and nor does picking a tab, or a single round.
- With short names and words, a giver sees both lists and the clue's field without scrolling, on a phone and in a 1280 by 800 window.
- A new deal scrolls Play to its top, and the deal before it is kept below until the new one is over.
- A lap's total is out of four for each round that was scored. Laps are numbered from 1 in each game.
- A word that's still being moved when Lock is pressed is locked where it's drawn. While a lock is on its way, the list can't be reordered. If it fails, they can reorder and lock again.
- A guesser's order for each list is kept in their browser until they sign out, so a reload doesn't lose it. It doesn't follow them to another device until it's locked.
- Sitting out, or a change to the pool, doesn't touch a round that's in play, and someone who wasn't dealt in watches until the next deal. Leaving or being removed calls off each round in play that they're in, and the others go on.
- An invitation code has twelve symbols, or eight in an older game. Its capitals, spaces and hyphens don't matter.
- Removing a player gives the game a new code, so that they can't come back uninvited.
- Someone who leaves without having been in a scored round drops out of the standings. Someone who rejoins has one row, with their points and no mark. The list of players and points beside the round follows the standings.
- Repeats of a name are numbered in the order that people first joined, as in "Bo" and "bo (2)", and someone whose own name is "Bo (2)" may become "Bo (2) (2)". Capitals, extra spaces and characters that aren't drawn don't make a different name, and U+2800, U+13441 and U+13442 count as spaces.
- Someone whose older account has a name of nothing but direction controls sees "?" as their own name, until they change it.
- Joining, leaving and rejoining change nobody's number, but a change of name can. The exception is someone who left before labels came in, who is numbered after everyone else.
- A tied award is shared.
- A rematch is a new game with the same name and pool, which the old game's players can join from its last screen. A game has one, unless that's deleted. Once someone is removed from it, those who aren't in it need its new code from the host.
