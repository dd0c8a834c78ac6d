# Reviews

The owner has since answered all four of the questions below, and NOTES.md has the rules.

## 2027-01-07, at 9ac59a7: no bug found

### For the owner to decide
1. **`estimate CLIENT` can end with "That wins" when the rain will probably lose the stake.** The
   ticket has rain every night. The program takes the nights beyond the forecast as dry, and says so,
   which is the first open question in NOTES.md.
   - With `--seed 27`, type `accept astor`, `post astor market big` and `estimate astor`. After "If it
     stays dry:" it reaches 3,900 of 3,100, and says "That wins the £6.50 stake."
   - It can't stay dry for those three nights, since two of the week's last four must be drizzles. With
     the real rain and no other crew, the poster peels before day 5, and the total is 1,800.
   - In the games below, rain alone would have overturned 1,366 of the 7,073 wins that came with that
     warning, or about one in five. It changed no final total that came without the warning.
   - Is the warning enough, or should the last line give the worst case too?
2. **A tear can waste a poster that's on the cart, without a word.** With `--seed 1`, type
   `accept crowne`, `post crowne market d17` and `tear market c15`. The new poster comes down with the
   sheet that it's stuck to, and still costs 55p. That's by the rules: the picture shows it gone, and
   `undo` brings it back. Should the reply warn of it, as a post's does of the rain?

### What I tried
- 1,000 games with random posts, tears and undos, of which 318 reached the election, against a
  separate model. It checked the till, the poll, each sheet's grip and falls, the warning on a post,
  the mayor's thanks and 50,741 replies to `estimate CLIENT`. One game differed, and the model was at
  fault: it couldn't see a rival's sheet that went up and fell in one night.
- 300 games that piled every poster on one wall, all bankrupt by day 13. In both sets, no reply took
  over 10 ms. In the first, no line was over 79 columns.
- A promise met exactly, a copy over its twin, a poster pasted and then torn, one undo too many, an
  offer accepted twice, and spots at and past a wall's edges.
- Words that could begin a wall or a client, old campaigns' names, capitals, tabs, CR, accents, huge
  numbers, a line of 10 MB, the extreme seeds, unreadable input, and the game piped into itself.
- The given cases, which all match, one of them as turns.jsonl changes it.

## 2027-01-07, at 73847e4: no bug found

This one looked where the review above didn't. Its two questions are still open.

### For the owner to decide
Both are deliberate, and NOTES.md or README.md says so.

1. **The foreman picks spots that won't last the night, when another would.** With `--seed 20`, type
   `accept zamboni`, `post zamboni park` and `go`. He picks D1, the reply says "That won't last the
   night.", and the poster falls in the downpour, having cost 55p and earned nothing. At `a1` it covers
   no more of my posters, stays up and earns 70p.
   - In the games below, about one in nine of his 141,103 posters was bound to fall that night. For
     6,047 of those 15,898, there was a spot that would have lasted and done no more harm.
   - Is the warning enough, or should he put lasting the night before low rows?
2. **A game that's interrupted is lost.** Ctrl-D or Ctrl-C ends it at once and without a word, and
   nothing is saved. A replay needs every command again, and the game's number, which is only in the
   first line of the opening. Should the game print its number when it ends, or keep the commands?

### What I tried
- 2,000 games, of which 1,707 reached the election, against a new model. A scratch copy of the program
  gave it the rivals' sheets, even those that fell at once. The players played fairly, signed
  everything, went for the Snipes' names, or piled one wall ten layers deep.
- Over 54,373 nights it checked the news, 31,991 sheets of the Snipes' revenge, the foreman's and Miss
  Pym's spots, Grubb's rows, the offers, the weather's mix, `look WALL`, plain `estimate`,
  `estimate WALL`, the pictures, each cell of the account, and the ending.
- At first 17 games differed, on whom the news blames when two crews cover one big name. The program
  goes by the first hidden spot, even a gap between letters, and my model went by the first letter. The
  crew that it names always did paste over a letter, so that's no bug. With that changed, all agreed.
- The last night's `estimate`. In 31 games the rivals then swung the election, and the mayor's thanks
  differed by up to £45. It does say "if no other crew comes out". No "That would bankrupt you."
  proved false.
- `estimate CLIENT` for the longest contract, on the thickest walls. No reply took over 10 ms.
- 200 games replayed from their commands, with and without their `look`s and estimates, and the
  opening's suggested moves in 1,499 games.
- A real terminal, a pipe that sends half a line, a last line with no newline, a byte order mark,
  misspelt spots and options, and output that's full or closed, which ends it with a message and 101.
