# Reviews

## 2027-01-07, at 9ac59a7: no bug found

### For the owner to decide
1. **`estimate CLIENT` can end with "That wins" when the rain will probably lose the stake.** The
   ticket has rain every night. The program takes the nights beyond the forecast as dry, and says so,
   which is the first open question in NOTES.md.
   - With `--seed 27`, type `accept astor`, `post astor market big` and `estimate astor`. After "If it
     stays dry:" it reaches 3,900 of 3,100, and says "That wins the £6.50 stake."
   - It can't stay dry for those three nights, since two of the week's last four must be drizzles. With
     the real rain and no other crew, the poster peels before day 5, and the total is 1,800.
   - In the games below, rain alone would have overturned 1,366 of the 7,073 wins that came with that
     warning, or about one in five. It changed no final total that came without the warning.
   - Is the warning enough, or should the last line give the worst case too?
2. **A tear can waste a poster that's on the cart, without a word.** With `--seed 1`, type
   `accept crowne`, `post crowne market d17` and `tear market c15`. The new poster comes down with the
   sheet that it's stuck to, and still costs 55p. That's by the rules: the picture shows it gone, and
   `undo` brings it back. Should the reply warn of it, as a post's does of the rain?

### What I tried
- 1,000 games with random posts, tears and undos, of which 318 reached the election, against a
  separate model. It checked the till, the poll, each sheet's grip and falls, the warning on a post,
  the mayor's thanks and 50,741 replies to `estimate CLIENT`. One game differed, and the model was at
  fault: it couldn't see a rival's sheet that went up and fell in one night.
- 300 games that piled every poster on one wall, all bankrupt by day 13. In both sets, no reply took
  over 10 ms. In the first, no line was over 79 columns.
- A promise met exactly, a copy over its twin, a poster pasted and then torn, one undo too many, an
  offer accepted twice, and spots at and past a wall's edges.
- Words that could begin a wall or a client, old campaigns' names, capitals, tabs, CR, accents, huge
  numbers, a line of 10 MB, the extreme seeds, unreadable input, and the game piped into itself.
- The given cases, which all match, one of them as turns.jsonl changes it.
