# Notes

## Rules that must always hold
1. The picture under a wall's name is that wall, and each of its spots shows the topmost sheet that's
   still there, or else bare brick.
2. When a sheet falls, whatever it hid comes back exactly as it was.
3. A sheet is stuck to whatever it touched when it was pasted: brick, other sheets or both. It never
   takes hold of what a later fall uncovers. It falls with the last thing that it's stuck to, and one
   that still has grip and a hold stays up.
4. I'm paid all that my posters earned, at the rate that I signed, and only for what the crowd could
   read. A poster earns neither money nor readers if one letter of its name is covered, even by a copy.
5. Each morning, a wall pays each contract once, for my poster there that earns most. It adds to the
   promise the readers of my most-read poster there for that client, however little of the message
   shows. Two posters are never added together, and other crews' posters bring me nothing.
6. My crew never uses more paper or paste than the cart holds, and a refused order costs me nothing.
7. My till changes by exactly what the morning's account says.
8. Apart from the Snipes' revenge, each night Miss Pym pastes two sheets and the Snipes one. Grubb
   pastes two before each of the mornings of days 2 to 14, and three before each of days 15 to 30.
9. A night's weather is what was forecast, and falls on every wall.
10. The election counts the walls that the morning's crowds saw, and the mayor's thanks are just what
    the winner's posters earned me.
11. Asking for an estimate changes nothing. No estimate, warning or choice of the foreman's gives away
    the rivals' plans, or any weather beyond the forecast.
12. If I send the cart out as it stands, no wall pays a contract more than was estimated, and one
    that no other crew pasted on pays exactly that.
13. `estimate WALL` is never wrong about the rain. Whatever the other crews paste, each sheet that it
    lists falls on just the night that it says, or lasts through the forecast, unless I then tear at
    that wall or undo.
14. `estimate CLIENT` counts readers just as a real morning would count them on those walls, and its
    readers and total for tomorrow are those of plain `estimate`.
15. The foreman's poster lasts the night whenever it could at a spot that does no more harm to my
    paying names and their words.
16. The reply to a tear names exactly those of my posters, for running contracts, that would have been
    up tomorrow morning without the tear and won't be with it.

## Other rules
The numbers, and most rules of play, are in src/rules.txt, which the game prints.

### Contracts and pay
- Offers last a day. There are three on day 1, two a day after that, and none on days 29 and 30.
- An offer's promise is within the cart's reach, and its stake is no more than those readers would
  pay. Its terms need no other limits.
- A contract pays from the next morning through its last day, when its stake is settled.
- If I sign a client again, my old posters for them earn again.
- A poster's pay is rounded down to a penny. A wall's `*` is that of the poster that it pays for.

### Orders
- `look` and the reply to an order show the walls as my crew will leave them, before the rivals. The
  crowds above the walls are tomorrow's, since those are who will see tonight's work.
- Paper and paste are paid for as they're used, must be covered by the till, and don't carry over.
  Tearing is free.
- A warning comes after the reply's `Left:` line, and the order stands. A post gets one whether it
  would peel or be dragged down, and whether I chose the spot or the foreman did.
- A tear's reply has a line for each lost poster, on the cart or up already, showing or covered. It
  gives the top left corner, and the first pasted comes first. Two lost copies at one spot have two
  identical lines.
- The foreman spares all my paying names alike, spare copies too, so he may cover a client's only name
  on a wall where covering a spare would have cost nothing. The words that he spares are those that
  can be read under the names that he leaves. Of equal spots, he takes the first in reading order.
- He judges a spot with the paste that I ordered, on the wall as the cart's earlier jobs leave it. He
  never changes the paste or the size, and gives no thought to later nights or other crews.

### Estimates
- A word after `estimate` that could begin a wall's name means that wall, and otherwise a client, so
  `e m` is the market and `e mo` is MOLAR. A client with no running contract is refused as for a post.
  Any other word, even an old campaign's name, is asked to name a client or a wall.
- Plain `estimate` includes the stakes that fall due, and on the last night the mayor's thanks, with
  the election counted on the estimate's walls.
- If that leaves me in debt, it ends with "That would bankrupt you." Otherwise it lists each contract
  that runs beyond tomorrow, in the order signed: tomorrow's readers, my total with them, the promise,
  and the shortfall divided among the mornings after tomorrow, rounded up, or "That keeps it."
- `estimate WALL` shows the wall as my crew will leave it, beside the same wall after tonight's
  weather. It lists the last pasted sheet first, each with its present grip and state. A bare wall has
  just the list's heading.
- A sheet that loses its grip and its hold in one night `peels`. After the night of its fall it's `-`.
- `estimate CLIENT` goes on to the contract's last morning even once the promise is reached, and the
  till plays no part. It gives no worst case. Its line about the rain is there just when some weather
  beyond the forecast could change what some wall adds to the promise.

### The night and the ending
- Each week has four dry nights, two drizzles and a downpour.
- Miss Pym picks her wall by chance, and spares only this year's names there.
- The news tells only of names that I'm paid for, and of old campaigns that come to light.
- Hobb's old campaign doesn't count in the election. A tie goes to Hobb, and then to Quill.
- A debt on polling day is still bankruptcy. Otherwise the last line is one of five, and a better one
  begins at each of £50, £150, £250 and £350 in the till.
- The game exits with 0 however it ends, including at the end of the input, which prints nothing. Its
  number is only in the opening's first line.
