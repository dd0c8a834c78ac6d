# Notes

## Open questions about the spec
- When is a name "covered"? As soon as one of its letters is, even by a copy of the same poster.
- What is a sheet "stuck to"? Whatever it touched when it was pasted: brick, other sheets or both. It
  never takes hold of what a later fall uncovers, so it falls with the last thing that it touched.
- Does every visible poster pay? No. A wall's crowd pays each contract once, for the poster there
  that earns most, so that filling one wall with copies isn't the way to win.

## Rules that must always hold
1. Each spot on a wall shows the topmost sheet that's still there, or else bare brick.
2. I'm paid only for what the crowd could read. A poster whose name is covered earns me neither money
   nor readers.
3. When a sheet falls, whatever it hid comes back exactly as it was.
4. A sheet that's stuck only to fallen sheets falls too. One that still has a hold stays up.
5. My crew never uses more paper or paste than the cart holds, and a refused order costs me nothing.
6. My till changes by exactly what the morning's account says.
7. Everyone who reads my client's name on a poster of mine counts toward my promise, once for each
   wall and morning, however little of the message shows.
8. On every night of the month, each rival crew pastes as many sheets as these notes say, apart from
   the Snipes' revenge.
9. I'm paid all that my posters earned, at the rate that I signed.
10. The picture under a wall's name is that wall.
11. A night's weather is what was forecast, and falls on every wall.
12. The election counts the walls that the morning's crowds saw, and the mayor's thanks are just what
    the winner's posters earned me.
13. The estimate is never wrong about the rain. Whatever the other crews paste, each sheet that it
    lists falls on just the night that it says, or lasts through the forecast, unless I then tear at
    that wall or undo.
14. If I send the cart out as it stands, no wall pays a contract more than was estimated, and one
    that no other crew pasted on pays exactly that.
15. Asking for an estimate changes nothing, and gives away neither the rivals' plans nor any weather
    beyond the forecast.
16. `estimate CLIENT` counts readers just as a real morning would count them on those walls.
17. Its readers and total for tomorrow are those of plain `estimate`.
18. The foreman's poster lasts the night whenever it could at a spot that does no more harm to my
    paying names and their words.
19. The reply to a tear names exactly those of my posters, for running contracts, that the tear loses
    me by tomorrow morning.
20. Neither the foreman nor the reply to a tear gives away the rivals' plans, or any weather beyond the
    forecast.

## Other rules
The numbers, and most rules of play, are in src/rules.txt, which the game prints.
- Offers last a day. There are three on day 1, two a day after that, and none on days 29 and 30.
- An offer's terms need no fixed ranges, so long as its promise is within the cart's reach and its
  stake is no more than those readers would pay. The owner has settled this.
- A contract pays from the next morning through its last day, when its stake is settled.
- If I sign a client again, my old posters for them earn again. Rivals' posters never earn for me.
- Each morning, a wall adds to my promise the readers of my most-read poster there for that client.
  Two posters' readers are never added together, and other crews' posters add nothing.
- A wall's pay and its `*` are those of the poster that earns most, which may not be the most read.
- A poster's pay is rounded down to a penny.
- The crowds shown above the walls are tomorrow's, since those are who will see tonight's work.
- `look` and the reply to an order show the walls as my crew will leave them, before the rivals.
- Paper and paste are paid for as they're used, must be covered by the till, and don't carry over.
- Tearing is free, and takes down whatever was stuck only to that sheet.
- After its `Left:` line, a tear's reply has a line such as "That loses your CROWNE poster at D17." for
  each of my crew's posters, for a running contract, that would have been up tomorrow morning without
  the tear and won't be with it. It may be on the cart or up already, showing or covered. The spot is
  its top left corner, and the first pasted comes first. The tear stands, and the cart costs the same.
- Each week has four dry nights, two drizzles and a downpour.
- Each night Miss Pym pastes two sheets and the Snipes one. Grubb pastes two before each of the
  mornings of days 2 to 14, and three before each of days 15 to 30.
- Miss Pym picks her wall by chance, and spares only this year's names there. The owner has settled
  that she stays as she is.
- The foreman covers as few of my paying names as he can, and then as few of the words that can be
  read under the names that he leaves. After that he prefers a spot where the poster lasts tonight's
  weather, then low rows, then thin piles, and then the first spot in reading order.
- He judges that with the paste that I ordered, on the wall as the cart's earlier jobs leave it. He
  never changes the paste or the size, and gives no thought to later nights or other crews.
- He spares all my paying names alike, spare copies too, so he may cover a client's only name on a
  wall where covering a spare would have cost nothing. The owner has settled this.
- The news tells only of names that I'm paid for, and of old campaigns that come to light.
- Hobb's old campaign doesn't count in the election. A tie goes to Hobb, and then to Quill.
- A debt on polling day is still bankruptcy.
- The game exits with 0 however it ends, including at the end of the input.
- The end of the input prints nothing, and the game's number is only in the opening's first line. The
  owner has settled this, and that games aren't saved.

### The estimate
- It supposes that my crew does what's on the cart, that no other crew comes out, and that the
  weather is as forecast. It's free.
- A word after `estimate` that could begin a wall's name means that wall, and otherwise a client, so
  `e m` is the market and `e mo` is MOLAR. A client with no running contract is refused as for a post.
  Any other word, even an old campaign's name, is asked to name a client or a wall.
- `estimate` prints tomorrow's account, with the stakes that fall due. On the last night it has the
  mayor's thanks, with the election counted on the estimate's walls.
- If that leaves me in debt, it ends with "That would bankrupt you." Otherwise it lists each contract
  that runs beyond tomorrow, in the order signed: tomorrow's readers, my total with them, the promise,
  and the shortfall divided among the mornings after tomorrow, rounded up, or "That keeps it."
- `estimate WALL` shows the wall as my crew will leave it, beside the same wall after tonight's
  weather. It lists every sheet that my crew will leave up, however buried, the last pasted first. A
  bare wall has just the list's heading.
- Each sheet has its present grip, and its state as my crew leaves it and on each morning that the
  forecast reaches. Nobody pastes or tears on the later nights.
- A sheet that's up `shows` if its whole name does, and is otherwise `covered`. It `peels` on the night
  that rain takes the last of its grip, even if its hold falls too. It's `dragged` if it had grip left
  but lost its last hold. On later mornings it's `-`.
- `estimate CLIENT` has a line for each morning from tomorrow to the contract's last, even once the
  promise is reached: that morning's readers, from its own crowds, my total with them, and the promise.
  Nobody pastes or tears after my crew tonight. It ends by saying that the stake is won, or how far
  short I fall and that it's lost. The till plays no part.
- The nights beyond the forecast are taken as dry. If any weather on them could change what some wall
  adds to the promise, those mornings come after the line "The forecast ends there, and rain could
  change the rest. If it stays dry:". Otherwise there's no such line. The owner has settled this, and
  wants no worst case.
- If tonight's weather would bring down a poster that I've just ordered, either way, the reply ends
  with "That won't last the night." The order stands, whether I chose the spot or the foreman did.
