# Notes

## Open questions about the spec
- When is a name "covered"? As soon as one of its letters is, even by a copy of the same poster.
- What is a sheet "stuck to"? Whatever it touched when it was pasted: brick, other sheets or both. It
  never takes hold of what a later fall uncovers, so it falls with the last thing that it touched.
- Does every visible poster pay? No. A wall's crowd pays each contract once, for the poster there
  that earns most, so that filling one wall with copies isn't the way to win.
- Is a spare copy a "paying name" to the foreman? Yes, he spares every name of a client of mine alike.
  So when he has to cover one, it may be a client's only name there, though a spare would have cost
  nothing. In game 1, accept all three offers, and then post "crowne park g2", "crowne park d1",
  "yankle park e22" and "molar park big": he covers Yankle, where A1 would cover a second Crowne. He
  could weigh each spot by the pay that it loses, but would then use up the spares.

## Rules that must always hold
1. Each spot on a wall shows the topmost sheet that's still there, or else bare brick.
2. I'm paid only for what the crowd could read. A poster whose name is covered earns me neither money
   nor readers.
3. When a sheet falls, whatever it hid comes back exactly as it was.
4. A sheet that's stuck only to fallen sheets falls too. One that still has a hold stays up.
5. My crew never uses more paper or paste than the cart holds, and a refused order costs me nothing.
6. My till changes by exactly what the morning's account says.
7. Everyone who reads my client's name on a poster of mine counts toward my promise, once for each
   wall and morning, however little of the message shows.
8. On every night of the month, each rival crew pastes as many sheets as these notes say, apart from
   the Snipes' revenge.
9. I'm paid all that my posters earned, at the rate that I signed.
10. The picture under a wall's name is that wall.
11. A night's weather is what was forecast, and falls on every wall.
12. The election counts the walls that the morning's crowds saw, and the mayor's thanks are just what
    the winner's posters earned me.

## Other rules
The numbers, and most rules of play, are in src/rules.txt, which the game prints.
- Offers last a day. There are three on day 1, two a day after that, and none on days 29 and 30.
- A contract pays from the next morning through its last day, when its stake is settled.
- If I sign a client again, my old posters for them earn again. Rivals' posters never earn for me.
- Each morning, a wall adds to my promise the readers of my most-read poster there for that client.
  Two posters' readers are never added together, and other crews' posters add nothing.
- A wall's pay and its `*` are those of the poster that earns most, which may not be the most read.
- A poster's pay is rounded down to a penny.
- The crowds shown above the walls are tomorrow's, since those are who will see tonight's work.
- `look` and the reply to an order show the walls as my crew will leave them, before the rivals.
- Paper and paste are paid for as they're used, must be covered by the till, and don't carry over.
- Tearing is free, and takes down whatever was stuck only to that sheet.
- Each week has four dry nights, two drizzles and a downpour.
- Each night Miss Pym pastes two sheets and the Snipes one. Grubb pastes two before each of the
  mornings of days 2 to 14, and three before each of days 15 to 30.
- Miss Pym picks her wall by chance, and spares only this year's names there.
- The foreman covers as few of my paying names as he can, and then as few of the words that can be
  read under the names that he leaves. After that he prefers low rows, and then thin piles.
- The news tells only of names that I'm paid for, and of old campaigns that come to light.
- Hobb's old campaign doesn't count in the election. A tie goes to Hobb, and then to Quill.
- A debt on polling day is still bankruptcy.
- The game exits with 0 however it ends, including at the end of the input.
