# Paste and Paper

Run a bill-posting business during election month. Candidates, circuses and dentists want space on
six walls, and pay only for what the passing crowds can read. Three other crews paste over you, rain
peels the thick layers, and whatever falls uncovers what was there before.

    D ╔═════════════════╗............'░░░░
    E ║   SMILE┌─────────────────┐░░░░░░░░
    F ║   C R O│   TOOTHACHE?    │░░░░░░░░
    G ║  Teeth │   Y A N K L E   │░░░░░░░░
    H ╚════════│  It Won't Hurt  │░░░░░░░░
    I ░░░░░░░░░└─────────────────┘░░░░░░░░

## Playing
It reads and prints whole lines, and needs a UTF-8 terminal of 80 columns.

    stet build
    tmp/main            # a new game
    tmp/main --seed 1   # game number 1, which is the same every time

Each day you sign contracts, load the cart with jobs and send the crew out. In game 1, try:

    accept crowne
    post crowne station a1 big thick
    post crowne market
    look station
    estimate
    estimate station
    estimate crowne
    go

`help` lists the commands, and `rules` prints [the rules](src/rules.txt). You have 29 nights to grow
£30, and £250 is a good month. Games aren't saved, but the same number and the same commands replay one.

A post's spot is its top left corner, and the foreman picks one if you don't. He spares your paying
names, then their words, and then looks for a spot that will last the night, low down and on a thin
pile. A tear's reply names each poster of yours, for a running contract, that it loses you by morning.

`estimate` prints tomorrow's account and how your promises would stand, if no other crew came out.
`estimate WALL` lists every sheet there, however buried, and says for each morning of the forecast
whether its name `shows` or is `covered`, or whether it `peels` in the rain or is `dragged` down with
what it was stuck to. A post's reply warns you if that poster won't last the night.

`estimate CLIENT` follows one contract to its last morning, if nobody pastes or tears after your crew
tonight, and says whether you'd win the stake. It knows no more of the weather than you do, so it takes
the nights beyond the forecast as dry, and tells you if rain on them could change the readers.

## What's proved
The rules below share two gaps, which are only tested:
- **What's printed.** Apart from the pictures of the walls, the proofs are about what the game works
  out. They don't show that the account, the poll, the forecast or an estimate prints those figures,
  or that every reply reaches the screen.
- **What a crowd reads.** A poster is proved to have readers just when the place for its name is all
  in view. It isn't proved how many it has, or that its name and message are printed in their places.

**The screen**
- Each wall is drawn under its own name, and each of its spots shows the topmost remaining sheet, or
  brick if there's none. That holds for the opening, each morning, `look` and the reply to a post, a
  tear or an undo. A morning's walls are the ones that it paid for.

**The walls**
- No paste, tear, rain or whole night moves or reprints a sheet, changes its place in the pile or
  brings back one that fell. So what's uncovered is just as it was, apart from grip lost to rain.
- A sheet is stuck to exactly what showed where it was pasted. It falls if it's torn down, has no
  grip left or all that it was stuck to has fallen, and not otherwise.
- An order that's taken puts just that job on the cart, and `undo` takes off just the last one.
- Your crew pastes and tears just what's on the cart, each job at its own wall, and the posters go up
  in order. That a tear keeps its place among them is only tested.
- The rivals come next, and only add sheets: two of Miss Pym's, two of Grubb's or from day 15 three,
  and one of the Snipes' besides their revenge. Where they paste, and how much revenge they take,
  are only tested.
- Then the forecast's weather falls once on every wall. For each layer under a sheet, a drizzle takes
  1 from its grip and a downpour 2, and a dry night changes nothing. A forecast never changes once
  it's made.

**The money**
- Each morning, each wall pays each contract once, at the signed rate, for your poster there that
  earns most. It pays only if that poster's whole name shows. Its readers earn you half the rate for
  the name alone, all of it with the whole message, and otherwise something between. The exact amount
  in between is only tested.
- Each wall adds to a promise the readers of your most-read poster there for that client. On the
  contract's last morning you win the stake if they reach the promise, and lose it if not.
- A contract's terms are those of the offer, and never change. You never work for two candidates at
  once, or have two contracts with one client.
- A night's jobs never need more than 5 rolls, 7 pots or one tear, and a post has to be covered by
  the till. The cart refuses a job only for those limits or for want of money. What each job needs
  and costs is only tested.
- A refused order changes nothing, and no command but `go` changes the till.
- A night changes the till by exactly the pay, the stakes and the mayor's thanks, less the cart's
  price and £3 of wages. A debt is bankruptcy, even on polling day.

**The election**
- Each morning, after the rivals and the rain, each wall adds to a candidate's count the readers of
  their most-read poster there, whichever crew pasted it.
- The most-read candidate wins, and a tie goes to Hobb and then Quill. On day 30, and not before, the
  winner pays you again just what their posters have earned you.

**`estimate`**
- Asking for any kind of estimate changes nothing.
- It pays each contract as a real morning would, on the walls that your crew and tonight's weather
  would leave. Its stakes, mayor's thanks and promises are only tested.
- If you send the cart out as it stands, no wall pays a contract more than was estimated, and one that
  no other crew pasted on pays just that.
- Its figures give away neither the rivals' plans nor any weather after tonight's.

**`estimate WALL`**
- It draws the wall as your crew will leave it.
- A sheet `shows` just when it's up with its whole name in view. On the night that it falls, it `peels`
  if the rain took all its grip, and is otherwise `dragged`, having lost its hold.
- A night's rain does the same to a sheet whatever is pasted over it, by the rivals or by you on a
  later day, so long as you don't tear at that wall.
- It's only tested that this estimate uses the right forecast, comes true over all three nights and
  after more posts tonight, and gives nothing away. So is the warning that a post won't last the night.

**`estimate CLIENT`**
- It counts each morning's readers, to the contract's last, as a real morning would with that day's
  crowds. Tomorrow's readers are those of plain `estimate`.
- It counts them on the walls that your crew will leave, after the forecast's weather and then dry
  nights. So later rain, or a rival, can still lose you a stake that it says you'd win.
- It takes no account of the till, and gives away neither the rivals' plans nor any weather beyond the
  forecast.
- It's only tested that it picks the right contract, adds up the totals (even tomorrow's), says rightly
  whether they win the stake, and warns you whenever later rain could change them.

**The foreman**
- By his count of your paying names and their words, no spot does less harm than his. His poster lasts
  the night if it could at any spot that does no more. The count itself is only tested, as is his
  choice among the spots that remain.
- He goes by your paste, your contracts, tonight's weather and the wall as the cart's earlier jobs
  leave it, so his spot gives away neither the rivals' plans nor any later weather.

**A tear's reply**
- It has one line for each poster of yours on that wall, for a running contract, that would be up
  tomorrow morning without the tear and won't be with it, whatever the rivals paste. The first pasted
  comes first, and no other sheet has a line. The line's wording is only tested.
- Those lines give away neither the rivals' plans nor any weather after tonight's.

## What's only tested
Besides what's named above: the crowds' sizes, the mix of weather, the offers, the news, reading the
commands, that a fair order is taken, and that play stops at bankruptcy or on day 30.

A [referee](src/referee.tests) that knows only the printed rules checks the walls, account, contracts
and poll on each morning's screen, through whole months and drawn orders. It checks the estimates too,
with its own model of the rain. The walls are also compared with a model that keeps a pile of paper at
each spot, and the foreman and Miss Pym with every spot that they could have picked. A tear's reply is
compared with the real mornings with and without it. Each offer is tested to have a promise that the
cart could keep if nothing were covered, and a stake that's no more than those readers would pay.

## What's checked at run time
That a poster fits its wall, that a torn sheet exists and that no night follows the end of the game
are checked on every call, as are indexes and arithmetic that the compiler didn't prove. The proofs
are about calls that return, so that the game never crashes is only tested.
