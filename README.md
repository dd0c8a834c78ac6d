# Paste and Paper

In this terminal game you run a bill-posting business during election month. Candidates, circuses and
dentists want space on six walls, and pay only for what the passing crowds can read. Three other crews
paste over you, rain peels the thick layers, and whatever falls uncovers what was there before. You
have 29 nights to grow £30, and £250 is a good month.

## How to play
Run `stet build`, and then `tmp/main` in a UTF-8 terminal of 80 columns. Games aren't saved, but each
has a number, and the same number and commands replay it.

Each day you sign contracts, load the cart with jobs and send the crew out. A contract pays you each
morning, and has a stake that you win if its name gets the promised readers, and lose if not. Here is
the start of `tmp/main --seed 1`. You type what follows each `>`, and `...` stands for lines left out.

    > accept crowne
    Signed. You've promised CROWNE 4,600 readers by day 9.
    > post crowne station a1 big thick
      STATION: 900 keen on dentists
      1   5    10   15   20   25   30   35
    A ╔═════════════════╗░░... Gladwin ...
    B ║   SMILE AGAIN   ║..:an honest man:
    C ║   C R O W N E   ║en'.............'
    D ║  Teeth Bought   ║............'░░░░
    E ╚═════════════════╝░░░░░░░░░░░░░░░░░
    ...
    > post crowne market d17
    ...
    Left: 2 rolls of paper, 2 pots of paste. Spending £1.95 of £30.00.
    > go
    ...
      Market:  The Snipes covered your CROWNE.

    ACCOUNT        Station   Market    Docks   Tavern     Park   Chapel
      CROWNE         £1.98  covered        -        -        -        -     £1.98
      Paper and paste                                                      -£1.95
      Wages                                                                -£3.00
      In the till                                                          £27.03
    ...

`help` lists the commands, and `rules` prints [the rules](src/rules.txt). A post's spot, such as `a1`,
is its top left corner. If you leave it out, the foreman picks one. He spares your paying names, then
their words, and then prefers a spot that lasts the night, then low rows, and then a thin pile. You're
warned if a post won't last the night, or if a tear loses you a poster for a running contract.

Three free estimates look ahead, as if nobody pasted or tore after your crew tonight:
- `estimate` prints tomorrow's account, and how your promises would stand.
- `estimate WALL` lists every sheet there, however buried. For each morning of the forecast it says
  whether the whole name `shows` or is `covered`, or whether the sheet `peels` for want of grip or is
  `dragged` down with what it was stuck to.
- `estimate CLIENT` follows one contract morning by morning, and says whether you'd win the stake or
  how far short you'd fall. It takes the nights beyond the forecast as dry, and tells you if rain on
  them could change the readers.

## What's proved
`stet prove` proves these rules of what the game works out, for every call that returns.

- **The walls.** Each wall is drawn under its own name, and each spot shows its topmost remaining
  sheet. No sheet is ever moved, reprinted or put back up. One falls just when it's torn down, has no
  grip left, or has lost all that it was stuck to.
- **The night.** Your crew does just the jobs on the cart, which never need more than 5 rolls, 7 pots
  or one tear. The rivals then add their set number of sheets and any revenge, and the weather falls
  on every wall as it was forecast.
- **The money.** Each wall pays each contract once, at the signed rate, for your best poster there,
  and only if its whole name shows. A stake is won just when the promised readers are reached. Terms
  never change, and you never have two candidates, or two contracts with one client. A refused order
  changes nothing, and only a night changes the till, by exactly its account.
- **The election.** The most-read candidate wins, and on day 30 pays you again just what their posters
  have earned you.
- **The estimates.** Asking for one changes nothing. If you send the cart out as it stands, no wall
  pays more than was estimated, and one that the rivals left alone pays just that. Nothing that's
  pasted over a sheet changes what the rain does to it. `estimate CLIENT` counts each morning's readers
  as a real morning would on the walls that it foresees.
- **The foreman and tears.** By the foreman's own count, no spot does less harm than his, and his
  poster lasts the night if it could at any spot that does no more. A tear warns of just those of your
  posters on that wall, for running contracts, that the real morning will lack because of it.
- **The secrets.** The figures of `estimate` and `estimate CLIENT`, the foreman's spot and a tear's
  warning give away neither the rivals' plans nor any weather beyond the forecast.

## What's only tested
Everything else is only tested, by `stet test --scripts`. In particular:
- The commands are read rightly, and the replies print the figures that the game worked out.
- A poster has its name and words in their places, takes the right paper, paste and money, and has
  the right number of readers and the right pay for a partly covered message.
- The offers, the mix of weather, the news, the rivals' spots and the Snipes' revenge follow the rules.
- The foreman counts harm rightly, and chooses rightly among the spots that do least.
- `estimate WALL` and a post's warning come true, and keep the secrets. The estimates' totals, stakes
  and warnings of rain are right.
- Play stops at bankruptcy or on day 30, and the game never crashes. That a poster fits its wall, a
  torn sheet exists and no night follows the end is checked on every call, as is any index or sum that
  the compiler didn't prove.

A [referee](src/referee.tests) that knows only the printed rules checks the mornings and estimates of
whole months. The walls, the foreman and a tear's warning are compared with slow models too.
