# Paste and Paper

Run a bill-posting business during election month. Candidates, circuses and dentists want space on
six walls, and pay only for what the passing crowds can read. Three other crews paste over you, rain
peels the thick layers, and whatever falls uncovers what was there before.

    D ╔═════════════════╗............'░░░░
    E ║   SMILE┌─────────────────┐░░░░░░░░
    F ║   C R O│   TOOTHACHE?    │░░░░░░░░
    G ║  Teeth │   Y A N K L E   │░░░░░░░░
    H ╚════════│  It Won't Hurt  │░░░░░░░░
    I ░░░░░░░░░└─────────────────┘░░░░░░░░

## Playing
It reads and prints whole lines, and needs a UTF-8 terminal of 80 columns.

    stet build
    tmp/main            # a new game
    tmp/main --seed 1   # game number 1, which is the same every time

Each day you sign contracts, load the cart with jobs and send the crew out. In game 1, try:

    accept crowne
    post crowne station a1 big thick
    post crowne market
    look station
    go

A post's spot is its top left corner, and the foreman picks one if you don't. `help` lists the
commands, and `rules` prints [the rules](src/rules.txt). You have 29 nights to grow £30, and £250 is
a good month. Games aren't saved, but the same number and the same commands replay one.

## What's proved
- Each spot in a wall's rows shows its topmost remaining sheet, or brick if there's none.
- Pasting and falling never move or reprint another sheet, so what's uncovered is just as it was.
- A sheet is stuck to exactly what showed where it was pasted. When a wall is loosened, a sheet falls
  if it has no grip left or all that it was stuck to has fallen, and not otherwise.
- A wall pays a contract in the morning only if one of your posters for that client has its whole
  name showing there. Its readers earn you between half the rate, for the name alone, and all of it.
  That the name and words are printed where the pay rule looks for them is only tested.
- The readers that a wall gives a contract in the morning are those of your most-read poster there
  for that client, among those whose whole name shows, and no wall is left out or listed twice.
  Adding them to the promise, and settling the stake on that, is only tested.
- A night's jobs never need more than 5 rolls, 7 pots or one tear. The cart refuses a job only for
  those limits or for want of money, and a refused order changes nothing.
- A night changes the till by exactly the account's balance. That the printed account adds up to it
  is only tested.

## What's only tested
How much grip the rain takes, the crowds' sizes, what each job needs and costs, the offers and
stakes, the rivals, the foreman, the election, the news, the commands and the layout of the screen.
The walls are also compared with a model that keeps a pile of paper at each spot, and whole months
are played. Indexes and arithmetic that the compiler didn't prove are checked at run time.
