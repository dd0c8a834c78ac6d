// Particular games, each of which pins down how some event is told.
import ./game { Game }
import ./samples { game_after, reply_to }
import ./session { answer }

const rules: Str = embed "rules.txt"
const readme: Str = embed "../README.md"

// The morning that the last of the lines brings, from below its walls.
fn news_after(edit game: Game, lines: [Str]) -> Text {
  screen = reply_to(edit game, lines)
  "LAST NIGHT{screen.cut_text("\nLAST NIGHT").1 else panic("no news")}"
}

test "a day of refused orders, and then giving up" {
  var game = Game(9)
  dialogue: List<(Text, Text)> = [
    ("dance", "The crew looks blank. Try \"help\"."),
    ("accept xavier", "There's no such client. \"contracts\" lists yours, and today's offers."),
    ("accept molar", "There's no offer from MOLAR on the table."),
    ("accept astor", "Signed. You've promised ASTOR 4,600 readers by day 8."),
    ("accept hobb", "One candidate at a time, and you're working for ASTOR."),
    ("post hobb park", "You have no contract with HOBB."),
    ("look moon", "The walls are station, market, docks, tavern, park, chapel."),
    ("tear park j1", "A spot is a row from A to I and a column from 1 to 36, such as d12."),
    (
      "post astor park f1 big",
      "That would hang off the wall. A big poster can start from A1 to E18.",
    ),
    ("undo", "There's nothing to undo."),
    (
      "post astor park a1 big thick",
      "Left: 3 rolls of paper, 3 pots of paste. Spending £1.40 of £30.00.",
    ),
    (
      "post astor market d1 big",
      "Left: 1 roll of paper, 1 pot of paste. Spending £2.50 of £30.00.",
    ),
    ("post astor docks d1 big", "There isn't enough paper left on the cart for that."),
    ("post astor docks d1 thick", "There isn't enough paste left on the cart for that."),
    ("tear park a1", "That loses your ASTOR poster at A1."),
    ("tear market d1", "The crew only has time to tear down one sheet a night."),
    ("q", "Say it like this: quit"),
    ("quit", "You hang up your brush, with £30.00 in the till."),
  ]
  for (line, last_line) in dialogue {
    reply = answer(edit game, line)
    expect reply.lines.last() == last_line and reply.is_last == (line == "quit")
  }
}

test "the rules are printed whole, and the first day's offers on request" {
  var game = Game(1)
  expect reply_to(edit game, ["rules"]) + "\n" == rules
  expect reply_to(edit game, ["contracts"]) == """
    OFFERS                  Per 100 readers    Until  Readers to promise    Stake
      CROWNE, dentist                   33p    day 9               4,600    £8.00
      YANKLE, dentist                   34p   day 11               6,400   £11.00
      MOLAR, dentist                    28p   day 10               4,100    £6.00

    Readers in the race for mayor: HOBB 0, QUILL 0, ASTOR 0.
    Tonight: drizzle, then dry, then dry.
    Left: 5 rolls of paper, 7 pots of paste. Spending £0.00 of £30.00.
    """
  expect reply_to(edit game, ["tear market a1"]) == "There's only brick there."
}

test "an empty till buys no poster, and the next morning brings the bailiffs" {
  var game = Game(1)
  for _ in 0..10 { _ = reply_to(edit game, ["go"]) }
  expect reply_to(edit game, ["accept molar", "post molar station"])
    == "There isn't enough in the till to pay for that."
  expect news_after(edit game, ["go"]) == """
    LAST NIGHT
      The drizzle brought down 8 sheets.
      Market:  An old Gladwin came to light: "an honest man". An old Hobb came to
               light: "drains are ok".
      Docks:   An old Hobb came to light: "drains are ok".
      Chapel:  An old Vigoro came to light: "cures most".

    ACCOUNT        Station   Market    Docks   Tavern     Park   Chapel
      MOLAR              -        -        -        -        -        -     £0.00
      Wages                                                                -£3.00
      In the till                                                          -£3.00

    The till is empty, and the bailiffs have taken the cart. You're bankrupt.
    """
}

test "an estimate looks beyond the forecast, and the Snipes spoil it and then take revenge" {
  var game =
    game_after(1, ["accept crowne", "post crowne station a1 big thick", "post crowne market"])
  expect reply_to(edit game, ["estimate crowne"]) == """
    CROWNE, if nobody pastes or tears after your crew tonight:
      Day 2: +780 makes 780 of 4,600.
      Day 3: +780 makes 1,560 of 4,600.
      Day 4: +780 makes 2,340 of 4,600.
    The forecast ends there, and rain could change the rest. If it stays dry:
      Day 5: +780 makes 3,120 of 4,600.
      Day 6: +753 makes 3,873 of 4,600.
      Day 7: +163 makes 4,036 of 4,600.
      Day 8: +780 makes 4,816 of 4,600.
      Day 9: +780 makes 5,596 of 4,600.
    That wins the £8.00 stake.
    """
  expect news_after(edit game, ["go", "post crowne market d15", "go"]) == """
    LAST NIGHT
      It stayed dry.
      The Snipes paid you back, with 1 sheet aimed at your names.
      Station: The Snipes covered your CROWNE.

    ACCOUNT        Station   Market    Docks   Tavern     Park   Chapel
      CROWNE       covered    £0.59        -        -        -        -     £0.59
      Paper and paste                                                      -£0.55
      Wages                                                                -£3.00
      In the till                                                          £24.07

    CONTRACTS               Per 100 readers    Until      Readers so far    Stake
      CROWNE, dentist                   33p    day 9        780 of 4,600    £8.00
    OFFERS                  Per 100 readers    Until  Readers to promise    Stake
      BARNABY, circus                   63p    day 6               1,400    £4.50
      MOLAR, dentist                    42p   day 12               5,500   £12.00

    Readers in the race for mayor: HOBB 510, QUILL 270, ASTOR 0.
    Tonight: dry, then dry, then drizzle.
    Left: 5 rolls of paper, 7 pots of paste. Spending £0.00 of £24.07.
    """
}

test "a client's old posters earn again under a new contract" {
  var game =
    game_after(7, ["accept barnaby", "post barnaby tavern a1 thick", "post barnaby park a1 thick"])
  expect reply_to(edit game, ["go", "go", "go"])
    .contains("\n  Stake lost to BARNABY: 960 readers of 1,600 promised                 -£4.50\n")
  expect not reply_to(edit game, ["go"]).contains("\n  BARNABY  ")
  expect news_after(edit game, ["accept barnaby", "go"]) == """
    LAST NIGHT
      The downpour brought down 11 sheets.
      Station: An old Hobb came to light: "drains are ok". An old Jumbo came to
               light: "farewell tour".
      Market:  An old Tiddles came to light: "lost cat".
      Chapel:  An old Comet came to light: "end is nigh". An old Tiddles came to
               light: "lost cat".

    ACCOUNT        Station   Market    Docks   Tavern     Park   Chapel
      BARNABY            -        -        -    £2.19    £2.19        -     £4.38
      Wages                                                                -£3.00
      In the till                                                          £18.55

    CONTRACTS               Per 100 readers    Until      Readers so far    Stake
      BARNABY, circus                   61p    day 9        720 of 2,000    £6.50
    OFFERS                  Per 100 readers    Until  Readers to promise    Stake
      HOBB, candidate                   46p   day 11               2,300    £5.50
      ASTOR, candidate                  42p   day 11               3,200    £7.00

    Readers in the race for mayor: ASTOR 1,430, QUILL 990, HOBB 0.
    Tonight: dry, then drizzle, then dry.
    Left: 5 rolls of paper, 7 pots of paste. Spending £0.00 of £18.55.
    """
}

test "a month's work for the candidates ends with the mayor's thanks" {
  var game = Game(10), news = ""
  for day in 1..=29 {
    orders: List<Str> = match day {
      1 => ["accept hobb", "post hobb market", "post hobb docks", "post hobb station"]
      2 | 4 | 6 | 10 | 12 | 13 | 29 => ["post hobb market"]
      8 | 28 => ["accept hobb"]
      15 => ["accept quill", "post quill market", "post quill docks", "post quill station"]
      19 | 20 => ["post quill market"]
      22 => ["accept hobb", "post hobb market"]
      else => []
    }

    news = news_after(edit game, orders + ["go"])
  }

  expect news == """
    LAST NIGHT
      The drizzle brought down 4 sheets.
      Docks:   An old Gladwin came to light: "an honest man".
      Park:    An old Jumbo came to light: "farewell tour".
      Chapel:  An old Jumbo came to light: "farewell tour".

    ACCOUNT        Station   Market    Docks   Tavern     Park   Chapel
      HOBB           £1.89    £2.52    £2.20*       -        -        -     £6.61
      Stake won from HOBB: 1,740 readers of 1,400 promised                  £5.00
      With the new mayor's thanks                                          £70.51
      Paper and paste                                                      -£0.95
      Wages                                                                -£3.00
      In the till                                                         £134.14
      * Part of the message was covered.

    Readers in the race for mayor: HOBB 30,040, QUILL 20,808, ASTOR 10,719.
    HOBB is elected mayor.
    You began with £30.00, and end with £134.14.
    It's an honest living, if a sticky one.
    """
}

test "the README's example runs as shown" {
  var game = Game(1)
  exchanges = readme.split_text("\n    > ").list()[1..]
  expect not exchanges.is_empty()
  for exchange in exchanges {
    lines = exchange.lines()
    reply = reply_to(edit game, [lines[0]])
    end = lines[1..].find_where(line => not line.is_empty() and not line.starts_with("    "))
    shown = lines[1..][..end else lines.size - 1].map(line => line.trim_prefix("    ")).join("\n")
    for piece in "\n{shown}\n".split_text("\n...\n") { expect reply.contains(piece.trim()) }
  }
}
