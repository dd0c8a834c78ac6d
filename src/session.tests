import ./reports { money }
import ./samples { reply_to }
import ./screens { opening }

test "the opening's suggestion works" (seed: Int) {
  var game = Game(seed)
  suggestion = (opening(game).last() else panic("no opening")).split('"').list()
  expect reply_to(edit game, [suggestion[1]]).starts_with("Signed.")
  expect reply_to(edit game, [suggestion[3]]).contains("\nD ╔═")
  expect reply_to(edit game, [suggestion[5]]).contains("=== Day 2, Tuesday: 28 nights to the poll")
}

test "the terms that are printed are the terms that are signed" (seed: Int) {
  var game = Game(seed)
  offer = game.book.offers[0]
  (title, promised) = (offer.client.title, offer.promised.with_commas())
  rows = answer(edit game, "contracts").lines.map(line => line.words().list().join(" "))
  terms = "{offer.rate}p day {offer.last_day} {promised} {money(offer.stake)}"
  expect rows.has("{title}, {offer.client.trade.name} {terms}")
  expect reply_to(edit game, ["accept {offer.client.name}"])
    == "Signed. You've promised {title} {promised} readers by day {offer.last_day}."
  expect game.book.signed == [offer]
}

test "a post shows the wall and what's left on the cart, and undo puts it back" {
  var game = Game(1)
  client = game.accept(game.book.offers[0].client).client.name
  posted = reply_to(edit game, ["post {client} park a1 big thick"])
  expect posted.contains("\nA ╔═════════════════╗")
  expect posted.ends_with("Left: 3 rolls of paper, 3 pots of paste. Spending £1.40 of £30.00.")

  undone = reply_to(edit game, ["undo"])
  expect not undone.contains("╔")
  expect undone.ends_with("Left: 5 rolls of paper, 7 pots of paste. Spending £0.00 of £30.00.")
  expect reply_to(edit game, ["undo"]) == "There's nothing to undo."
}

test "a refusal says why, and changes nothing" {
  var game = Game(1)
  client = game.accept(game.book.offers[0].client).client
  _ = reply_to(edit game, [
    "p {client.name} park a1 big thick",
    "p {client.name} park a1 big",
    "tear park a1",
  ])
  other = game.book.offers[0].client
  before = game
  cases: List<(Text, Text)> = [
    ("dance", "The crew looks blank. Try \"help\"."),
    ("accept {client.name}", "There's no offer from {client.title} on the table."),
    ("post {other.name} park a1", "You have no contract with {other.title}."),
    (
      "post {client.name} park f1 big",
      "That would hang off the wall. A big poster can start from A1 to E18.",
    ),
    ("post {client.name} park a1 big", "There isn't enough paper left on the cart for that."),
    ("post {client.name} park a1 thick", "There isn't enough paste left on the cart for that."),
    ("tear park a1", "The crew only has time to tear down one sheet a night."),
    ("accept xavier", "There's no such client. \"contracts\" lists yours, and today's offers."),
    ("look moon", "The walls are station, market, docks, tavern, park, chapel."),
    ("estimate moon", "Name a client, or a wall: station, market, docks, tavern, park, chapel."),
    ("estimate {other.name}", "You have no contract with {other.title}."),
    ("estimate park now", "Say it like this: estimate [WALL or CLIENT]"),
    ("tear park j1", "A spot is a row from A to I and a column from 1 to 36, such as d12."),
    ("tear park", "Say it like this: tear WALL SPOT"),
    ("tear market a1", "There's only brick there."),
    ("", ""),
  ]
  for (line, expected) in cases {
    expect reply_to(edit game, [line]) == expected
    expect game == before
  }
}

test "looking and reading are free, and fit in 80 columns" {
  var game = Game(1)
  (line, expected) = each(
    ("look", "CHAPEL: 300"),
    ("look park", "Layers of paper"),
    ("estimate", "ESTIMATE"),
    ("estimate park", "SHEETS"),
    ("contracts", "OFFERS"),
    ("rules", "Miss Pym"),
    ("help", "tear WALL SPOT"),
  )
  reply = reply_to(edit game, [line])
  expect reply.contains(expected) and reply.lines().all(shown => shown.char_count() < 80)
  expect game == Game(1)
}

test "estimate follows look in the help, and can be cut short" {
  var game = Game(1)
  help = answer(edit game, "help").lines
  look = help.find_where(line => line.starts_with("  look")) else panic("no look")
  expect help[look + 1]
    == "  estimate [WALL or CLIENT]              foresee the pay, falls or a promise"
  expect reply_to(edit game, ["e"]) == """
    Day 2, if no other crew comes out:
    ESTIMATE
      Wages                                                                -£3.00
      In the till                                                          £27.00
    """
  expect reply_to(edit game, ["E S"]) == """
      STATION: 900 keen on dentists            Morning of day 2
      1   5    10   15   20   25   30   35     1   5    10   15   20   25   30   35
    A ░.... Jumbo ....░░░░░... Gladwin ...   A ░.... Jumbo ....░░░░░... Gladwin ...
    B ░:farewell tour:░....:an honest man:   B ░:farewell tour:░....:an honest man:
    C ░'.............'░: en'.............'   C ░'.............'░: en'.............'
    D ░░░░░░░░░░░░░░░░░'.............'░░░░   D ░░░░░░░░░░░░░░░░░'.............'░░░░
    E ░░░░░░░░░░░░░░░░░░░░░░░░░░░░░░░░░░░░   E ░░░░░░░░░░░░░░░░░░░░░░░░░░░░░░░░░░░░
    F ░░░░░░░░░░░░░░░░░░░░░░░░░░░░░░░░░░░░   F ░░░░░░░░░░░░░░░░░░░░░░░░░░░░░░░░░░░░
    G ░░░░░░░░░░░░░░░░░░░░░░░░░░░░░░░░░░░░   G ░░░░░░░░░░░░░░░░░░░░░░░░░░░░░░░░░░░░
    H ░░░░░░░░░░░░░░░░░░░░░░░░░░░░░░░░░░░░   H ░░░░░░░░░░░░░░░░░░░░░░░░░░░░░░░░░░░░
    I ░░░░░░░░░░░░░░░░░░░░░░░░░░░░░░░░░░░░   I ░░░░░░░░░░░░░░░░░░░░░░░░░░░░░░░░░░░░
    SHEETS             Size   Crew   Grip  Now      Day 2    Day 3    Day 4
      Gladwin at A22   small  old      20  shows    shows    shows    shows
      Jumbo at A2      small  old      10  shows    shows    shows    shows
      Comet at B18     small  old      10  covered  covered  covered  covered
    """
}
