import ./reports { money }
import ./samples { game_after, reply_to, second_day, station_pair }
import ./screens { opening }
import ./town { Site }

test "the opening's suggestion works" (seed: Int) {
  var game = Game(seed)
  suggestion = (opening(game).last() else panic("no opening")).split('"').list()
  expect reply_to(edit game, [suggestion[1]]).starts_with("Signed.")
  expect reply_to(edit game, [suggestion[3]]).contains("\nD ╔═")
  expect reply_to(edit game, [suggestion[5]]).contains("=== Day 2, Tuesday: 28 nights to the poll")
}

test "the terms that are printed are the terms that are signed" (seed: Int) {
  var game = Game(seed)
  offer = game.book.offers[0]
  (title, promised) = (offer.client.title, offer.promised.with_commas())
  rows = answer(edit game, "contracts").lines.map(line => line.words().list().join(" "))
  terms = "{offer.rate}p day {offer.last_day} {promised} {money(offer.stake)}"
  expect rows.has("{title}, {offer.client.trade.name} {terms}")
  expect reply_to(edit game, ["accept {offer.client.name}"])
    == "Signed. You've promised {title} {promised} readers by day {offer.last_day}."
  expect game.book.signed == [offer]
}

test "a post shows the wall and what's left on the cart, and undo puts it back" {
  var game = Game(1)
  client = game.accept(game.book.offers[0].client).client.name
  posted = reply_to(edit game, ["post {client} park a1 big thick"])
  expect posted.contains("\nA ╔═════════════════╗")
  expect posted.ends_with("Left: 3 rolls of paper, 3 pots of paste. Spending £1.40 of £30.00.")

  undone = reply_to(edit game, ["undo"])
  expect not undone.contains("╔")
  expect undone.ends_with("Left: 5 rolls of paper, 7 pots of paste. Spending £0.00 of £30.00.")
  expect reply_to(edit game, ["undo"]) == "There's nothing to undo."
}

test "a post that would peel or be dragged down tonight is taken, with a warning" {
  var game = game_after(4, ["accept quill", "accept barnaby"])

  // This one peels too, but not until the second night.
  expect reply_to(edit game, ["post quill market d7"]).ends_with("Spending £0.55 of £30.00.")
  expect reply_to(edit game, ["post barnaby market c5 big"])
    .ends_with("Spending £1.65 of £30.00.\nThat won't last the night.")
  expect reply_to(edit game, ["post quill market d7 thick"])
    .ends_with("Spending £2.35 of £30.00.\nThat won't last the night.")
  expect game.cart.jobs.size == 3

  // The warning is only about the poster that has just been ordered.
  expect reply_to(edit game, ["undo"]).ends_with("Spending £1.65 of £30.00.")
  expect reply_to(edit game, ["post quill market a22"]).ends_with("Spending £2.20 of £30.00.")
}

test "the foreman's choice gets the warning too, if no spot lasts" {
  var game = Game(4)
  posted = reply_to(edit game, ["accept barnaby", "post barnaby park big"])
  expect posted.contains("\nB ╔═════════════════╗")
  expect posted.ends_with("Spending £1.10 of £30.00.\nThat won't last the night.")
}

test "a tear says that it loses a poster that's stuck to the sheet, and stands all the same" {
  var game = Game(1)
  posted = reply_to(edit game, ["accept crowne", "post crowne market d17"])
  expect reply_to(edit game, ["tear market c15"])
    .ends_with("Spending £0.55 of £30.00.\nThat loses your CROWNE poster at D17.")
  expect game.cart.jobs.size == 2
  expect reply_to(edit game, ["undo"]) == posted
}

// The lines after "Left:" in the reply to the last of some orders.
fn warnings_after(take game: Game, orders: [Str]) -> List<Text> {
  reply = reply_to(edit game, orders)
  rest = reply.cut_text("\nLeft: ").1 else panic("the order was refused")
  rest.lines()[1..].map(line => "{line}")
}

test "a tear names the very poster that's torn, but not one that it uncovers" {
  expect warnings_after(Game(1), ["accept crowne", "post crowne market d17", "tear market d17"])
    == ["That loses your CROWNE poster at D17."]
  expect warnings_after(station_pair(), ["tear station g3"])
    == ["That loses your BARNABY poster at G3."]

  tavern = game_after(4, ["accept zamboni", "accept barnaby", "post zamboni tavern d1 big"])
  expect warnings_after(tavern, ["post barnaby tavern e2 thick", "tear tavern e2"])
    == ["That loses your BARNABY poster at E2."]
}

test "a tear doesn't name a poster that keeps another hold" {
  posted = game_after(1, ["accept crowne", "post crowne market d10"])
  expect warnings_after(posted, ["tear market c15"]).is_empty()
}

test "a tear names a poster whose last hold peels tonight, but not one that would fall anyway" {
  pile = game_after(20, [
    "accept zamboni",
    "accept quill",
    "post quill tavern f4",
    "post quill tavern f4",
    "post quill tavern f4",
    "post zamboni tavern d4 thick",
  ])
  expect warnings_after(pile, ["tear tavern a4"]) == ["That loses your ZAMBONI poster at D4."]
  expect warnings_after(pile, ["tear tavern h4"]).is_empty()
}

test "a tear names the first pasted first, and no poster whose contract has ended" {
  morning = game_after(20, ["accept zamboni", "accept quill", "post zamboni tavern a5 thick", "go"])
  expect warnings_after(morning, ["post quill tavern b6", "tear tavern a4"])
    == ["That loses your ZAMBONI poster at A5.", "That loses your QUILL poster at B6."]
  expect warnings_after(morning, ["go", "go", "tear tavern a4"]).is_empty()
}

test "a tear has a line for each copy at one spot, even the one that's wholly covered" {
  twins = game_after(1, ["accept crowne", "post crowne market d17", "post crowne market d17"])
  expect warnings_after(twins, ["tear market c15"])
    == ["That loses your CROWNE poster at D17.", "That loses your CROWNE poster at D17."]
}

test "a refusal says why, and changes nothing" {
  var game = Game(1)
  client = game.accept(game.book.offers[0].client).client
  _ = reply_to(edit game, [
    "p {client.name} park a1 big thick",
    "p {client.name} park a1 big",
    "tear park a1",
  ])
  other = game.book.offers[0].client
  before = game
  cases: List<(Text, Text)> = [
    ("dance", "The crew looks blank. Try \"help\"."),
    ("accept {client.name}", "There's no offer from {client.title} on the table."),
    ("post {other.name} park a1", "You have no contract with {other.title}."),
    (
      "post {client.name} park f1 big",
      "That would hang off the wall. A big poster can start from A1 to E18.",
    ),
    ("post {client.name} park a1 big", "There isn't enough paper left on the cart for that."),
    ("post {client.name} park a1 thick", "There isn't enough paste left on the cart for that."),
    ("tear park a1", "The crew only has time to tear down one sheet a night."),
    ("accept xavier", "There's no such client. \"contracts\" lists yours, and today's offers."),
    ("look moon", "The walls are station, market, docks, tavern, park, chapel."),
    ("estimate moon", "Name a client, or a wall: station, market, docks, tavern, park, chapel."),
    ("estimate {other.name}", "You have no contract with {other.title}."),
    ("estimate park now", "Say it like this: estimate [WALL or CLIENT]"),
    ("tear park j1", "A spot is a row from A to I and a column from 1 to 36, such as d12."),
    ("tear park", "Say it like this: tear WALL SPOT"),
    ("tear market a1", "There's only brick there."),
    ("", ""),
  ]
  for (line, expected) in cases {
    expect reply_to(edit game, [line]) == expected
    expect game == before
  }
}

test "looking and reading are free, and fit in 80 columns" {
  var game = Game(1)
  (line, expected) = each(
    ("look", "CHAPEL: 300"),
    ("look park", "Layers of paper"),
    ("estimate", "ESTIMATE"),
    ("estimate park", "SHEETS"),
    ("contracts", "OFFERS"),
    ("rules", "Miss Pym"),
    ("help", "tear WALL SPOT"),
  )
  reply = reply_to(edit game, [line])
  expect reply.contains(expected) and reply.lines().all(shown => shown.char_count() < 80)
  expect game == Game(1)
}

test "estimate follows look in the help, and can be cut short" {
  var game = Game(1)
  help = answer(edit game, "help").lines
  look = help.find_where(line => line.starts_with("  look")) else panic("no look")
  expect help[look + 1]
    == "  estimate [WALL or CLIENT]              foresee the pay, falls or a promise"
  expect reply_to(edit game, ["e"]) == """
    Day 2, if no other crew comes out:
    ESTIMATE
      Wages                                                                -£3.00
      In the till                                                          £27.00
    """
  expect reply_to(edit game, ["E S"]) == """
      STATION: 900 keen on dentists            Morning of day 2
      1   5    10   15   20   25   30   35     1   5    10   15   20   25   30   35
    A ░.... Jumbo ....░░░░░... Gladwin ...   A ░.... Jumbo ....░░░░░... Gladwin ...
    B ░:farewell tour:░....:an honest man:   B ░:farewell tour:░....:an honest man:
    C ░'.............'░: en'.............'   C ░'.............'░: en'.............'
    D ░░░░░░░░░░░░░░░░░'.............'░░░░   D ░░░░░░░░░░░░░░░░░'.............'░░░░
    E ░░░░░░░░░░░░░░░░░░░░░░░░░░░░░░░░░░░░   E ░░░░░░░░░░░░░░░░░░░░░░░░░░░░░░░░░░░░
    F ░░░░░░░░░░░░░░░░░░░░░░░░░░░░░░░░░░░░   F ░░░░░░░░░░░░░░░░░░░░░░░░░░░░░░░░░░░░
    G ░░░░░░░░░░░░░░░░░░░░░░░░░░░░░░░░░░░░   G ░░░░░░░░░░░░░░░░░░░░░░░░░░░░░░░░░░░░
    H ░░░░░░░░░░░░░░░░░░░░░░░░░░░░░░░░░░░░   H ░░░░░░░░░░░░░░░░░░░░░░░░░░░░░░░░░░░░
    I ░░░░░░░░░░░░░░░░░░░░░░░░░░░░░░░░░░░░   I ░░░░░░░░░░░░░░░░░░░░░░░░░░░░░░░░░░░░
    SHEETS             Size   Crew   Grip  Now      Day 2    Day 3    Day 4
      Gladwin at A22   small  old      20  shows    shows    shows    shows
      Jumbo at A2      small  old      10  shows    shows    shows    shows
      Comet at B18     small  old      10  covered  covered  covered  covered
    """
}

test "the foreman allows for posters that are still on the cart" {
  var game = Game(1)
  client = game.accept(game.book.offers[0].client).client
  shown = reply_to(edit game, ["post {client.name} park", "post {client.name} park"])
  expect shown.count(client.title) == 2 and shown.count(client.message) == 2
}

test "the foreman spares my other clients' posters too" {
  var game = game_after(2, ["accept molar", "accept yankle"])
  site = each(Site.all).name
  shown = reply_to(edit game, [
    "post molar {site} d1 big",
    "post molar {site} g22",
    "post yankle {site} big",
  ])
  expect shown.contains("M O L A R") and shown.contains(" MOLAR ") and shown.contains("Y A N K L E")
}

test "the foreman doesn't cover a word that shows to spare one that's already hidden" {
  var game = game_after(1, ["accept crowne", "accept yankle", "accept molar"])

  // Molar's small poster hides Yankle's message, so a big one at C18 would spoil nothing more.
  shown = reply_to(edit game, [
    "post crowne park a10",
    "post yankle park f8",
    "post molar park g5",
    "post molar park big",
  ])
  expect ["CROWNE", "Teeth Bought", "YANKLE", "MOLAR", "M O L A R"].all(
    text => shown.contains(text)
  )
  expect shown.count("Gas on Demand") == 2
}

test "the foreman doesn't leave eye level to spare the message of a name that he covers" {
  var game = game_after(1, ["accept crowne", "accept yankle"])

  // Wherever a big poster goes, it covers a name in the middle of the wall.
  shown = reply_to(edit game, ["post crowne station e11", "post yankle station big"])
  row = shown.lines().first_where(line => line.contains("Y A N K L E")) else panic("no name")
  expect row[0] is 'D'..='I'
}

test "the foreman leaves eye level for a spot that lasts the night" {
  var game = Game(20)
  posted = reply_to(edit game, ["accept zamboni", "post zamboni park"])
  expect posted.contains("\nA ╔══ ZAMBONI ══╗") and posted.ends_with("Spending £0.55 of £30.00.")
  expect reply_to(edit game, ["go"])
    .contains("\n  ZAMBONI            -        -        -        -    £0.70        -     £0.70\n")
}

test "the foreman goes by tonight's weather on a later day too" {
  var game = second_day()
  posted = reply_to(edit game, ["post astor market"])
  expect posted.contains("\nA ░░░░░░░░░░░░░░░╔═══ ASTOR ═══╗")
  expect posted.ends_with("Spending £1.65 of £27.49.")
}

test "the foreman stays at eye level if thick paste, or a tear on the cart, lets the poster last" {
  (orders, cost): (List<Str>, Str) =
    each((["post zamboni park thick"], "£0.70"), (["tear park g20", "post zamboni park"], "£0.55"))
  var game = game_after(20, ["accept zamboni"])
  posted = reply_to(edit game, orders)
  expect posted.contains("\nD ╔══ ZAMBONI ══╗") and posted.ends_with("Spending {cost} of £30.00.")
}

test "the foreman won't cover a word to make a poster last, but I may" {
  var game = game_after(20, ["accept zamboni", "accept quill", "post quill park a14"])
  his = reply_to(edit game, ["post zamboni park"])
  expect his.contains("\nD ╔══ ZAMBONI ══╗") and his.ends_with("\nThat won't last the night.")

  mine = reply_to(edit game, ["undo", "post zamboni park a1"])
  expect mine.contains("\nB ║See Live Eels║read for All║") and mine.ends_with("£1.10 of £30.00.")
}

test "a promise counts the most-read poster on a wall, which may not be the one that pays" {
  (orders, pay, progress): (List<Str>, Str, Str) = each(
    // The small poster hides the big one's message, and earns more from fewer readers.
    (["post molar station d1 big", "post molar station g3"], "£2.16 ", "900 of 5,500"),
    // A poster in the high rows earns more than one whose message another client hides.
    (
      ["post molar station e1", "post yankle station f1", "post molar station a22"],
      "£1.44 ",
      "540 of 5,500",
    ),
    (["post molar station d1 big", "post yankle station g3"], "£1.80*", "900 of 5,500"),
    // Both names show, but the wall counts once.
    (["post molar station d1 big", "post molar station d22"], "£3.00*", "900 of 5,500"),
    // The small poster hides the big one's name.
    (["post molar station d1 big", "post molar station f3"], "£1.80*", "540 of 5,500"),
  )
  var game = game_after(2, ["accept molar"])
  if orders.any(order => order.contains("yankle")) { _ = reply_to(edit game, ["accept yankle"]) }
  morning = reply_to(edit game, orders + ["go"])
  expect morning.contains("\n  MOLAR          {pay}")
  expect morning.contains("\n  MOLAR, dentist                    40p   day 11        {progress}")
}
