// Whole months, played by typing at the game and checked against what it prints.
import ./game { Game, earnings }
import ./samples { pasted_by }
import ./session { answer }
import ./town { Site }

// The last amount on a line, in pence.
fn amount_on(line: Str) -> Int {
  word = line.words().last() else panic("a blank line")
  word.replace("£", "").replace(".", "").to_int() else panic("no amount")
}

// Adds up the printed account, and returns what it says is in the till.
fn audit(lines: [Text], till_before: Int) -> Int {
  first = lines.find_where(line => line.starts_with("ACCOUNT")) else panic("no account")
  last = lines.find_where(line => line.starts_with("  In the till")) else panic("no till")
  entries = lines[first + 1..last]
  expect amount_on(lines[last]) == till_before + entries.sum(line => amount_on(line))

  // A client's line has an amount for each wall that paid, and then their total.
  for line in entries {
    amounts =
      line.replace("*", "").words().filter(word => word.contains("£")).map(word => amount_on(word))
    if amounts.size > 1 { expect amounts.sum() == 2 * amount_on(line) }
  }

  amount_on(lines[last])
}

// Keeps three contracts going, and sends the foreman to the best walls where a client isn't
// showing.
fn plan_night(edit game: Game) {
  for offer in copy game.book.offers {
    if game.book.signed.size < 3 { _ = answer(edit game, "accept {offer.client.name}") }
  }

  tomorrow = game.day + 1
  var gaps = List<(Int, Text)>()
  for contract in game.book.signed {
    paying = earnings(game.town, tomorrow, contract).walls.filter(wall => wall.pay > 0)
    for site in Site.all.filter(site => paying.all(wall => wall.site != site)) {
      interest = if site.keen_on == contract.client.trade { 2 } else { 1 }
      gaps.push((site.crowd(tomorrow) * interest, "post {contract.client.name} {site.name}"))
    }
  }

  for (_, order) in gaps.sorted().last_items(4) { _ = answer(edit game, order) }
}

test "steady work sees out the month in profit, and every morning's account adds up" {
  var game = Game(each(1, 2, 3)), till = 3000
  for day in 2..=30 {
    plan_night(edit game)
    reply = answer(edit game, "go")
    till = audit(reply.lines, till)
    expect till == game.till and reply.is_last == (day == 30)
    expect reply.lines.all(line => line.char_count() < 80)
    if day == 30 {
      expect reply.lines.any(line => line.ends_with(" is elected mayor."))
    }
  }

  expect till > 3000 and game.book.signed.is_empty()
}

test "Grubb takes on one hand for day 15, and no other for polling day" {
  orders = [
    "accept crowne",
    "accept yankle",
    "accept molar",
    "post crowne station",
    "post yankle station",
    "post molar station",
    "post crowne docks",
    "post yankle market",
    "post molar chapel",
    "go",
  ]
  var game = Game(12), new_sheets = Map<Int, Int>()
  for morning in 2..=30 {
    before = pasted_by(game.town, :grubb)
    for order in orders { _ = answer(edit game, order) }
    new_sheets[morning] = pasted_by(game.town, :grubb) - before
  }

  expect [14, 15, 29, 30].map(morning => new_sheets.get(morning) else 0) == [2, 3, 3, 3]
}
