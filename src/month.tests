// Whole months, played by typing at the game and checked against what it prints.
import ./accounts { earnings }
import ./drawn { Order, play, try_first_offer }
import ./estimate { estimate_for }
import ./game { Game }
import ./referee { Referee, check_wall_estimate, check_client_estimate }
import ./session { answer }
import ./town { Site }
import ./weather { Weather }

// The last amount on a line, in pence.
fn amount_on(line: Str) -> Int {
  word = line.words().last() else panic("a blank line")
  word.replace("£", "").replace(".", "").to_int() else panic("no amount")
}

// Adds up the printed account, and returns what it says is in the till.
fn audit(lines: [Text], till_before: Int) -> Int {
  first = lines.find_where(line => line.starts_with("ACCOUNT")) else panic("no account")
  last = lines.find_where(line => line.starts_with("  In the till")) else panic("no till")
  entries = lines[first + 1..last]
  expect amount_on(lines[last]) == till_before + entries.sum(line => amount_on(line))

  // A client's line has an amount for each wall that paid, and then their total.
  for line in entries {
    amounts =
      line.replace("*", "").words().filter(word => word.contains("£")).map(word => amount_on(word))
    if amounts.size > 1 { expect amounts.sum() == 2 * amount_on(line) }
  }

  amount_on(lines[last])
}

// Keeps three contracts going, and sends the foreman to the best walls where a client isn't
// showing.
fn plan_night(edit game: Game) {
  for offer in copy game.book.offers {
    if game.book.signed.size < 3 { _ = answer(edit game, "accept {offer.client.name}") }
  }

  tomorrow = game.day + 1
  var gaps = List<(Int, Text)>()
  for contract in game.book.signed {
    paying = earnings(game.town, tomorrow, contract).walls.filter(wall => wall.pay > 0)
    for site in Site.all.filter(site => paying.all(wall => wall.site != site)) {
      interest = if site.keen_on == contract.client.trade { 2 } else { 1 }
      gaps.push((site.crowd(tomorrow) * interest, "post {contract.client.name} {site.name}"))
    }
  }

  for (_, order) in gaps.sorted().last_items(4) { _ = answer(edit game, order) }
}

test "steady work sees out the month in profit, and every morning's account adds up" {
  var game = Game(each(1, 2, 3)), till = 3000
  for day in 2..=30 {
    plan_night(edit game)
    reply = answer(edit game, "go")
    till = audit(reply.lines, till)
    expect till == game.till and reply.is_last == (day == 30)
    expect reply.lines.all(line => line.char_count() < 80)
    if day == 30 {
      expect reply.lines.any(line => line.ends_with(" is elected mayor."))
    }
  }

  expect till > 3000 and game.book.signed.is_empty()
}

// Returns the morning's screen, once the referee has checked it and the estimates before it.
fn refereed_night(edit game: Game, edit referee: Referee) -> List<Text> {
  estimate = answer(edit game, "estimate").lines
  referee.check_estimate(estimate, game)
  for contract in copy game.book.signed {
    for_client = answer(edit game, "estimate {contract.client.name}").lines
    check_client_estimate(for_client, game, contract)

    // Plain `estimate` has the same readers and total for tomorrow, if it lists the promise.
    promise =
      estimate.first_where(line => line.starts_with("  {contract.client.title}: ")) else continue
    expect promise.contains(for_client[1].cut(':').1 else panic("no morning"))
  }

  site = game.cart.jobs.last()?.site() else Site.market
  check_wall_estimate(answer(edit game, "estimate {site.name}").lines, game, site)

  referee.see_off(game)
  screen = answer(edit game, "go").lines
  referee.check_morning(screen, game)
  screen
}

test "a month's walls, pay, stakes and election are all as the printed rules say" {
  set_time_limit(120s)
  var game = Game(each(1, 2, 3)), referee = Referee(), screens = List<Text>()
  for _ in 2..=30 {
    plan_night(edit game)
    screens += refereed_night(edit game, edit referee)
  }

  for event in ["covered", "Part of the message", "Stake won", "mayor's thanks"] {
    expect screens.any(line => line.contains(event))
  }
}

test "every forecast that's printed comes true in the news" {
  var game = Game(each(1, 2, 3)), forecasts = List<List<Text>>(), nights = List<Text>()
  var screen = answer(edit game, "contracts").lines
  for _ in 2..=30 {
    forecast = screen.first_where(line => line.starts_with("Tonight: ")) else panic("no forecast")
    forecasts.push(
      forecast.replace("Tonight: ", "").replace(".", "").split_text(", then ").map(word => "{word}")
    )
    plan_night(edit game)
    screen = answer(edit game, "go").lines
    report = screen[(screen.find("LAST NIGHT") else panic("no news")) + 1]
    nights.extend(
      Weather.all.map(weather => "{weather.name}").filter(name => report.contains(name))
    )
  }

  for day, forecast in forecasts { expect forecast == nights[day..].first_items(3) }
}

test "whatever is typed, each morning is as the printed rules say" (
  seed: Int,
  nights: [[Order; 6]; 8],
) {
  set_time_limit(120s)
  var game = Game(seed), referee = Referee()
  for orders in nights {
    if game.ending() is not none { break }
    try_first_offer(edit game)
    for order in orders { _ = play(edit game, order) }
    _ = refereed_night(edit game, edit referee)
  }
}

test "no wall pays more than its estimate, and one that the rivals left alone pays just that" (
  seed: Int,
) {
  set_time_limit(120s)
  var game = Game(seed)
  while game.ending() is none {
    plan_night(edit game)
    (dusk, estimated) = (game.planned_town(), estimate_for(game).account.earnings)
    for at, earned in game.pass_night().account.earnings {
      expect earned.client == estimated[at].client
      for site in Site.all {
        paid = earned.walls.first_where(wall => wall.site == site)
        foreseen = estimated[at].walls.first_where(wall => wall.site == site)
        expect (paid?.pay else 0) <= (foreseen?.pay else 0)
        if game.town.wall(site).sheets.size == dusk.wall(site).sheets.size {
          expect paid == foreseen
        }
      }
    }
  }
}
