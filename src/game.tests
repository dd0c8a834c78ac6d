import ./cart
import ./client_estimate { client_estimate_for }
import ./drawn { Order, PostOrTear, sign_and_play }
import ./picture { spot_name }
import ./poster { Crew }
import ./reading { is_name_legible, read_sheet }
import ./samples { big, pasted_by, reply_to, shows_name, small }
import ./screens { cart_line }
import ./wall { Wall }

// A game that can afford every order and can't go bankrupt, for the tests that need it to last
// however badly it's played. It's here because only this module may set the till.
pub fn rich_game(seed: Int) -> Game {
  var game = Game(seed)
  game.till = 100_000
  game
}

fn game_with_a_client(seed: Int) -> (Game, Contract) {
  var game = Game(seed)
  contract = game.accept(game.book.offers[0].client)
  (game, contract)
}

test "orders need a contract, room on the wall and something to tear" {
  var game = Game(1)
  client = game.book.offers[0].client
  expect game.post(:park, small(client, 0, 0), :plain) fails Refusal.no_contract(client)
  _ = game.accept(client)
  expect game.post(:park, small(client, 22, 0), :plain) fails Refusal.off_the_wall(_)
  game.town = Town()
  expect game.tear(:park, Spot { column: 0, row: 0 }) fails Refusal.bare_brick
}

test "an order that's taken back changes nothing" (seed: Int) {
  (start, contract) = game_with_a_client(seed)
  var game = copy start
  game.post(:park, small(contract.client, 0, 0), :thick)
  expect game.town == start.town and game.planned_town() != start.town
  _ = game.undo()
  expect game == start
}

test "a post has to be paid for from the till, at the day's prices" {
  (start, contract) = game_with_a_client(1)
  var game = copy start
  game.day = 28
  game.till = 94
  expect game.post(:park, small(contract.client, 0, 0), :plain) fails cart.Shortage.money
  game.till = 95
  game.post(:park, small(contract.client, 0, 0), :plain)
  expect cart_line(game).ends_with("Spending £0.95 of £0.95.")
}

test "there are three new offers on day 1, then two a day, and none on the last two days" (
  seed: Int,
) {
  var game = rich_game(seed), seen = Set<List<Client>>()
  expect game.book.offers.size == 3
  for day in 2..=30 {
    _ = game.pass_night()
    expect game.book.offers.size == if day <= 28 { 2 } else { 0 }
    seen.add(game.book.offers.map(offer => offer.client))
  }

  // The same dice every day would bring the same clients.
  expect seen.size > 2
}

test "an idle business pays wages until it's bankrupt" {
  var game = Game(1)
  while game.ending() is none { expect game.pass_night().account.balance() == -300 }
  expect (game.ending(), game.day, game.till) == (some(Ending.bankrupt), 12, -300)
}

test "a contract pays through its last morning, and its posters earn nothing after" {
  var game = rich_game(1)
  contract = game.accept(game.book.offers[0].client)
  while game.day < contract.last_day {
    game.post(:station, small(contract.client, 0, 0), :thick)
    account = game.pass_night().account
    expect account.earnings.map(earned => earned.client) == [contract.client]
    expect account.closed.size == if game.day == contract.last_day { 1 } else { 0 }
  }

  expect game.pass_night().account.earnings.is_empty()
}

test "a morning pays the rate that was signed, however high" {
  var game = Game(1), rng = random.new(1)

  // The best offer of the month is a candidate's 81p, on day 28.
  while not game.book.offers.any(offer => offer.client is :hobb and offer.rate == 81) {
    game.book.renew_offers(edit rng, 28, 9)
  }

  _ = game.accept(:hobb)

  // The top rows are out of Grubb's reach, and 240 of the market's 600 read a small poster there.
  game.town = Town()
  game.post(:market, small(:hobb, 0, 0), :plain)
  earned = game.pass_night().account.earnings[0]
  expect earned.readers() == 240 and earned.pay() == 240 * 81 / 100
}

test "whatever the orders, a morning only pays for names that show" (
  seed: Int,
  nights: [[PostOrTear; 4]; 6],
) {
  var game = Game(seed)
  for orders in nights {
    if game.ending() is not none { break }
    for order in orders { sign_and_play(edit game, order) }
    for earned in game.pass_night().account.earnings {
      expect earned.walls.all(
        wall => wall.pay == 0 or shows_name(game.town.wall(wall.site), earned.client)
      )
    }
  }
}

// The readers of each of the player's posters for a client on one wall this morning.
fn readers_by_poster(game: Game, site: Site, client: Client) -> List<Int> {
  wall = game.town.wall(site)
  var counts = List<Int>()
  for id, sheet in wall.sheets {
    poster = sheet.placement.poster
    if poster.crew is :player and poster.client == client {
      counts.push(read_sheet(wall, id, site, game.day).readers)
    }
  }

  counts
}

test "whatever the orders, a stake is settled on each wall's most-read poster of each morning" (
  seed: Int,
  sites: [Site; 2],
  nights: [[PostOrTear; 4]; 6],
) {
  var game = rich_game(seed), counts = Map<Client, Int>()
  for orders in nights {
    // Keeping to two walls crowds a client's posters together.
    for at, order in orders {
      sign_and_play(edit game, Order { ..order, site: sites[at % 2] })
    }

    account = game.pass_night().account
    for contract in game.book.signed + account.closed {
      counts.get_or_insert(contract.client, 0) += Site.all.sum(
        site => readers_by_poster(game, site, contract.client).max() else 0
      )
      expect counts.get(contract.client) == contract.readers
    }

    for contract in account.closed {
      is_won = counts.swap_remove(contract.client) is some(count) and count >= contract.promised
      expect contract.settlement() == if is_won { contract.stake } else { -contract.stake }
    }
  }
}

// The news of the player's names on one wall, without saying who covered them.
fn name_changes(dusk: Wall, dawn: Wall, clients: [Client]) -> List<(Client, Text)> {
  var changes = List<(Client, Text)>()
  for id, sheet in dusk.sheets {
    poster = sheet.placement.poster
    if poster.crew is not :player or not clients.has(poster.client) { continue }
    match (is_name_legible(dusk, id), is_name_legible(dawn, id), dawn.sheets[id].is_up()) {
      (true, false, true) => changes.push((poster.client, "covered"))
      (true, false, false) => changes.push((poster.client, "fell"))
      (false, true, _) => changes.push((poster.client, "uncovered"))
      else => {}
    }
  }

  changes
}

test "the news tells of each paying name that went or came back after my crew left" (
  seed: Int,
  site: Site,
  nights: [[PostOrTear; 3]; 8],
) {
  var game = rich_game(seed)
  for orders in nights {
    for order in orders { sign_and_play(edit game, Order { ..order, site }) }
    (dusk, clients) = (game.planned_town(), game.clients())
    news = game.pass_night().news
    told = news.changes.filter(entry => entry.0 == site).flat_map(entry => entry.1)
    expect name_changes(dusk.wall(site), game.town.wall(site), clients)
      == told.filter_map(change => match change {
        :covered(client, _) => some((client, Text("covered")))
        :fell(client) => some((client, Text("fell")))
        :uncovered(client) => some((client, Text("uncovered")))
        :resurfaced(_) => none
      })
  }
}

test "covering a name of the Snipes' is paid back the same night" {
  (start, contract) = game_with_a_client(1)
  var game = copy start
  game.town = Town()
  game.town.wall(:park).paste(small(:hobb, 0, 0, :snipe), 6)
  (column, revenges) = each((0, 1), (21, 0))
  game.post(:park, small(contract.client, column, 0), :plain)
  game.post(:chapel, small(contract.client, 0, 0), :plain)
  expect game.pass_night().news.revenges == revenges
}

test "each spoiled name of the Snipes' costs one of mine, for as long as any shows" {
  (start, contract) = game_with_a_client(1)
  var game = copy start
  game.town = Town()
  for site in [Site.park, :docks, :tavern] {
    game.town.wall(site).paste(small(:hobb, 0, 0, :snipe), 6)
    game.post(site, small(contract.client, 0, 0), :plain)
  }

  // With a name on every wall, there are three left to cover whatever the other crews do.
  for site in Site.all { game.town.wall(site).paste(small(contract.client, 21, 0), 6) }
  expect game.pass_night().news.revenges == 3

  game = start
  game.town = Town()
  game.town.wall(:park).paste(small(:hobb, 0, 0, :snipe), 6)

  // A name that nobody pays me for isn't worth their paper.
  for site in Site.all { game.town.wall(site).paste(small(:jumbo, 21, 0), 6) }
  game.tear(:park, Spot { column: 0, row: 0 })
  expect game.pass_night().news.revenges == 0
}

test "the night's own weather falls on every wall, and on a poster that has just gone up" {
  (start, contract) = game_with_a_client(1)
  var game = copy start
  site = each(Site.all)
  (tonight, grip) = each((Weather.dry, 6), (Weather.drizzle, 5), (Weather.downpour, 4))
  game.nights[0] = tonight
  game.nights[1] = if tonight is :dry { :downpour } else { :dry }
  game.town = Town()
  game.town.wall(site).paste(big(:jumbo, 0, 0, :bygone), 6)
  game.post(site, small(contract.client, 1, 1), :plain)
  expect game.pass_night().news.weather == tonight
  expect game.town.wall(site).sheets[..2].map(sheet => sheet.grip) == [6, grip]
}

test "on every night of the month, each rival crew pastes its share and no more" (
  seed: Int,
  nights: [PostOrTear; 29],
) {
  var game = rich_game(seed)
  for order in nights {
    sign_and_play(edit game, order)
    before = game.town
    revenges = game.pass_night().news.revenges
    grubbs_share = if game.day <= 14 { 2 } else { 3 }
    for (crew, share) in [(Crew.pym, 2), (Crew.snipe, 1 + revenges), (Crew.grubb, grubbs_share)] {
      expect pasted_by(game.town, crew) - pasted_by(before, crew) == share
    }
  }

  expect game.ending() == :polling_day
}

test "the election counts the morning's walls, and the thanks are what the winner paid" {
  var game = Game(1), rng = random.new(1)
  game.book.renew_offers(edit rng, 28, 9)
  rate = game.accept(:astor).rate
  game.day = 29
  game.nights[28] = :downpour

  // The rain takes Quill's poster before anyone reads it, and uncovers Astor's.
  game.town = Town()
  for site in Site.all {
    game.town.wall(site).paste(small(:astor, 0, 0), 6)
    game.town.wall(site).paste(small(:quill, 0, 0, :pym), 1)
  }

  account = game.pass_night().account

  // A rival's new sheet hides one of the six names.
  showing = Site.all.filter(site => is_name_legible(game.town.wall(site), 0))
  expect showing.size == 5
  readers = showing.map(site => [180, 240, 280, 100, 60, 60][Int(site)])
  winner = game.election.ranking()[0]
  expect (winner.candidate, winner.readers) == (:astor, readers.sum())
  expect account.gratuity == readers.sum(count => count * rate / 100)
}

test "the month ends on day 30, when the winner pays again" {
  var game = rich_game(1)
  for standing in game.election.ranking() { game.election.note_pay(standing.candidate, 700) }
  for _ in 1..29 {
    expect game.pass_night().account.gratuity == 0 and game.ending() is none
  }

  expect game.pass_night().account.gratuity == 700
  expect game.ending() == :polling_day and game.till == rich_game(1).till - 29 * 300 + 700
}

test "an estimate or a warning gives away neither the rivals' dice nor the later weather" (
  seed: Int,
  other_seed: Int,
  site: Site,
  nights: [[PostOrTear; 3]; 8],
) {
  var game = rich_game(seed)
  for orders in nights {
    for order in orders { sign_and_play(edit game, Order { ..order, site }) }

    // The twin differs in all that the player can't know yet.
    var twin = copy game
    twin.seed = other_seed
    for edit night in twin.nights[game.day + 2..] {
      night = if night is :downpour { :dry } else { :downpour }
    }

    client = game.clients().first() else panic("the orders sign a client")
    for line in ["estimate", "estimate {site.name}", "post {client.name} {site.name}"] {
      expect reply_to(edit game, [line]) == reply_to(edit twin, [line])
    }

    for line in game.clients().map(signed => "estimate {signed.name}") {
      expect reply_to(edit game, [line]) == reply_to(edit twin, [line])
    }

    // The tear is tried on a copy, so that the paper goes on piling up.
    var torn = copy game
    tear = "tear {site.name} {spot_name(orders[0].place.placement().corner)}"
    expect reply_to(edit torn, [tear]) == reply_to(edit twin, [tear])

    _ = game.pass_night()
  }
}

test "unless it says otherwise, a client's estimate is true of the weather that really comes" (
  seed: Int,
  site: Site,
  nights: [[PostOrTear; 3]; 8],
) {
  var game = rich_game(seed)
  for orders in nights {
    for order in orders { sign_and_play(edit game, Order { ..order, site }) }
    for contract in game.book.signed {
      estimate = client_estimate_for(game, contract)
      var town = game.planned_town()
      for day in game.day + 1..=contract.last_day {
        if estimate.unsure_from == day {
          expect day == game.day + 4
          break
        }

        town = town_after_rain(town, game.nights[day - 2])
        expect estimate.gains[day - game.day - 1] == earnings(town, day, contract).readers()
      }
    }

    _ = game.pass_night()
  }
}
