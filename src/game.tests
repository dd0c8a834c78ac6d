import ./cart
import ./reading { is_name_legible }
import ./samples { big, small }
import ./screens { cart_line }

// These three helpers are here because only this module may set a game's fields or see its secrets.

// A game that can afford every order and can't go bankrupt, for the tests that need it to last
// however badly it's played.
pub fn rich_game(seed: Int) -> Game {
  var game = Game(seed)
  game.till = 100_000
  game
}

// A game that differs from this one in all that the player can't know yet.
pub fn twin_of(game: Game, other_seed: Int) -> Game {
  var twin = copy game
  twin.seed = other_seed
  for edit night in twin.nights[game.day + 2..] {
    night = if night is :downpour { :dry } else { :downpour }
  }

  twin
}

// The weather of the night before the morning of `day`, even if it isn't forecast yet.
pub fn real_weather_before(game: Game, day: Day) -> Weather { game.nights[day - 2] }

fn game_with_a_client(seed: Int) -> (Game, Contract) {
  var game = Game(seed)
  contract = game.accept(game.book.offers[0].client)
  (game, contract)
}

test "orders need a contract, room on the wall and something to tear" {
  var game = Game(1)
  client = game.book.offers[0].client
  expect game.post(:park, small(client, 0, 0), :plain) fails Refusal.no_contract(client)
  _ = game.accept(client)
  expect game.post(:park, small(client, 22, 0), :plain) fails Refusal.off_the_wall(_)
  game.town = Town()
  expect game.tear(:park, Spot { column: 0, row: 0 }) fails Refusal.bare_brick
}

test "an order that's taken back changes nothing" (seed: Int) {
  (start, contract) = game_with_a_client(seed)
  var game = copy start
  game.post(:park, small(contract.client, 0, 0), :thick)
  expect game.town == start.town and game.planned_town() != start.town
  _ = game.undo()
  expect game == start
}

test "a post has to be paid for from the till, at the day's prices" {
  (start, contract) = game_with_a_client(1)
  var game = copy start
  game.day = 28
  game.till = 94
  expect game.post(:park, small(contract.client, 0, 0), :plain) fails cart.Shortage.money
  game.till = 95
  game.post(:park, small(contract.client, 0, 0), :plain)
  expect cart_line(game).ends_with("Spending £0.95 of £0.95.")
}

test "there are three new offers on day 1, then two a day, and none on the last two days" (
  seed: Int,
) {
  var game = rich_game(seed), seen = Set<List<Client>>()
  expect game.book.offers.size == 3
  for day in 2..=30 {
    _ = game.pass_night()
    expect game.book.offers.size == if day <= 28 { 2 } else { 0 }
    seen.add(game.book.offers.map(offer => offer.client))
  }

  // The same dice every day would bring the same clients.
  expect seen.size > 2
}

test "an idle business pays wages until it's bankrupt" {
  var game = Game(1)
  while game.ending() is none { expect game.pass_night().account.balance() == -300 }
  expect (game.ending(), game.day, game.till) == (some(Ending.bankrupt), 12, -300)
}

test "a contract pays through its last morning, and its posters earn nothing after" {
  var game = rich_game(1)
  contract = game.accept(game.book.offers[0].client)
  while game.day < contract.last_day {
    game.post(:station, small(contract.client, 0, 0), :thick)
    account = game.pass_night().account
    expect account.earnings.map(earned => earned.client) == [contract.client]
    expect account.closed.size == if game.day == contract.last_day { 1 } else { 0 }
  }

  expect game.pass_night().account.earnings.is_empty()
}

test "a morning pays the rate that was signed, however high" {
  var game = Game(1), rng = random.new(1)

  // The best offer of the month is a candidate's 81p, on day 28.
  while not game.book.offers.any(offer => offer.client is :hobb and offer.rate == 81) {
    game.book.renew_offers(edit rng, 28, 9)
  }

  _ = game.accept(:hobb)

  // The top rows are out of Grubb's reach, and 240 of the market's 600 read a small poster there.
  game.town = Town()
  game.post(:market, small(:hobb, 0, 0), :plain)
  earned = game.pass_night().account.earnings[0]
  expect earned.readers() == 240 and earned.pay() == 240 * 81 / 100
}

test "covering a name of the Snipes' is paid back the same night" {
  (start, contract) = game_with_a_client(1)
  var game = copy start
  game.town = Town()
  game.town.wall(:park).paste(small(:hobb, 0, 0, :snipe), 6)
  (column, revenges) = each((0, 1), (21, 0))
  game.post(:park, small(contract.client, column, 0), :plain)
  game.post(:chapel, small(contract.client, 0, 0), :plain)
  expect game.pass_night().news.revenges == revenges
}

test "each spoiled name of the Snipes' costs one of mine, for as long as any shows" {
  (start, contract) = game_with_a_client(1)
  var game = copy start
  game.town = Town()
  for site in [Site.park, :docks, :tavern] {
    game.town.wall(site).paste(small(:hobb, 0, 0, :snipe), 6)
    game.post(site, small(contract.client, 0, 0), :plain)
  }

  // With a name on every wall, there are three left to cover whatever the other crews do.
  for site in Site.all { game.town.wall(site).paste(small(contract.client, 21, 0), 6) }
  expect game.pass_night().news.revenges == 3

  game = start
  game.town = Town()
  game.town.wall(:park).paste(small(:hobb, 0, 0, :snipe), 6)

  // A name that nobody pays me for isn't worth their paper.
  for site in Site.all { game.town.wall(site).paste(small(:jumbo, 21, 0), 6) }
  game.tear(:park, Spot { column: 0, row: 0 })
  expect game.pass_night().news.revenges == 0
}

test "the night's own weather falls on every wall, and on a poster that has just gone up" {
  (start, contract) = game_with_a_client(1)
  var game = copy start
  site = each(Site.all)
  (tonight, grip) = each((Weather.dry, 6), (Weather.drizzle, 5), (Weather.downpour, 4))
  game.nights[0] = tonight
  game.nights[1] = if tonight is :dry { :downpour } else { :dry }
  game.town = Town()
  game.town.wall(site).paste(big(:jumbo, 0, 0, :bygone), 6)
  game.post(site, small(contract.client, 1, 1), :plain)
  expect game.pass_night().news.weather == tonight
  expect game.town.wall(site).sheets[..2].map(sheet => sheet.grip) == [6, grip]
}

test "the election counts the morning's walls, and the thanks are what the winner paid" {
  var game = Game(1), rng = random.new(1)
  game.book.renew_offers(edit rng, 28, 9)
  rate = game.accept(:astor).rate
  game.day = 29
  game.nights[28] = :downpour

  // The rain takes Quill's poster before anyone reads it, and uncovers Astor's.
  game.town = Town()
  for site in Site.all {
    game.town.wall(site).paste(small(:astor, 0, 0), 6)
    game.town.wall(site).paste(small(:quill, 0, 0, :pym), 1)
  }

  account = game.pass_night().account

  // A rival's new sheet hides one of the six names.
  showing = Site.all.filter(site => is_name_legible(game.town.wall(site), 0))
  expect showing.size == 5
  readers = showing.map(site => [180, 240, 280, 100, 60, 60][Int(site)])
  winner = game.election.ranking()[0]
  expect (winner.candidate, winner.readers) == (:astor, readers.sum())
  expect account.gratuity == readers.sum(count => count * rate / 100)
}

test "the month ends on day 30, when the winner pays again" {
  var game = rich_game(1)
  for standing in game.election.ranking() { game.election.note_pay(standing.candidate, 700) }
  for _ in 1..29 {
    expect game.pass_night().account.gratuity == 0 and game.ending() is none
  }

  expect game.pass_night().account.gratuity == 700
  expect game.ending() == :polling_day and game.till == rich_game(1).till - 29 * 300 + 700
}
