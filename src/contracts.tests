import ./reading { read_sheet }
import ./samples { big, wall_of }
import ./town { Site }

fn book_with_every_offer(seed: Int, day: Day) -> Book {
  var book = Book(), rng = random.new(seed)
  book.renew_offers(edit rng, day, 9)
  book
}

test "an offer runs for at least two mornings, and ends by polling day" (seed: Int, day: Day) {
  offers = book_with_every_offer(seed, day).offers
  expect offers.size == if day <= 28 { 9 } else { 0 }
  expect offers.all(offer => day + 2 <= offer.last_day <= 30 and offer.stake > 0)
}

test "an offer can be accepted once, and its client makes no other meanwhile" {
  var book = book_with_every_offer(1, 1), rng = random.new(2)
  contract = book.accept(:molar)
  expect book.signed == [contract]
  expect book.accept(:molar) fails :no_offer(:molar)

  book.renew_offers(edit rng, 2, 9)
  expect book.offers.size == 8 and book.offers.all(offer => offer.client != :molar)
}

test "the player works for one candidate at a time" {
  var book = book_with_every_offer(1, 1)
  contract = book.accept(:hobb)
  expect book.accept(:quill) fails :already_serving(:hobb)
  _ = book.close(contract.last_day)
  expect book.accept(:quill).client == :quill
}

test "a contract closes on its last day, and the stake is won by exactly the promised readers" {
  var book = book_with_every_offer(1, 1)
  contract = book.accept(:zamboni)
  shortfall = each(0, 1)
  book.add_readers(:zamboni, contract.promised - shortfall)
  book.add_readers(:molar, 500)

  expect book.close(contract.last_day - 1).is_empty()
  expect book.close(contract.last_day).map(ended => ended.settlement())
    == [if shortfall == 0 { contract.stake } else { -contract.stake }]
  expect book.signed.is_empty()
}

// The readers of two big posters a night at eye level, on the best walls left, if none is covered.
fn readers_within_reach(offer: Contract, day: Day) -> Int {
  var bare = copy Site.all[..], posted = List<Site>(), readers = 0
  for morning in day + 1..=offer.last_day {
    bare.sort_by(site => readers_of_big_poster(offer.client, site, morning))
    posted += bare.split_off(max(bare.size - 2, 0))
    readers += posted.sum(site => readers_of_big_poster(offer.client, site, morning))
  }

  readers
}

fn readers_of_big_poster(client: Client, site: Site, day: Day) -> Int {
  read_sheet(wall_of([big(client, 0, 3)]), 0, site, day).readers
}

test "no offer is a trap: its promise is within reach, and its readers are worth the stake" (
  seed: Int,
) {
  day = each(1..=28)
  for offer in book_with_every_offer(seed, day).offers {
    expect 0 < offer.promised <= readers_within_reach(offer, day)
    expect offer.stake <= offer.promised * offer.rate / 100
  }
}
