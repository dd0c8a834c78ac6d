fn book_with_every_offer(seed: Int, day: Day) -> Book {
  var book = Book(), rng = random.new(seed)
  book.renew_offers(edit rng, day, 9)
  book
}

test "an offer runs for at least two mornings, and ends by polling day" (seed: Int, day: Day) {
  offers = book_with_every_offer(seed, day).offers
  expect offers.size == if day <= 28 { 9 } else { 0 }
  expect offers.all(offer => day + 2 <= offer.last_day <= 30 and offer.stake > 0)
}

test "an offer can be accepted once, and its client makes no other meanwhile" {
  var book = book_with_every_offer(1, 1), rng = random.new(2)
  contract = book.accept(:molar)
  expect book.signed == [contract]
  expect book.accept(:molar) fails :no_offer(:molar)

  book.renew_offers(edit rng, 2, 9)
  expect book.offers.size == 8 and book.offers.all(offer => offer.client != :molar)
}

test "the player works for one candidate at a time" {
  var book = book_with_every_offer(1, 1)
  contract = book.accept(:hobb)
  expect book.accept(:quill) fails :already_serving(:hobb)
  _ = book.close(contract.last_day)
  expect book.accept(:quill).client == :quill
}

test "a contract closes on its last day, and the stake is won by exactly the promised readers" {
  var book = book_with_every_offer(1, 1)
  contract = book.accept(:zamboni)
  shortfall = each(0, 1)
  book.add_readers(:zamboni, contract.promised - shortfall)
  book.add_readers(:molar, 500)

  expect book.close(contract.last_day - 1).is_empty()
  expect book.close(contract.last_day).map(ended => ended.settlement())
    == [if shortfall == 0 { contract.stake } else { -contract.stake }]
  expect book.signed.is_empty()
}
