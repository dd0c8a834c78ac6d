import ./reading { Reading }

expect [0, 5, 1230, -5, -100].map(pence => money(pence))
  == ["£0.00", "£0.05", "£12.30", "-£0.05", "-£1.00"]

fn takings_at(site: Site, readers: Size, words_read: Size, pay: Size) -> Takings {
  Takings { site, reading: Reading { readers, words_read, words: 2 }, pay, most_readers: readers }
}

test "the account shows each wall's pay, or why there was none" {
  walls = [
    takings_at(:station, 270, 2, 54),
    takings_at(:docks, 0, 2, 0),
    takings_at(:park, 90, 1, 13),
  ]
  account = Account {
    earnings: [Earnings { client: :hobb, walls }],
    closed: [
      Contract { client: :hobb, rate: 20, last_day: 6, promised: 4000, stake: 400, readers: 3999 },
    ],
    gratuity: 0,
    materials: 110,
    wages: 300,
  }

  expect account_lines("ACCOUNT", account, 1257) == [
    "ACCOUNT        Station   Market    Docks   Tavern     Park   Chapel",
    "  HOBB           £0.54        -  covered        -    £0.13*       -     £0.67",
    "  Stake lost to HOBB: 3,999 readers of 4,000 promised                  -£4.00",
    "  Paper and paste                                                      -£1.10",
    "  Wages                                                                -£3.00",
    "  In the till                                                          £12.57",
    "  * Part of the message was covered.",
  ]
}

test "a contract shows its terms and its progress" {
  contract = Contract {
    client: :molar,
    rate: 15,
    last_day: 9,
    promised: 5200,
    stake: 400,
    readers: 1080,
  }

  expect contract_line(contract, "1,080 of 5,200").words().list()
    == ["MOLAR,", "dentist", "15p", "day", "9", "1,080", "of", "5,200", "£4.00"]
  expect book_lines(Book()) == ["You have no contracts, and there are no offers."]
}
