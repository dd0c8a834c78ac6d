// The bookkeeping: what a morning's crowds earn each contract, and the account that settles it.
import ./clients { Client }
import ./contracts { Book, Contract }
import ./election { Election, Standing }
import ./reading { Takings, read_sheet, shows_players_name, takings }
import ./town { Day, Site, Town, polling_day }

const wages = 300  // pence a night

// What one contract earned in a morning, on each wall where it has a poster.
pub data Earnings { client: Client, walls: List<Takings> }

pub fn Earnings.pay(self) -> Int { @walls.sum(wall => wall.pay) }

pub fn Earnings.readers(self) -> Size { @walls.sum(wall => wall.most_readers) }

pub data Account {
  earnings: List<Earnings>,
  closed: List<Contract>,
  gratuity: Size,
  materials: Size,
  wages: Size,
}

pub fn Account.balance(self) -> Int {
  claim result + @materials + @wages
    == @earnings.sum(earned => earned.walls.sum(wall => wall.pay))
      + @closed.sum(contract => if contract.readers >= contract.promised {
        contract.stake
      } else {
        -contract.stake
      })
      + @gratuity

  @earnings.sum(earned => earned.pay())
    + @closed.sum(contract => contract.settlement())
    + @gratuity
    - @materials
    - @wages
}

pub fn earnings(town: Town, day: Day, contract: Contract) -> Earnings {
  claim is_earned(result, town)
  claim is_paid_in_full(result, town, day, contract)

  // No wall is left out, and none is counted twice.
  claim every site: Site {
    if takings(town.wall(site), site, day, contract.client, contract.rate) is some(taken) {
      result.walls.has(taken)
    }
  }

  claim every at, taken in result.walls {
    takings(town.wall(taken.site), taken.site, day, contract.client, contract.rate) == taken
      and every earlier in 0..at { result.walls[earlier].site != taken.site }
  }

  walls = Site.all.filter_map(site => {
    takings(town.wall(site), site, day, contract.client, contract.rate)
  })

  // This step saves a long search for the first claim.
  prove every paid in walls {
    takings(town.wall(paid.site), paid.site, day, contract.client, contract.rate) == paid
  }

  Earnings { client: contract.client, walls }
}

// Pays the contracts, the stakes and the mayor's thanks, on what the crowds of `day` read in a
// town.
pub fn settle(
  edit book: Book,
  edit election: Election,
  town: Town,
  day: Day,
  materials: Size,
) -> Account {
  claim result.earnings.size == (old book).signed.size
  claim every at, contract in (old book).signed {
    result.earnings[at] == earnings(town, day, contract)
  }

  all_earnings = book.signed.map(contract => earnings(town, day, contract))

  // This step saves a long search.
  prove every at, contract in book.signed {
    all_earnings[at] == earnings(town, day, contract) and is_earned(all_earnings[at], town)
  }

  spec signed = book.signed
  spec standings = election.standings
  for done, earned in all_earnings {
    invariant book.signed.size == signed.size
    invariant every at, contract in signed {
      if at < done {
        is_credited(contract, book.signed[at], all_earnings[at])
      } else {
        book.signed[at] == contract
      }
    }

    invariant election.standings.size == standings.size
    invariant every at, before in standings {
      after = election.standings[at]
      after == Standing { ..before, paid: after.paid }
        and after.paid == before.paid + paid_by(before.candidate, all_earnings[..done])
    }

    book.add_readers(earned.client, earned.readers())
    election.note_pay(earned.client, earned.pay())
  }

  election.count_readers(town, day)
  gratuity = if day == polling_day { election.gratuity() } else { 0 }
  Account { earnings: all_earnings, closed: book.close(day), gratuity, materials, wages }
}

pub spec fn is_earned(earned: Earnings, town: Town) -> Bool {
  every paid in earned.walls {
    paid.pay == 0 or shows_players_name(town.wall(paid.site), earned.client)
  }
}

// No poster of ours for the client is worth more, at the signed rate, than its wall paid, or has
// more readers than its wall counted.
pub spec fn is_paid_in_full(earned: Earnings, town: Town, day: Day, contract: Contract) -> Bool {
  earned.client == contract.client and every site: Site {
    every id in 0..town.wall(site).sheets.size {
      if town.wall(site).has_up(id, :player, contract.client) {
        reading = read_sheet(town.wall(site), id, site, day)
        any paid in earned.walls {
          paid.site == site
            and paid.pay >= reading.pay(contract.rate)
            and paid.most_readers >= reading.readers
        }
      }
    }
  }
}

pub spec fn paid_by(client: Client, all_earnings: [Earnings]) -> Int {
  all_earnings.sum(earned => if earned.client == client {
    earned.walls.sum(wall => wall.pay)
  } else {
    0
  })
}

// A contract has gained one morning's readers, and its terms are as they were.
pub spec fn is_credited(before: Contract, after: Contract, earned: Earnings) -> Bool {
  after == Contract { ..before, readers: after.readers }
    and after.readers == before.readers + earned.walls.sum(wall => wall.most_readers)
}
