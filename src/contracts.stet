// The contracts on offer, and those that the player has accepted.
import random
import ./clients { Client, Trade, paying_clients }
import ./reading { Rate }
import ./town { Day, polling_day }

// A contract pays each morning up to `last_day`. Then the player wins the `stake` if the name has
// had the `promised` readers in all, and forfeits it if not.
pub data Contract {
  client: Client,
  rate: Rate,
  last_day: Day,
  promised: Size,
  stake: Size,
  readers: Size = 0,
}

pub fn Contract.is_kept(self) -> Bool { @readers >= @promised }

pub fn Contract.settlement(self) -> Int {
  if @is_kept() { @stake } else { -@stake }
}

// The least that a trade asks and pays. An offer can be up to half as much again.
data Terms { mornings: Int, rate: Int, daily_readers: Int }

// Circuses pay well and soon leave, dentists are mean and patient, and candidates get desperate.
fn terms_for(trade: Trade, day: Day) -> Terms {
  match trade {
    :candidate => Terms { mornings: 5, rate: 26 + day, daily_readers: 450 }
    :circus => Terms { mornings: 3, rate: 44, daily_readers: 450 }
    :dentist => Terms { mornings: 7, rate: 28, daily_readers: 450 }
    :bygone => panic("bygone campaigns make no offers")
  }
}

fn roll_offer(edit rng: random.Rng, client: Client, day: Day) -> Contract {
  terms = terms_for(client.trade, day)
  mornings = min(rng.between(terms.mornings, terms.mornings * 3 / 2), polling_day - day)
  rate = rng.between(terms.rate, terms.rate * 3 / 2)
  daily_readers = rng.between(terms.daily_readers, terms.daily_readers * 3 / 2)
  promised = (daily_readers * mornings).round_up(100)

  // The stake is about half of what the promised readers would pay.
  stake = (promised * rate / 200).round_up(50)
  Contract { client, rate, last_day: day + mornings, promised, stake }
}

pub type NoDeal = no_offer(Client) | already_serving(Client)

pub type Book { pub readonly offers: List<Contract> = [], pub readonly signed: List<Contract> = [] }
  // No client has two contracts or offers, so no poster is paid for or counted twice.
  claim has_no_client_twice(@signed) and has_no_client_twice(@offers)
  // The player works for one candidate at a time.
  claim @signed.count(contract => contract.client.trade is :candidate) <= 1
  claim every offer in @offers {
    offer.readers == 0 and every contract in @signed { contract.client != offer.client }
  }

pub spec fn has_no_client_twice(contracts: [Contract]) -> Bool {
  every at, contract in contracts {
    every earlier in 0..at { contracts[earlier].client != contract.client }
  }
}

pub fn Book.new() -> Book { Book {} }

pub fn Book.contract_for(self, client: Client) -> Contract? {
  @signed.first_where(contract => contract.client == client)
}

// Offers last for one day. Nobody makes one on the eve of the poll, or while they're under
// contract.
pub fn Book.renew_offers(edit self, edit rng: random.Rng, day: Day, count: Size) {
  claim @signed == old @signed

  @offers.clear()
  if day >= polling_day - 1 { return }

  free = paying_clients.filter(client => @contract_for(client) is none)
  prove every j in 0..free.size {
    every i in 0..j { free[i] != free[j] }
  }

  chosen = rng.sample(free, min(count, free.size))
  prove every j in 0..chosen.size {
    every i in 0..j { chosen[i] != chosen[j] }
  }

  for done, client in chosen {
    invariant @offers.size == done
    invariant every at, offer in @offers { offer.client == chosen[at] and offer.readers == 0 }

    @offers.push(roll_offer(edit rng, client, day))
  }
}

// The candidate who would object to the player's working for this client.
pub fn Book.objector_to(self, client: Client) -> Client? {
  if client.trade is not :candidate { return none }
  @signed.first_where(contract => contract.client.trade is :candidate)?.client
}

pub fn Book.accept(edit self, client: Client) -> Contract {
  claim if fails { self == old self }

  // An offer is only refused if it's a second candidate's.
  claim succeeds
    == ((old @offers).any(offer => offer.client == client)
      and not (client.trade is :candidate
        and (old @signed).any(contract => contract.client.trade is :candidate)))

  // What's signed is just what was offered.
  claim if succeeds {
    result.client == client and (old @offers).has(result) and @signed == old @signed + [result]
  }

  at = @offers.find_where(offer => offer.client == client) else fail NoDeal.no_offer(client)
  if @objector_to(client) is some(objector) { fail NoDeal.already_serving(objector) }

  contract = @offers.remove(at)
  @signed.push(contract)
  contract
}

pub fn Book.add_readers(edit self, client: Client, readers: Size) {
  claim @offers == old @offers and @signed.size == (old @signed).size
  claim every at, contract in old @signed {
    @signed[at] == Contract { ..contract, readers: @signed[at].readers }
      and @signed[at].readers
        == contract.readers + if contract.client == client { readers } else { 0 }
  }

  for edit contract in @signed {
    if contract.client == client { contract.readers += readers }
  }
}

// Removes the contracts whose last morning this is, and returns them.
pub fn Book.close(edit self, day: Day) -> List<Contract> {
  claim result == (old @signed).filter(contract => contract.last_day <= day)
  claim @signed == (old @signed).filter(contract => contract.last_day > day)

  ended = @signed.filter(contract => contract.last_day <= day)
  @signed.retain(contract => contract.last_day > day)
  ended
}
