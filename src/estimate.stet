// Tomorrow's account, supposing that no other crew comes out tonight.
import ./contracts { Contract }
import ./game { Account, Game, rained_on, settle }
import ./reports { account_lines }
import ./town { Day, polling_day }

// `running` has the contracts that run beyond `day`, with that morning's readers counted.
pub data Estimate { day: Day, account: Account, till: Int, running: List<Contract> }

pub fn estimate_for(game: Game) -> Estimate {
  require game.day < polling_day

  day = game.day + 1
  dawn = rained_on(game.planned_town(), game.forecast()[0])
  var book = copy game.book, election = copy game.election
  account = settle(edit book, edit election, dawn, day, game.cart.price(game.day))
  Estimate { day, account, till: game.till + account.balance(), running: book.signed }
}

// The readers that each morning after `day` would have to bring, to keep a promise.
fn daily_need(contract: Contract, day: Day) -> Int {
  require day < contract.last_day

  (contract.promised - contract.readers).ceil_div(contract.last_day - day)
}

fn promise_line(estimate: Estimate, contract: Contract) -> Text {
  earned = estimate.account.earnings.first_where(earned => earned.client == contract.client)
    else panic("every contract is in the account")
  total = "{contract.readers.with_commas()} of {contract.promised.with_commas()}"
  rest: Text = if contract.is_kept() {
    "That keeps it."
  } else {
    "Then {daily_need(contract, estimate.day).with_commas()} a morning to day {contract.last_day}."
  }

  "  {contract.client.title}: +{earned.readers().with_commas()} makes {total}. {rest}"
}

pub fn estimate_lines(estimate: Estimate) -> List<Text> {
  var lines: List<Text> = ["Day {estimate.day}, if no other crew comes out:"]
  lines += account_lines("ESTIMATE", estimate.account, estimate.till)
  if estimate.till < 0 {
    lines.push("That would bankrupt you.")
  } else if not estimate.running.is_empty() {
    lines += ["", "PROMISES"]
    for contract in estimate.running { lines.push(promise_line(estimate, contract)) }
  }

  lines
}
