// The reply to plain `estimate`: tomorrow's account, if no other crew comes out tonight.
import ./accounts { Account, earnings, is_credited, settle }
import ./clients { Client }
import ./contracts { Contract }
import ./game { Game, Night }
import ./reading { Rate, Takings, covering_never_pays, takings }
import ./reports { account_lines, gain_text }
import ./rivals
import ./town { Day, Site, Town, polling_day }
import ./weather { rain_ignores_later_sheets, town_after_rain }

// `running` has the contracts that run beyond `day`, with that morning's readers counted.
pub data Estimate { day: Day, account: Account, till: Int, running: List<Contract> }

fn undisturbed_dawn(game: Game) -> Town {
  require game.day < polling_day

  town_after_rain(game.planned_town(), game.tonights_weather())
}

pub fn estimate_for(game: Game) -> Estimate {
  require game.day < polling_day
  claim result.day == game.day + 1 and result.till == game.till + result.account.balance()
  claim result.account.materials == game.cart.price(game.day) and result.account.wages == 300

  // Each contract is paid as on any morning, but for the walls of a night without rivals.
  claim result.account.earnings.size == game.book.signed.size
  claim every at, contract in game.book.signed {
    result.account.earnings[at] == earnings(undisturbed_dawn(game), result.day, contract)
  }

  // A promise that runs on has gained just those readers.
  claim every at, contract in game.book.signed {
    every running in result.running {
      if running.client == contract.client {
        is_credited(contract, running, result.account.earnings[at])
      }
    }
  }

  day = game.day + 1
  var book = copy game.book, election = copy game.election
  account = settle(edit book, edit election, undisturbed_dawn(game), day, game.cart.price(game.day))
  Estimate { day, account, till: game.till + account.balance(), running: book.signed }
}

// The readers that each morning after `day` would have to bring, to keep a promise.
fn daily_need(contract: Contract, day: Day) -> Int {
  require day < contract.last_day

  (contract.promised - contract.readers).ceil_div(contract.last_day - day)
}

fn promise_line(estimate: Estimate, contract: Contract) -> Text {
  earned = estimate.account.earnings.first_where(earned => earned.client == contract.client)
    else panic("every contract is in the account")
  rest: Text = if contract.is_kept() {
    "That keeps it."
  } else {
    "Then {daily_need(contract, estimate.day).with_commas()} a morning to day {contract.last_day}."
  }

  "  {contract.client.title}: {gain_text(earned.readers(), contract)} {rest}"
}

pub fn estimate_lines(estimate: Estimate) -> List<Text> {
  var lines: List<Text> = ["Day {estimate.day}, if no other crew comes out:"]
  lines += account_lines("ESTIMATE", estimate.account, estimate.till)
  if estimate.till < 0 {
    lines.push("That would bankrupt you.")
  } else if not estimate.running.is_empty() {
    lines += ["", "PROMISES"]
    for contract in estimate.running { lines.push(promise_line(estimate, contract)) }
  }

  lines
}

// The rivals' dice and the later weather have no part in an estimate.
pub proof fn gives_nothing_away(game: Game, twin: Game) {
  require game.day < polling_day, game.day == twin.day
  require game.tonights_weather() == twin.tonights_weather()
  require game.town == twin.town, game.cart == twin.cart, game.till == twin.till
  require game.book == twin.book, game.election == twin.election
  claim if estimate_for(game) returns estimate {
    if estimate_for(twin) returns twins { estimate == twins }
  }
}

// No wall pays more in the morning than was estimated, and one that the rivals left alone pays just
// that.
pub proof fn pay_is_foreseen(
  game: Game,
  night: Night,
  foreseen: Town,
  site: Site,
  client: Client,
  rate: Rate,
  paid: Takings?,
  estimated: Takings?,
) {
  require game.day < polling_day, night == game.tonight(), foreseen == undisturbed_dawn(game)
  require paid == takings(night.dawn.wall(site), site, game.day + 1, client, rate)
  require estimated == takings(foreseen.wall(site), site, game.day + 1, client, rate)
  claim (paid?.pay else 0) <= (estimated?.pay else 0)
  claim if night.midnight.wall(site).sheets.size == night.dusk.wall(site).sheets.size {
    paid == estimated
  }

  (dusk, midnight, dawn) = (night.dusk.wall(site), night.midnight.wall(site), night.dawn.wall(site))
  rain_ignores_later_sheets(
    dusk,
    foreseen.wall(site),
    midnight,
    dawn,
    night.weather,
    dusk.sheets.size,
  )
  rivals.none_is_the_players(night.dusk, night.midnight, site)
  covering_never_pays(foreseen.wall(site), dawn, site, game.day + 1, client, rate, paid, estimated)
}
