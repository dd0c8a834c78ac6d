// The reply to `estimate CLIENT`: how one promise would end, if nobody pastes or tears after the
// player's crew tonight.
import ./accounts { earnings }
import ./contracts { Contract }
import ./estimate { estimate_for }
import ./foresight { foreseen }
import ./game { Game }
import ./reading { takings }
import ./reports { gain_text, money }
import ./town { Day, Site }
import ./wall { Wall }
import ./weather { Weather, after_rain }

// `gains` has the readers of each morning from `first_day` to the contract's last. If rain
// that isn't forecast yet could change them, `unsure_from` is the first morning beyond the
// forecast.
pub data ClientEstimate { contract: Contract, first_day: Day, gains: List<Size>, unsure_from: Day? }

fn readers_on(wall: Wall, site: Site, day: Day, contract: Contract) -> Size {
  takings(wall, site, day, contract.client, contract.rate)?.most_readers else 0
}

// Whether any weather could change what a wall adds to a promise, from the morning of `first_day`.
// The wettest nights aren't enough to try: a drizzle can uncover a name that a downpour brings
// down.
fn could_rain_matter(wall: Wall, site: Site, first_day: Day, contract: Contract) -> Bool {
  if wall.ids_of(:player, contract.client).is_empty() { return false }

  var possible: List<Wall> = [wall]
  for day in first_day..=contract.last_day {
    for dusk in copy possible {
      for weather in Weather.all { possible.push_unique(after_rain(dusk, weather)) }
    }

    if_dry = readers_on(wall, site, day, contract)
    if possible.any(dawn => readers_on(dawn, site, day, contract) != if_dry) { return true }
  }

  false
}

pub fn client_estimate_for(game: Game, contract: Contract) -> ClientEstimate {
  require game.day < contract.last_day
  claim result.contract == contract and result.first_day == game.day + 1
  claim result.gains.size == contract.last_day - game.day

  // Each morning is counted by a real morning's rule, with that day's crowds.
  claim every night, gain in result.gains {
    towns = foreseen(game.planned_town(), game.forecast(), result.gains.size)
    gain == earnings(towns[night + 1], game.day + 1 + night, contract).readers()
  }

  (first_day, nights) = (game.day + 1, contract.last_day - game.day)
  forecast = game.forecast()
  towns = foreseen(game.planned_town(), forecast, nights)
  gains = List.filled_by(nights, night => {
    earnings(towns[night + 1], first_day + night, contract).readers()
  })

  beyond = first_day + forecast.size
  is_unsure = beyond <= contract.last_day
    and Site.all.any(
      site => could_rain_matter(towns[forecast.size].wall(site), site, beyond, contract)
    )
  ClientEstimate { contract, first_day, gains, unsure_from: if is_unsure { beyond } else { none } }
}

fn verdict_line(contract: Contract) -> Text {
  if contract.is_kept() { return "That wins the {money(contract.stake)} stake." }

  shortfall = (contract.promised - contract.readers).with_commas()
  "That's {shortfall} short, and loses the {money(contract.stake)} stake."
}

pub fn client_estimate_lines(estimate: ClientEstimate) -> List<Text> {
  var contract = estimate.contract
  var lines: List<Text> = [
    "{contract.client.title}, if nobody pastes or tears after your crew tonight:",
  ]
  for night, gain in estimate.gains {
    day = estimate.first_day + night
    if estimate.unsure_from == day {
      lines.push("The forecast ends there, and rain could change the rest. If it stays dry:")
    }

    contract.readers += gain
    lines.push("  Day {day}: {gain_text(gain, contract)}")
  }

  lines + [verdict_line(contract)]
}

// Tomorrow's readers, and the total with them, are those of plain `estimate`.
pub proof fn agrees_with_estimate(game: Game, at: Int) {
  require 0 <= at < game.book.signed.size, game.day < game.book.signed[at].last_day
  claim if client_estimate_for(game, game.book.signed[at]) returns estimate {
    if estimate_for(game) returns plain {
      estimate.gains[0] == plain.account.earnings[at].readers() and every running in plain.running {
        if running.client == estimate.contract.client {
          running.readers == estimate.contract.readers + estimate.gains[0]
        }
      }
    }
  }
}

// The till, the rivals' dice and the weather beyond the forecast have no part in an estimate.
pub proof fn gives_nothing_away(game: Game, twin: Game, contract: Contract) {
  require game.day < contract.last_day, game.day == twin.day, game.forecast() == twin.forecast()
  require game.town == twin.town, game.cart == twin.cart
  claim if client_estimate_for(game, contract) returns estimate {
    if client_estimate_for(twin, contract) returns twins { estimate == twins }
  }
}
