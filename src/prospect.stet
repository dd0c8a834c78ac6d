// How one promise would end, if nobody pastes or tears after the player's crew tonight.
import ./contracts { Contract }
import ./game { Game, earnings, rained_on }
import ./reports { money }
import ./town { Day, Town }
import ./weather { Weather }

// `gains` has the readers of each morning from `first_day` to the contract's last.
pub data Prospect { contract: Contract, first_day: Day, gains: List<Size> }

// The town as it is, and then on the morning after each of so many nights. The weather beyond the
// forecast is a secret, so those nights are taken as dry.
fn foreseen_towns(town: Town, forecast: [Weather], nights: Size) -> List<Town> {
  var towns: List<Town> = [town]
  for night in 0..nights {
    towns.push(rained_on(towns[night], forecast.get(night) else :dry))
  }

  towns
}

pub fn prospect_for(game: Game, contract: Contract) -> Prospect {
  require game.day < contract.last_day

  (first_day, nights) = (game.day + 1, contract.last_day - game.day)
  towns = foreseen_towns(game.planned_town(), game.forecast(), nights)
  gains = List.filled_by(nights, night => {
    earnings(towns[night + 1], first_day + night, contract).readers()
  })

  Prospect { contract, first_day, gains }
}

fn verdict_line(contract: Contract) -> Text {
  if contract.is_kept() { return "That wins the {money(contract.stake)} stake." }

  shortfall = (contract.promised - contract.readers).with_commas()
  "That's {shortfall} short, and loses the {money(contract.stake)} stake."
}

pub fn prospect_lines(prospect: Prospect) -> List<Text> {
  var contract = prospect.contract
  var lines: List<Text> = [
    "{contract.client.title}, if nobody pastes or tears after your crew tonight:",
  ]
  for night, gain in prospect.gains {
    contract.readers += gain
    total = "{contract.readers.with_commas()} of {contract.promised.with_commas()}"
    lines.push("  Day {prospect.first_day + night}: +{gain.with_commas()} makes {total}.")
  }

  lines + [verdict_line(contract)]
}
