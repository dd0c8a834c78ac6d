import ./drawn { Order, play, try_first_offer }
import ./session { answer }

// What a wall's estimate said of one sheet on one morning.
data Prediction { site: Site, id: Int, day: Int, is_up: Bool }

fn ask_about(edit game: Game, site: Site) -> List<Prediction> {
  sheets = game.planned_town().wall(site).sheets
  var rows = answer(edit game, "estimate {site.name}").lines, predictions = List<Prediction>()
  for id, sheet in sheets {
    if not sheet.is_up() { continue }

    // The oldest sheet is listed last, and its mornings follow seven other words.
    row = rows.pop() else panic("too few rows")
    for night, state in row.words().list()[7..] {
      is_up = state == "shows" or state == "covered"
      predictions.push(Prediction { site, id, day: game.day + 1 + night, is_up })
    }
  }

  predictions
}

test "whoever pastes afterward, each sheet falls on the night that the estimate or warning said" (
  seed: Int,
  site: Site,
  nights: [[Order; 3]; 8],
) {
  var game = Game(seed), predictions = List<Prediction>()
  for orders in nights {
    if game.ending() is not none { break }
    try_first_offer(edit game)
    for order in orders {
      loaded = game.cart.jobs.size

      // Keeping to one wall piles the paper up there.
      reply = play(edit game, Order { ..order, site })
      is_up = reply.last() != "That won't last the night."
      if order.kind is :post and game.cart.jobs.size > loaded {
        id = game.planned_town().wall(site).sheets.size - 1
        predictions.push(Prediction { site, id, day: game.day + 1, is_up })
      } else {
        expect is_up
        if game.cart.jobs.size != loaded { predictions.retain(said => said.site != site) }
      }

      predictions += ask_about(edit game, site)
    }

    for other in Site.all { predictions += ask_about(edit game, other) }
    _ = answer(edit game, "go")
    for said in predictions.filter(said => said.day == game.day) {
      expect game.town.wall(said.site).sheets[said.id].is_up() == said.is_up
    }
  }
}
