import ./drawn { Order, PostOrTear, sign_and_play }
import ./game { Game, rich_game }
import ./samples { game_after, reply_to, shows_name }

test "whatever the orders, a morning only pays for names that show" (
  seed: Int,
  nights: [[PostOrTear; 4]; 6],
) {
  var game = Game(seed)
  for orders in nights {
    if game.ending() is not none { break }
    for order in orders { sign_and_play(edit game, order) }
    for earned in game.pass_night().account.earnings {
      expect earned.walls.all(
        wall => wall.pay == 0 or shows_name(game.town.wall(wall.site), earned.client)
      )
    }
  }
}

// The readers of each of the player's posters for a client on one wall this morning.
fn readers_by_poster(game: Game, site: Site, client: Client) -> List<Int> {
  wall = game.town.wall(site)
  var counts = List<Int>()
  for id, sheet in wall.sheets {
    poster = sheet.placement.poster
    if poster.crew is :player and poster.client == client {
      counts.push(read_sheet(wall, id, site, game.day).readers)
    }
  }

  counts
}

test "whatever the orders, a stake is settled on each wall's most-read poster of each morning" (
  seed: Int,
  sites: [Site; 2],
  nights: [[PostOrTear; 4]; 6],
) {
  var game = rich_game(seed), counts = Map<Client, Int>()
  for orders in nights {
    // Keeping to two walls crowds a client's posters together.
    for at, order in orders {
      sign_and_play(edit game, Order { ..order, site: sites[at % 2] })
    }

    account = game.pass_night().account
    for contract in game.book.signed + account.closed {
      counts.get_or_insert(contract.client, 0) += Site.all.sum(
        site => readers_by_poster(game, site, contract.client).max() else 0
      )
      expect counts.get(contract.client) == contract.readers
    }

    for contract in account.closed {
      is_won = counts.swap_remove(contract.client) is some(count) and count >= contract.promised
      expect contract.settlement() == if is_won { contract.stake } else { -contract.stake }
    }
  }
}

test "a promise counts the most-read poster on a wall, which may not be the one that pays" {
  (orders, pay, progress): (List<Str>, Str, Str) = each(
    // The small poster hides the big one's message, and earns more from fewer readers.
    (["post molar station d1 big", "post molar station g3"], "£2.16 ", "900 of 5,500"),
    // A poster in the high rows earns more than one whose message another client hides.
    (
      ["post molar station e1", "post yankle station f1", "post molar station a22"],
      "£1.44 ",
      "540 of 5,500",
    ),
    (["post molar station d1 big", "post yankle station g3"], "£1.80*", "900 of 5,500"),
    // Both names show, but the wall counts once.
    (["post molar station d1 big", "post molar station d22"], "£3.00*", "900 of 5,500"),
    // The small poster hides the big one's name.
    (["post molar station d1 big", "post molar station f3"], "£1.80*", "540 of 5,500"),
  )
  var game = game_after(2, ["accept molar"])
  if orders.any(order => order.contains("yankle")) { _ = reply_to(edit game, ["accept yankle"]) }
  morning = reply_to(edit game, orders + ["go"])
  expect morning.contains("\n  MOLAR          {pay}")
  expect morning.contains("\n  MOLAR, dentist                    40p   day 11        {progress}")
}
