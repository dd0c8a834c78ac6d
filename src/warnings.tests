import ./contracts { Book }
import ./drawn { Order, PostOrTear, sign_and_play }
import ./game { rich_game }
import ./samples { game_after, reply_to, station_pair }
import ./screens { cart_line }

test "a post that would peel or be dragged down tonight is taken, with a warning" {
  var game = game_after(4, ["accept quill", "accept barnaby"])

  // This one peels too, but not until the second night.
  expect reply_to(edit game, ["post quill market d7"]).ends_with("Spending £0.55 of £30.00.")
  expect reply_to(edit game, ["post barnaby market c5 big"])
    .ends_with("Spending £1.65 of £30.00.\nThat won't last the night.")
  expect reply_to(edit game, ["post quill market d7 thick"])
    .ends_with("Spending £2.35 of £30.00.\nThat won't last the night.")
  expect game.cart.jobs.size == 3

  // The warning is only about the poster that has just been ordered.
  expect reply_to(edit game, ["undo"]).ends_with("Spending £1.65 of £30.00.")
  expect reply_to(edit game, ["post quill market a22"]).ends_with("Spending £2.20 of £30.00.")
}

test "the foreman's choice gets the warning too, if no spot lasts" {
  var game = Game(4)
  posted = reply_to(edit game, ["accept barnaby", "post barnaby park big"])
  expect posted.contains("\nB ╔═════════════════╗")
  expect posted.ends_with("Spending £1.10 of £30.00.\nThat won't last the night.")
}

test "a tear says that it loses a poster that's stuck to the sheet, and stands all the same" {
  var game = Game(1)
  posted = reply_to(edit game, ["accept crowne", "post crowne market d17"])
  expect reply_to(edit game, ["tear market c15"])
    .ends_with("Spending £0.55 of £30.00.\nThat loses your CROWNE poster at D17.")
  expect game.cart.jobs.size == 2
  expect reply_to(edit game, ["undo"]) == posted
}

// The lines after "Left:" in the reply to the last of some orders.
fn warnings_after(take game: Game, orders: [Str]) -> List<Text> {
  reply = reply_to(edit game, orders)
  rest = reply.cut_text("\nLeft: ").1 else panic("the order was refused")
  rest.lines()[1..].map(line => "{line}")
}

test "a tear names the very poster that's torn, but not one that it uncovers" {
  expect warnings_after(Game(1), ["accept crowne", "post crowne market d17", "tear market d17"])
    == ["That loses your CROWNE poster at D17."]
  expect warnings_after(station_pair(), ["tear station g3"])
    == ["That loses your BARNABY poster at G3."]

  tavern = game_after(4, ["accept zamboni", "accept barnaby", "post zamboni tavern d1 big"])
  expect warnings_after(tavern, ["post barnaby tavern e2 thick", "tear tavern e2"])
    == ["That loses your BARNABY poster at E2."]
}

test "a tear doesn't name a poster that keeps another hold" {
  posted = game_after(1, ["accept crowne", "post crowne market d10"])
  expect warnings_after(posted, ["tear market c15"]).is_empty()
}

test "a tear names a poster whose last hold peels tonight, but not one that would fall anyway" {
  pile = game_after(20, [
    "accept zamboni",
    "accept quill",
    "post quill tavern f4",
    "post quill tavern f4",
    "post quill tavern f4",
    "post zamboni tavern d4 thick",
  ])
  expect warnings_after(pile, ["tear tavern a4"]) == ["That loses your ZAMBONI poster at D4."]
  expect warnings_after(pile, ["tear tavern h4"]).is_empty()
}

test "a tear names the first pasted first, and no poster whose contract has ended" {
  morning = game_after(20, ["accept zamboni", "accept quill", "post zamboni tavern a5 thick", "go"])
  expect warnings_after(morning, ["post quill tavern b6", "tear tavern a4"])
    == ["That loses your ZAMBONI poster at A5.", "That loses your QUILL poster at B6."]
  expect warnings_after(morning, ["go", "go", "tear tavern a4"]).is_empty()
}

test "a tear has a line for each copy at one spot, even the one that's wholly covered" {
  twins = game_after(1, ["accept crowne", "post crowne market d17", "post crowne market d17"])
  expect warnings_after(twins, ["tear market c15"])
    == ["That loses your CROWNE poster at D17.", "That loses your CROWNE poster at D17."]
}

// What the player should hear, given a wall on the real mornings without a tear and with it.
fn losses_between(untorn: Wall, torn: Wall, book: Book) -> List<Text> {
  var lines = List<Text>()
  for id, sheet in untorn.sheets {
    (poster, corner) = (sheet.placement.poster, sheet.placement.corner)
    is_mine = poster.crew is :player and book.contract_for(poster.client) is not none
    if is_mine and sheet.grip > 0 and torn.sheets[id].grip == 0 {
      lines.push("That loses your {poster.client.title} poster at {spot_name(corner)}.")
    }
  }

  lines
}

test "whichever sheet is torn, the reply names just the posters that the real morning then lacks" (
  seed: Int,
  site: Site,
  nights: [[PostOrTear; 3]; 8],
) {
  set_time_limit(120s)
  var game = rich_game(seed)
  for orders in nights {
    for order in orders {
      sign_and_play(edit game, Order { ..order, site, kind: :post })
    }

    (wall, untorn) = (game.planned_town().wall(site), game.tonight().dawn.wall(site))
    for id, sheet in wall.sheets {
      spot = sheet.placement.spots().first_where(spot => wall.top_at(spot) == id) else continue
      var torn = copy game
      reply = reply_to(edit torn, ["tear {site.name} {spot_name(spot)}"])
      losses = losses_between(untorn, torn.tonight().dawn.wall(site), game.book)
      expect reply.ends_with(([cart_line(game)] + losses).join("\n"))
    }

    _ = game.pass_night()
  }
}
