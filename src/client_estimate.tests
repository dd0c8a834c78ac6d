import ./drawn { Order, PostOrTear, sign_and_play }
import ./game { real_weather_before, rich_game }
import ./samples { game_after, last_night, reply_to, small }
import ./weather { town_after_rain }

test "a second copy on a wall adds no readers, and a poster on another wall does" {
  var game = Game(7)
  expect reply_to(edit game, ["accept barnaby", "estimate barnaby"]) == """
    BARNABY, if nobody pastes or tears after your crew tonight:
      Day 2: +0 makes 0 of 1,600.
      Day 3: +0 makes 0 of 1,600.
      Day 4: +0 makes 0 of 1,600.
    That's 1,600 short, and loses the £4.50 stake.
    """
  expect reply_to(edit game, ["post barnaby tavern d1 big", "estimate barnaby"]) == """
    BARNABY, if nobody pastes or tears after your crew tonight:
      Day 2: +500 makes 500 of 1,600.
      Day 3: +500 makes 1,000 of 1,600.
      Day 4: +500 makes 1,500 of 1,600.
    That's 100 short, and loses the £4.50 stake.
    """
  expect reply_to(edit game, ["post barnaby tavern d21", "estimate barnaby"]) == """
    BARNABY, if nobody pastes or tears after your crew tonight:
      Day 2: +500 makes 500 of 1,600.
      Day 3: +500 makes 1,000 of 1,600.
      Day 4: +500 makes 1,500 of 1,600.
    That's 100 short, and loses the £4.50 stake.
    """
  expect reply_to(edit game, ["post barnaby park a1", "estimate barnaby"]) == """
    BARNABY, if nobody pastes or tears after your crew tonight:
      Day 2: +620 makes 620 of 1,600.
      Day 3: +620 makes 1,240 of 1,600.
      Day 4: +620 makes 1,860 of 1,600.
    That wins the £4.50 stake.
    """
  expect reply_to(edit game, ["undo", "estimate barnaby"]) == """
    BARNABY, if nobody pastes or tears after your crew tonight:
      Day 2: +500 makes 500 of 1,600.
      Day 3: +500 makes 1,000 of 1,600.
      Day 4: +500 makes 1,500 of 1,600.
    That's 100 short, and loses the £4.50 stake.
    """
}

test "a promise that's just reached wins the stake" {
  var game = game_after(9, ["accept flambeau", "post flambeau tavern d1 big"])
  expect reply_to(edit game, ["estimate flambeau"]) == """
    FLAMBEAU, if nobody pastes or tears after your crew tonight:
      Day 2: +500 makes 500 of 1,500.
      Day 3: +500 makes 1,000 of 1,500.
      Day 4: +500 makes 1,500 of 1,500.
    That wins the £3.50 stake.
    """
}

test "a name that the rain uncovers is read from that morning on" {
  var game = game_after(29, [
    "accept barnaby",
    "accept quill",
    "post barnaby tavern d1 thick",
    "post quill tavern d8",
    "post barnaby station d1 big",
  ])
  expect reply_to(edit game, ["estimate barnaby"]) == """
    BARNABY, if nobody pastes or tears after your crew tonight:
      Day 2: +450 makes 450 of 1,900.
      Day 3: +450 makes 900 of 1,900.
      Day 4: +750 makes 1,650 of 1,900.
    That's 250 short, and loses the £6.00 stake.
    """
}

test "each morning has its own crowds, up to the contract's last and no further" {
  var game = game_after(3, [
    "accept quill",
    "post quill market a1",
    "post quill docks a1",
    "go",
    "go",
    "go",
    "post quill market d1 big",
    "post quill chapel d1",
  ])
  expect reply_to(edit game, ["estimate quill"]) == """
    QUILL, if nobody pastes or tears after your crew tonight:
      Day 5: +970 makes 2,530 of 3,800.
      Day 6: +1,560 makes 4,090 of 3,800.
      Day 7: +140 makes 4,230 of 3,800.
    That wins the £7.00 stake.
    """
  _ = reply_to(edit game, ["go", "go"])
  expect reply_to(edit game, ["estimate quill"]) == """
    QUILL, if nobody pastes or tears after your crew tonight:
      Day 7: +140 makes 3,950 of 3,800.
    That wins the £7.00 stake.
    """
  expect reply_to(edit game, ["go", "estimate quill"]) == "You have no contract with QUILL."
}

test "a poster that falls is read no more, and a tear on the cart is allowed for" {
  var game = game_after(4, [
    "accept zamboni",
    "accept barnaby",
    "post zamboni tavern d1 big",
    "post barnaby tavern e2 thick",
  ])
  expect reply_to(edit game, ["estimate zamboni"]) == """
    ZAMBONI, if nobody pastes or tears after your crew tonight:
      Day 2: +0 makes 0 of 2,000.
      Day 3: +0 makes 0 of 2,000.
      Day 4: +0 makes 0 of 2,000.
    That's 2,000 short, and loses the £6.00 stake.
    """
  expect reply_to(edit game, ["estimate barnaby"]) == """
    BARNABY, if nobody pastes or tears after your crew tonight:
      Day 2: +300 makes 300 of 1,400.
      Day 3: +0 makes 300 of 1,400.
      Day 4: +0 makes 300 of 1,400.
    That's 1,100 short, and loses the £4.00 stake.
    """
  expect reply_to(edit game, ["tear tavern e2", "estimate zamboni"]) == """
    ZAMBONI, if nobody pastes or tears after your crew tonight:
      Day 2: +500 makes 500 of 2,000.
      Day 3: +0 makes 500 of 2,000.
      Day 4: +0 makes 500 of 2,000.
    That's 1,500 short, and loses the £6.00 stake.
    """
  expect reply_to(edit game, ["estimate barnaby"]) == """
    BARNABY, if nobody pastes or tears after your crew tonight:
      Day 2: +0 makes 0 of 1,400.
      Day 3: +0 makes 0 of 1,400.
      Day 4: +0 makes 0 of 1,400.
    That's 1,400 short, and loses the £4.00 stake.
    """
}

test "a client's name can be cut short, unless that could be a wall's" {
  var game = Game(2)
  expect reply_to(edit game, ["accept barnaby", "post barnaby park d1", "E B"]) == """
    BARNABY, if nobody pastes or tears after your crew tonight:
      Day 2: +180 makes 180 of 1,600.
      Day 3: +180 makes 360 of 1,600.
      Day 4: +180 makes 540 of 1,600.
    That's 1,060 short, and loses the £5.00 stake.
    """
  expect reply_to(edit game, ["e m"]).starts_with("  MARKET: 600")
  expect reply_to(edit game, ["e mo"]) == "You have no contract with MOLAR."
  expect reply_to(edit game, ["e c"]).starts_with("  CHAPEL: 300")
  expect reply_to(edit game, ["e cr"]) == "You have no contract with CROWNE."
  expect reply_to(edit game, ["estimate jumbo"])
    == "Name a client, or a wall: station, market, docks, tavern, park, chapel."
  expect reply_to(edit game, ["estimate barnaby park"])
    == "Say it like this: estimate [WALL or CLIENT]"
}

test "a contract is followed beyond the forecast, to its last morning" {
  var game = Game(1)
  expect reply_to(edit game, ["accept crowne", "post crowne station e1 big", "e crowne"]) == """
    CROWNE, if nobody pastes or tears after your crew tonight:
      Day 2: +900 makes 900 of 4,600.
      Day 3: +900 makes 1,800 of 4,600.
      Day 4: +900 makes 2,700 of 4,600.
      Day 5: +900 makes 3,600 of 4,600.
      Day 6: +500 makes 4,100 of 4,600.
      Day 7: +200 makes 4,300 of 4,600.
      Day 8: +900 makes 5,200 of 4,600.
      Day 9: +900 makes 6,100 of 4,600.
    That wins the £8.00 stake.
    """
}

test "a contract is followed to its end, even if tonight would bankrupt me" {
  var game = Game(1)
  for _ in 0..10 { _ = reply_to(edit game, ["go"]) }
  contract = game.accept(game.book.offers[0].client)
  lines = reply_to(edit game, ["estimate {contract.client.name}"]).lines().map(line => "{line}")
  expect game.till == 0 and lines.size == contract.last_day - 11 + 2
  expect lines.last()?.ends_with(" short, and loses the {money(contract.stake)} stake.") == true
}

test "the last night's estimate for a client is polling day's" {
  var game = last_night()
  expect reply_to(edit game, ["estimate hobb"]) == """
    HOBB, if nobody pastes or tears after your crew tonight:
      Day 30: +1,050 makes 3,780 of 2,700.
    That wins the £10.00 stake.
    """
}

test "the mornings beyond the forecast are marked if rain could change them" {
  var game = game_after(1, ["accept crowne", "post crowne station e1 big", "post crowne docks e12"])
  expect reply_to(edit game, ["e crowne"]) == """
    CROWNE, if nobody pastes or tears after your crew tonight:
      Day 2: +1,110 makes 1,110 of 4,600.
      Day 3: +1,110 makes 2,220 of 4,600.
      Day 4: +1,110 makes 3,330 of 4,600.
    The forecast ends there, and rain could change the rest. If it stays dry:
      Day 5: +1,110 makes 4,440 of 4,600.
      Day 6: +620 makes 5,060 of 4,600.
      Day 7: +230 makes 5,290 of 4,600.
      Day 8: +1,110 makes 6,400 of 4,600.
      Day 9: +1,110 makes 7,510 of 4,600.
    That wins the £8.00 stake.
    """
}

fn molar_until(last_day: Day) -> Contract {
  Contract { client: :molar, rate: 30, last_day, promised: 4000, stake: 600 }
}

test "rain only matters if there are nights enough for it to bring a sheet down" {
  (below, above) = each(
    (small(:jumbo, 0, 3, :bygone), small(:molar, 0, 3)),
    (small(:molar, 0, 3), small(:hobb, 0, 3, :grubb)),
  )
  var wall = Wall()
  wall.paste(below, 6)
  wall.paste(above, 6)
  expect not could_rain_matter(wall, :park, 5, molar_until(6))
  expect could_rain_matter(wall, :park, 5, molar_until(7))
}

test "rain doesn't matter if the copy that it uncovers has as many readers" {
  var wall = Wall()
  for _ in 0..3 { wall.paste(small(:molar, 0, 3), 6) }
  expect not could_rain_matter(wall, :park, 5, molar_until(11))
}

test "rain matters if a drizzle would uncover a name, though a downpour would bring it down" {
  var wall = Wall()
  wall.paste(small(:jumbo, 0, 3, :bygone), 6)
  wall.paste(small(:molar, 0, 3), 2)
  wall.paste(small(:hobb, 0, 3, :grubb), 2)
  expect Weather.all.map(weather => readers_on(after_rain(wall, weather), :park, 5, molar_until(5)))
    == [0, 90, 0]
  expect could_rain_matter(wall, :park, 5, molar_until(5))
}

test "unless it says otherwise, a client's estimate is true of the weather that really comes" (
  seed: Int,
  site: Site,
  nights: [[PostOrTear; 3]; 8],
) {
  var game = rich_game(seed)
  for orders in nights {
    for order in orders { sign_and_play(edit game, Order { ..order, site }) }
    for contract in game.book.signed {
      estimate = client_estimate_for(game, contract)
      var town = game.planned_town()
      for day in game.day + 1..=contract.last_day {
        if estimate.unsure_from == day {
          expect day == game.day + 4
          break
        }

        town = town_after_rain(town, real_weather_before(game, day))
        expect estimate.gains[day - game.day - 1] == earnings(town, day, contract).readers()
      }
    }

    _ = game.pass_night()
  }
}
