// No reply may depend on what the player can't know yet.
import ./drawn { Order, PostOrTear, sign_and_play }
import ./game { rich_game, twin_of }
import ./picture { spot_name }
import ./samples { reply_to }
import ./town { Site }

test "an estimate or a warning gives away neither the rivals' dice nor the later weather" (
  seed: Int,
  other_seed: Int,
  site: Site,
  nights: [[PostOrTear; 3]; 8],
) {
  var game = rich_game(seed)
  for orders in nights {
    for order in orders { sign_and_play(edit game, Order { ..order, site }) }
    var twin = twin_of(game, other_seed)
    client = game.clients().first() else panic("the orders sign a client")
    for line in ["estimate", "estimate {site.name}", "post {client.name} {site.name}"] {
      expect reply_to(edit game, [line]) == reply_to(edit twin, [line])
    }

    for line in game.clients().map(signed => "estimate {signed.name}") {
      expect reply_to(edit game, [line]) == reply_to(edit twin, [line])
    }

    // The tear is tried on a copy, so that the paper goes on piling up.
    var torn = copy game
    tear = "tear {site.name} {spot_name(orders[0].place.placement().corner)}"
    expect reply_to(edit torn, [tear]) == reply_to(edit twin, [tear])

    _ = game.pass_night()
  }
}
