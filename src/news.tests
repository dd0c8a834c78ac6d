import ./drawn { Order, PostOrTear, sign_and_play }
import ./game { rich_game }
import ./samples { big, small, wall_of }

test "the news tells of paying posters and old campaigns, and not of the rest" {
  var dusk = Town()
  dusk.wall(:park) = wall_of([
    small(:jumbo, 0, 0, :bygone),
    big(:molar, 0, 0),
    small(:hobb, 20, 0),
    small(:astor, 20, 0, :pym),
  ])
  dusk.wall(:docks) = wall_of([small(:hobb, 0, 3), small(:quill, 20, 3)])

  var dawn = copy dusk
  dawn.wall(:park).loosen([0, 6, 0, 6])
  dawn.wall(:docks).paste(small(:yankle, 8, 3, :grubb), 6)
  dawn.wall(:docks).paste(small(:yankle, 21, 3, :snipe), 6)
  expect news_lines(gather_news(dusk, dawn, [:hobb, :molar], :downpour, 1)) == [
    "LAST NIGHT",
    "  The downpour brought down 2 sheets.",
    "  The Snipes paid you back, with 1 sheet aimed at your names.",
    "  Docks:   Grubb covered your HOBB.",
    "  Park:    An old Jumbo came to light: \"farewell tour\". Your MOLAR fell. Your",
    "           HOBB is back in view!",
  ]
}

test "a quiet night is one line" {
  expect news_lines(gather_news(Town(), Town(), [], :dry, 0))[1..] == ["  It stayed dry."]
  expect news_lines(gather_news(Town(), Town(), [], :drizzle, 0))[1..]
    == ["  Everything held in the drizzle."]
}

test "a downpour that brings nothing down is still a downpour" {
  expect news_lines(gather_news(Town(), Town(), [], :downpour, 0))[1..]
    == ["  Everything held in the downpour."]
}

// The news of the player's names on one wall, without saying who covered them.
fn name_changes(dusk: Wall, dawn: Wall, clients: [Client]) -> List<(Client, Text)> {
  var changes = List<(Client, Text)>()
  for id, sheet in dusk.sheets {
    poster = sheet.placement.poster
    if poster.crew is not :player or not clients.has(poster.client) { continue }
    match (is_name_legible(dusk, id), is_name_legible(dawn, id), dawn.sheets[id].is_up()) {
      (true, false, true) => changes.push((poster.client, "covered"))
      (true, false, false) => changes.push((poster.client, "fell"))
      (false, true, _) => changes.push((poster.client, "uncovered"))
      else => {}
    }
  }

  changes
}

test "the news tells of each paying name that went or came back after my crew left" (
  seed: Int,
  site: Site,
  nights: [[PostOrTear; 3]; 8],
) {
  var game = rich_game(seed)
  for orders in nights {
    for order in orders { sign_and_play(edit game, Order { ..order, site }) }
    (dusk, clients) = (game.planned_town(), game.clients())
    news = game.pass_night().news
    told = news.changes.filter(entry => entry.0 == site).flat_map(entry => entry.1)
    expect name_changes(dusk.wall(site), game.town.wall(site), clients)
      == told.filter_map(change => match change {
        :covered(client, _) => some((client, Text("covered")))
        :fell(client) => some((client, Text("fell")))
        :uncovered(client) => some((client, Text("uncovered")))
        :resurfaced(_) => none
      })
  }
}
