import ./drawn { Order, PostOrTear, sign_and_play }
import ./game { Game, rich_game }
import ./poster { Format, Spot }
import ./reading { read_sheet }
import ./samples {
  AnyPlacement, crowded_wall, game_after, harm_done, reply_to, second_day, small, wall_of,
}
import ./town { Site }
import ./weather { rain_on }

const hobb_poster = Poster { client: :hobb, format: :small, crew: :player }

test "the foreman fits six posters on a wall without spoiling one" {
  var wall = Wall()
  for _ in 0..6 {
    wall.paste(foremans_choice(wall, hobb_poster, :plain, [:hobb], :dry), 6)
  }

  for id in 0..6 {
    reading = read_sheet(wall, id, :park, 1)
    expect reading.readers > 0 and reading.words_read == 2
  }
}

test "the foreman looks for bare brick at eye level" {
  wall = wall_of([small(:molar, 0, 3, :grubb)])
  expect foremans_choice(wall, hobb_poster, :plain, [:hobb], :dry).corner
    == Spot { column: 15, row: 3 }
}

// Hobb and Molar pay, and Quill doesn't.
fn with_owners(choices: [AnyPlacement], is_ours: [Bool]) -> List<AnyPlacement> {
  List.filled_by(choices.size, at => AnyPlacement {
    ..choices[at],
    client: [Client.hobb, :molar, :quill][at % 3],
    crew: if is_ours[at] { :player } else { :grubb },
  })
}

// The harm comes first, then whether the poster falls when it's pasted and rained on, and then
// height and thickness.
fn drawbacks(
  wall: Wall,
  choice: Placement,
  paste: Paste,
  weather: Weather,
) -> (Int, Int, Bool, Bool, Int) {
  (names_lost, words_lost) = harm_done(wall, choice, [:hobb, :molar])
  var pasted = copy wall
  pasted.paste(choice, paste.grip)
  falls = not after_rain(pasted, weather).sheets[wall.sheets.size].is_up()
  thickness = choice.spots().map(spot => Int(wall.layers_at(spot))).max() else 0
  (names_lost, words_lost, falls, choice.name_strip().row <= 2, thickness)
}

test "he picks the first spot that spares most names, then words, then lasts, is low and is thin" (
  choices: [AnyPlacement; 7],
  is_ours: [Bool; 7],
  format: Format,
  paste: Paste,
  weather: Weather,
) {
  // The posters are either packed side by side, or strewn over one another.
  owned = with_owners(choices, is_ours)
  wall = if each(true, false) {
    crowded_wall(owned)
  } else {
    wall_of(owned.map(choice => choice.placement()))
  }

  poster = Poster { ..hobb_poster, format }
  best = placements_of(poster).min_by(choice => drawbacks(wall, choice, paste, weather))
  expect foremans_choice(wall, poster, paste, [:hobb, :molar], weather) == best
}

test "the foreman would rather paste on paper at eye level than on brick overhead" {
  wall = wall_of([small(:molar, 10, 3, :grubb), small(:molar, 10, 6, :grubb)])
  expect foremans_choice(wall, hobb_poster, :plain, [:hobb], :dry).corner.row == 3
}

test "the foreman takes a thicker pile, rather than be dragged down with a sheet that peels" {
  // Only D1 has as few as two layers in the low rows, and the upper one has no grip to spare.
  var wall = Wall()
  wall.paste(small(:molar, 0, 3, :grubb), 30)
  wall.paste(small(:molar, 0, 3, :grubb), 1)
  for _ in 0..3 {
    for (column, row) in [(15, 3), (0, 6), (15, 6)] {
      wall.paste(small(:molar, column, row, :grubb), 30)
    }
  }

  (weather, column) = each((Weather.dry, 0), (Weather.drizzle, 1))
  expect foremans_choice(wall, hobb_poster, :thick, [:hobb], weather).corner
    == Spot { column, row: 3 }
}

test "the foreman allows for posters that are still on the cart" {
  var game = Game(1)
  client = game.accept(game.book.offers[0].client).client
  shown = reply_to(edit game, ["post {client.name} park", "post {client.name} park"])
  expect shown.count(client.title) == 2 and shown.count(client.message) == 2
}

test "the foreman spares my other clients' posters too" {
  var game = game_after(2, ["accept molar", "accept yankle"])
  site = each(Site.all).name
  shown = reply_to(edit game, [
    "post molar {site} d1 big",
    "post molar {site} g22",
    "post yankle {site} big",
  ])
  expect shown.contains("M O L A R") and shown.contains(" MOLAR ") and shown.contains("Y A N K L E")
}

test "the foreman doesn't cover a word that shows to spare one that's already hidden" {
  var game = game_after(1, ["accept crowne", "accept yankle", "accept molar"])

  // Molar's small poster hides Yankle's message, so a big one at C18 would spoil nothing more.
  shown = reply_to(edit game, [
    "post crowne park a10",
    "post yankle park f8",
    "post molar park g5",
    "post molar park big",
  ])
  expect ["CROWNE", "Teeth Bought", "YANKLE", "MOLAR", "M O L A R"].all(
    text => shown.contains(text)
  )
  expect shown.count("Gas on Demand") == 2
}

test "the foreman doesn't leave eye level to spare the message of a name that he covers" {
  var game = game_after(1, ["accept crowne", "accept yankle"])

  // Wherever a big poster goes, it covers a name in the middle of the wall.
  shown = reply_to(edit game, ["post crowne station e11", "post yankle station big"])
  row = shown.lines().first_where(line => line.contains("Y A N K L E")) else panic("no name")
  expect row[0] is 'D'..='I'
}

test "the foreman leaves eye level for a spot that lasts the night" {
  var game = Game(20)
  posted = reply_to(edit game, ["accept zamboni", "post zamboni park"])
  expect posted.contains("\nA ╔══ ZAMBONI ══╗") and posted.ends_with("Spending £0.55 of £30.00.")
  expect reply_to(edit game, ["go"])
    .contains("\n  ZAMBONI            -        -        -        -    £0.70        -     £0.70\n")
}

test "the foreman goes by tonight's weather on a later day too" {
  var game = second_day()
  posted = reply_to(edit game, ["post astor market"])
  expect posted.contains("\nA ░░░░░░░░░░░░░░░╔═══ ASTOR ═══╗")
  expect posted.ends_with("Spending £1.65 of £27.49.")
}

test "the foreman stays at eye level if thick paste, or a tear on the cart, lets the poster last" {
  (orders, cost): (List<Str>, Str) =
    each((["post zamboni park thick"], "£0.70"), (["tear park g20", "post zamboni park"], "£0.55"))
  var game = game_after(20, ["accept zamboni"])
  posted = reply_to(edit game, orders)
  expect posted.contains("\nD ╔══ ZAMBONI ══╗") and posted.ends_with("Spending {cost} of £30.00.")
}

test "the foreman won't cover a word to make a poster last, but I may" {
  var game = game_after(20, ["accept zamboni", "accept quill", "post quill park a14"])
  his = reply_to(edit game, ["post zamboni park"])
  expect his.contains("\nD ╔══ ZAMBONI ══╗") and his.ends_with("\nThat won't last the night.")

  mine = reply_to(edit game, ["undo", "post zamboni park a1"])
  expect mine.contains("\nB ║See Live Eels║read for All║") and mine.ends_with("£1.10 of £30.00.")
}

test "the foreman's poster only falls if it would have at every spot that does no more harm" (
  seed: Int,
  site: Site,
  nights: [([PostOrTear; 2], Format, Paste); 8],
) {
  set_time_limit(120s)
  var game = rich_game(seed)
  for (orders, format, paste) in nights {
    for order in orders { sign_and_play(edit game, Order { ..order, site }) }
    (wall, clients) = (game.planned_town().wall(site), game.clients())
    reply = reply_to(edit game, ["post {clients[0].name} {site.name} {format.name} {paste.name}"])
    weather = game.pass_night().news.weather
    if reply.starts_with("There isn't enough") { continue }

    id = wall.sheets.size
    his = game.town.wall(site).sheets[id]
    expect reply.ends_with("That won't last the night.") == not his.is_up()
    if his.is_up() { continue }

    harm = harm_done(wall, his.placement, clients)
    for other in placements_of(his.placement.poster) {
      if harm_done(wall, other, clients) > harm { continue }

      var tried = copy wall
      tried.paste(other, paste.grip)
      rain_on(edit tried, weather)
      expect not tried.sheets[id].is_up()
    }
  }
}
