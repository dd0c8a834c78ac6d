// The opening, each morning and the endings, and the parts of them that other replies repeat.
import ./game { Ending, Game, Morning, opening_till }
import ./news { news_lines }
import ./picture { shows_town, town_picture, town_stays_shown }
import ./reports { account_lines, book_lines, money, poll_line }
import ./town { Day, Town, polling_day, weekday_name }

fn paragraphs(parts: [List<Text>]) -> List<Text> {
  claim if parts.size >= 1 { parts[0].is_prefix_of(result) }
  claim if parts.size >= 2 { (parts[0] + [""] + parts[1]).is_prefix_of(result) }

  parts.join([""])
}

fn heading(day: Day) -> List<Text> {
  claim result.size == 2

  countdown = if day == polling_day {
    "polling day"
  } else {
    "{(polling_day - day).with_noun("night", "nights")} to the poll"
  }

  ["", "=== Day {day}, {weekday_name(day)}: {countdown} ".pad_end(79, '=')]
}

// The crowds that matter for tonight's work are tomorrow's.
pub fn crowd_day(game: Game) -> Day { min(game.day + 1, polling_day) }

pub fn walls_lines(town: Town, day: Day) -> List<Text> {
  claim shows_town(result, 1, town, day)

  caption: List<Text> = ["The walls, with {weekday_name(day)}'s crowds:"]
  walls = town_picture(town, day)
  proof town_stays_shown(walls, caption + walls, 1, 0, town, day)
  caption + walls
}

pub fn cart_line(game: Game) -> Text {
  paper = game.cart.paper_left().with_noun("roll", "rolls")
  paste = game.cart.paste_left().with_noun("pot", "pots")
  price = money(game.cart.price(game.day))
  "Left: {paper} of paper, {paste} of paste. Spending {price} of {money(game.till)}."
}

fn forecast_line(game: Game) -> Text {
  "Tonight: {game.forecast().map(weather => weather.name).join(", then ")}."
}

pub fn agenda(game: Game) -> List<Text> {
  book_lines(game.book) + ["", poll_line(game.election), forecast_line(game), cart_line(game)]
}

fn welcome(game: Game) -> List<Text> {
  claim result.size == 3

  [
    "PASTE AND PAPER (game {game.seed})",
    "It's election month, and you have a cart, a crew and {money(game.till)}. Paste up your",
    "clients' posters, and keep their names in sight until polling day.",
  ]
}

fn first_moves(game: Game) -> Text {
  client = game.book.offers[0].client.name
  "Try \"accept {client}\", \"post {client} market d1\" and \"go\", or ask for \"help\"."
}

pub fn opening(game: Game) -> List<Text> {
  claim shows_town(result, 7, game.planned_town(), crowd_day(game))

  (town, day) = (game.planned_town(), crowd_day(game))
  var lines = welcome(game)
  lines += paragraphs([heading(game.day), walls_lines(town, day), agenda(game)])
  lines.push(first_moves(game))

  // The walls come after three lines of welcome, two of heading and a blank one.
  prove walls_lines(town, day).is_prefix_of(lines[6..])
  proof town_stays_shown(walls_lines(town, day), lines, 6, 1, town, day)
  lines
}

// For scale, a player who keeps three contracts, fills the cart and leaves every spot to the
// foreman makes a median of £278 over games 1 to 40.
table reputation(till: Int) -> Str {
  0..=4_999       => "You've kept the cart, and not much else."
  5_000..=14_999  => "It's an honest living, if a sticky one."
  15_000..=24_999 => "You can afford a second ladder, and your name on the cart."
  25_000..=34_999 => "Grubb touches his cap to you in the street."
  else            => "There's talk of you for mayor. You know just where the posters would go."
}

fn ending_lines(game: Game, ending: Ending) -> List<Text> {
  match ending {
    :bankrupt => ["The till is empty, and the bailiffs have taken the cart. You're bankrupt."]
    :polling_day => [
      poll_line(game.election),
      "{game.election.ranking()[0].candidate.title} is elected mayor.",
      "You began with {money(opening_till)}, and end with {money(game.till)}.",
      reputation(game.till),
    ]
  }
}

pub fn farewell(game: Game) -> Text {
  "You hang up your brush, with {money(game.till)} in the till."
}

// `game` is as the night has left it.
pub fn morning_screen(game: Game, morning: Morning) -> List<Text> {
  claim shows_town(result, 4, game.town, crowd_day(game))

  day = crowd_day(game)
  lines = paragraphs([
    heading(game.day),
    walls_lines(game.town, day),
    news_lines(morning.news),
    account_lines("ACCOUNT", morning.account, game.till),
  ])
  closing = if game.ending() is some(ending) { ending_lines(game, ending) } else { agenda(game) }
  screen = paragraphs([lines, closing])

  // The walls come after two lines of heading and a blank one.
  prove walls_lines(game.town, day).is_prefix_of(screen[3..])
  proof town_stays_shown(walls_lines(game.town, day), screen, 3, 1, game.town, day)
  screen
}
