// Shorthand for the tests' walls and games.
import ./clients { Client }
import ./game { Game }
import ./picture { wall_row }
import ./poster { Crew, Format, Poster, Spot, Strip }
import ./reading { read_sheet }
import ./session { answer }
import ./town { Site, Town }
import ./wall { Placement, Wall, wall_height, wall_width }

pub fn small(client: Client, column: Int, row: Int, crew: Crew = :player) -> Placement {
  Placement { poster: Poster { client, format: :small, crew }, corner: Spot { column, row } }
}

pub fn big(client: Client, column: Int, row: Int, crew: Crew = :player) -> Placement {
  Placement { poster: Poster { client, format: :big, crew }, corner: Spot { column, row } }
}

pub fn wall_of(placements: [Placement]) -> Wall {
  var wall = Wall()
  for placement in placements { wall.paste(placement, 6) }
  wall
}

// Looks for the name in the wall's picture, as the player would.
pub fn shows_name(wall: Wall, client: Client) -> Bool {
  List.filled_by(9, row => wall_row(wall, row)).any(row => {
    row.map(ink => "{ink}").join("").replace(" ", "").contains(client.title)
  })
}

// How many of the strips would lose a spot to a new poster.
pub fn spoiled_by(placement: Placement, strips: [Strip]) -> Int {
  strips.count(strip => any column in strip.left..strip.left + strip.width {
    placement.covers(Spot { column, row: strip.row })
  })
}

// Pastes the poster, and asks the crowd what it can no longer read: the paying names that went,
// and the words that went from under the names that are left.
pub fn harm_done(wall: Wall, choice: Placement, clients: [Client]) -> (Int, Int) {
  var pasted = copy wall, names_lost = 0, words_lost = 0
  pasted.paste(choice, 6)
  for id in clients.flat_map(client => wall.ids_of(:player, client)) {
    (before, after) = (read_sheet(wall, id, :park, 1), read_sheet(pasted, id, :park, 1))
    if after.readers > 0 {
      words_lost += before.words_read - after.words_read
    } else if before.readers > 0 {
      names_lost += 1
    }
  }

  (names_lost, words_lost)
}

// Lays small posters two to a row, so that after six a new sheet has no room of its own.
pub fn crowded_wall(choices: [AnyPlacement]) -> Wall {
  var wall = Wall()
  for at, choice in choices {
    wall.paste(
      AnyPlacement {
        ..choice,
        format: :small,
        across: u8(at % 2 * 18) + choice.across % 4,
        down: u8(at / 2 % 3 * 3),
      }.placement(),
      6,
    )
  }

  wall
}

// How many sheets a crew has pasted so far, including those that have fallen.
pub fn pasted_by(town: Town, crew: Crew) -> Int {
  Site.all.sum(site => town.wall(site).sheets.count(sheet => sheet.placement.poster.crew == crew))
}

// What a test generates in place of a Placement, since every one of these fits on the wall.
pub data AnyPlacement { client: Client, format: Format, crew: Crew, across: u8, down: u8 }

pub fn AnyPlacement.placement(self) -> Placement {
  Placement {
    poster: Poster { client: @client, format: @format, crew: @crew },
    corner: Spot {
      column: Int(@across) % (wall_width - @format.width + 1),
      row: Int(@down) % (wall_height - @format.height + 1),
    },
  }
}

// Returns the reply to the last of the lines.
pub fn reply_to(edit game: Game, lines: [Str]) -> Text {
  var text = ""
  for line in lines { text = answer(edit game, line).lines.join("\n") }
  text
}

pub fn game_after(seed: Int, lines: [Str]) -> Game {
  var game = Game(seed)
  _ = reply_to(edit game, lines)
  game
}

// Game 4 on day 1. Tonight's rain will peel the middle poster, and drag down the top one.
pub fn market_pile() -> Game {
  game_after(4, [
    "accept quill",
    "accept barnaby",
    "post quill market d7",
    "post barnaby market c5 big",
    "post quill market d7 thick",
  ])
}

// Game 4 on day 1. Barnaby's poster hides some of Quill's message.
pub fn station_pair() -> Game {
  game_after(4, [
    "accept quill",
    "accept barnaby",
    "post quill station d1 big",
    "post barnaby station g3",
  ])
}

// Game 8 on day 2, when Grubb has covered Astor at the market and there's rain to come.
pub fn second_day() -> Game {
  game_after(8, [
    "accept barnaby",
    "accept astor",
    "post barnaby tavern d1 big",
    "post astor market",
    "post astor docks",
    "post barnaby station",
    "go",
    "post barnaby tavern",
    "post barnaby park",
  ])
}

// Game 3 on day 29, after a month of working for whichever candidate would have us.
pub fn last_night() -> Game {
  var game = Game(3)
  candidates = ["hobb", "quill", "astor"]
  for _ in 1..=28 {
    for client in candidates { _ = answer(edit game, "accept {client}") }
    for site in ["market", "docks", "station", "tavern"] {
      for client in candidates { _ = answer(edit game, "post {client} {site}") }
    }

    _ = answer(edit game, "go")
  }

  game
}
