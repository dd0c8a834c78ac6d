fn Poster.ink_along(self, strip: Strip) -> Text {
  var ink = ""
  for column in strip.left..strip.left + strip.width {
    ink.push_char(@ink_at(Spot { column, row: strip.row }))
  }

  ink
}

fn Poster.rows(self) -> List<Text> {
  List.filled_by(@format.height, row => @ink_along(Strip { row, left: 0, width: @format.width }))
}

test "a small poster has a name and a message" {
  expect Poster { client: :hobb, format: :small, crew: :player }.rows() == [
    "╔═══ HOBB ════╗",
    "║Clean Drains ║",
    "╚═════════════╝",
  ]
}

test "a big poster has a headline too" {
  expect Poster { client: :flambeau, format: :big, crew: :grubb }.rows() == [
    "┌─────────────────┐",
    "│   ~ TONIGHT ~   │",
    "│ F L A M B E A U │",
    "│  He Eats Fire   │",
    "└─────────────────┘",
  ]
}

test "every poster's name and words are printed where its strips say, inside its sides" {
  poster = Poster { client: each(Client.all), format: each(Format.all), crew: :player }
  expect poster.ink_along(poster.name_strip()).replace(" ", "") == poster.client.title
  expect poster.word_strips().map(strip => poster.ink_along(strip)).join(" ")
    == poster.client.message
  expect poster.rows()[1..poster.format.height - 1]
    .all(row => { row.starts_with("║") and row.ends_with("║") })
}
