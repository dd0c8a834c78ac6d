// Draws walls as text.
import ./poster { Spot }
import ./town { Day, Site, Town }
import ./wall { Wall, wall_height, wall_width }

// One row of a wall, with a character for each spot.
pub fn wall_row(wall: Wall, row: Int) -> List<Char> {
  claim result.size == wall_width
  claim every column, shown in result { shown == (wall.ink_at(Spot { column, row }) else '░') }

  List.filled_by(wall_width, column => wall.ink_at(Spot { column, row }) else '░')
}

fn row_letter(row: Int) -> Char { Char(u8(Int('A') + row)) }

pub fn spot_name(spot: Spot) -> Text { "{row_letter(spot.row)}{spot.column + 1}" }

// Each number begins over its column.
pub fn ruler() -> Text {
  var line = "  1   "
  for column in 5..wall_width by 5 { line.add("{column}".pad_end(5)) }
  line.trim_end()
}

pub fn labeled_row(row: Int, spots: [Char]) -> Text {
  var line = "{row_letter(row)} "
  for shown in spots { line.push_char(shown) }
  line
}

pub fn wall_picture(wall: Wall) -> List<Text> {
  var lines: List<Text> = [ruler()]
  for row in 0..wall_height { lines.push(labeled_row(row, wall_row(wall, row))) }
  lines
}

pub fn side_by_side(left: [Text], right: [Text]) -> List<Text> {
  require left.size == right.size

  List.filled_by(left.size, at => {
    left[at] + " ".repeat(wall_width + 5 - left[at].char_count()) + right[at]
  })
}

// A wall under its name, and the crowd that will pass it on `day`.
pub fn site_picture(town: Town, site: Site, day: Day) -> List<Text> {
  var lines: List<Text> = [
    "  {site.title.upper_ascii()}: {site.crowd(day).with_commas()} keen on {site.keen_on.plural}",
  ]
  lines.append(wall_picture(town.wall(site)))
  lines
}

// All six walls, in two columns.
pub fn town_picture(town: Town, day: Day) -> List<Text> {
  var lines = List<Text>()
  for pair in Site.all.chunks(2) {
    lines.push("")
    lines.append(side_by_side(site_picture(town, pair[0], day), site_picture(town, pair[1], day)))
  }

  lines
}
