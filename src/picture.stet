// Draws walls as text.
import ./poster { Spot }
import ./wall { Wall, wall_height, wall_width }

// One row of a wall, with a character for each spot.
pub fn wall_row(wall: Wall, row: Int) -> List<Char> {
  claim result.size == wall_width
  claim every column, shown in result { shown == (wall.ink_at(Spot { column, row }) else '░') }

  List.filled_by(wall_width, column => wall.ink_at(Spot { column, row }) else '░')
}

pub fn row_letter(row: Int) -> Char { Char(u8(Int('A') + row)) }

// Each number begins over its column.
fn ruler() -> Text {
  var line = "  1   "
  for column in 5..wall_width by 5 { line.add("{column}".pad_end(5)) }
  line.trim_end()
}

fn labeled_row(row: Int, spots: [Char]) -> Text {
  var line = "{row_letter(row)} "
  for shown in spots { line.push_char(shown) }
  line
}

pub fn wall_picture(wall: Wall) -> List<Text> {
  var lines: List<Text> = [ruler()]
  for row in 0..wall_height { lines.push(labeled_row(row, wall_row(wall, row))) }
  lines
}
