// Draws walls as text.
import ./poster { Spot }
import ./town { Day, Site, Town }
import ./wall { Sheet, Wall, wall_height, wall_width }

// One row of a wall, with a character for each spot.
pub fn wall_row(wall: Wall, row: Int) -> List<Char> {
  claim result.size == wall_width
  claim every column, shown in result { shown == (wall.ink_at(Spot { column, row }) else '░') }

  List.filled_by(wall_width, column => wall.ink_at(Spot { column, row }) else '░')
}

fn row_letter(row: Int) -> Char { Char(u8(Int('A') + row)) }

pub fn spot_name(spot: Spot) -> Text { "{row_letter(spot.row)}{spot.column + 1}" }

// How a list refers to a sheet, as in "CROWNE at D17".
pub fn sheet_name(sheet: Sheet) -> Text {
  "{sheet.placement.poster.client.title} at {spot_name(sheet.placement.corner)}"
}

// Each number begins over its column.
pub fn ruler() -> Text {
  var line = "  1   "
  for column in 5..wall_width by 5 { line.add("{column}".pad_end(5)) }
  line.trim_end()
}

pub fn labeled_row(row: Int, spots: [Char]) -> Text {
  claim result.char_list() == [row_letter(row), ' '] + spots

  var line = "{row_letter(row)} "
  for shown in spots { line.push_char(shown) }

  line
}

// The character in a column of the screen, or none past the end of the line.
pub spec fn char_at(lines: [Text], line: Int, column: Int) -> Char? {
  if 0 <= line < lines.size { lines[line].char_list().get(column) } else { none }
}

// Every spot of a wall is on the screen as a passer-by would see it, with A1 at `top` and `left`.
pub spec fn shows_wall(lines: [Text], top: Int, left: Int, wall: Wall) -> Bool {
  every row in 0..wall_height {
    every column in 0..wall_width {
      char_at(lines, top + row, left + column) == (wall.ink_at(Spot { column, row }) else '░')
    }
  }
}

// A site's own heading is at `top` and `left`, and its own wall is under that and the ruler.
pub spec fn shows_site(
  lines: [Text],
  top: Int,
  left: Int,
  town: Town,
  site: Site,
  day: Day,
) -> Bool {
  opaque
  shows_wall(lines, top + 2, left + 2, town.wall(site))
    and every at, letter in site_heading(site, day).char_list() {
      char_at(lines, top, left + at) == letter
    }
}

// The sites are two abreast, and each pair takes 12 lines, of which the first is blank.
pub spec fn top_of(site: Site) -> Int { Int(site) / 2 * 12 + 1 }

pub spec fn left_of(site: Site) -> Int {
  if Int(site) % 2 == 0 { 0 } else { right_column }
}

pub spec fn shows_town(lines: [Text], top: Int, town: Town, day: Day) -> Bool {
  opaque

  every site: Site {
    shows_site(lines, top + top_of(site), left_of(site), town, site, day)
  }
}

// A picture is as good with other lines above and below it.
pub proof fn site_stays_shown(
  part: [Text],
  whole: [Text],
  offset: Int,
  top: Int,
  left: Int,
  town: Town,
  site: Site,
  day: Day,
) {
  require 0 <= offset <= whole.size and part.is_prefix_of(whole[offset..])
  require shows_site(part, top, left, town, site, day)
  claim shows_site(whole, offset + top, left, town, site, day)
}

pub proof fn town_stays_shown(
  part: [Text],
  whole: [Text],
  offset: Int,
  top: Int,
  town: Town,
  day: Day,
) {
  require 0 <= offset <= whole.size and part.is_prefix_of(whole[offset..])
  require shows_town(part, top, town, day)
  claim shows_town(whole, offset + top, town, day)

  prove every site: Site {
    shows_site(whole, offset + top + top_of(site), left_of(site), town, site, day)
  } by {
    site_stays_shown(part, whole, offset, top + top_of(site), left_of(site), town, site, day)
  }
}

pub fn wall_picture(wall: Wall) -> List<Text> {
  claim result.size == 1 + wall_height and shows_wall(result, 1, 2, wall)
  claim every line in result[1..] { line.char_list().size == 2 + wall_width }

  var lines: List<Text> = [ruler()]
  for row in 0..wall_height {
    invariant lines.size == 1 + row

    lines.push(labeled_row(row, wall_row(wall, row)))
  }

  lines
}

pub const right_column = wall_width + 5

pub fn side_by_side(left: [Text], right: [Text]) -> List<Text> {
  require left.size == right.size
  claim result.size == left.size
  claim every at, line in left {
    every column, shown in line.char_list() { char_at(result, at, column) == shown }
  }

  claim every at, line in right {
    if left[at].char_list().size <= right_column {
      every column, shown in line.char_list() {
        char_at(result, at, right_column + column) == shown
      }
    }
  }

  List.filled_by(left.size, at => {
    left[at] + " ".repeat(right_column - left[at].char_count()) + right[at]
  })
}

// A wall's name, and the crowd that will pass it on `day`.
pub fn site_heading(site: Site, day: Day) -> Text {
  claim result.starts_with("  {site.title.upper_ascii()}: ")
  claim result.char_list().size <= right_column

  "  {site.title.upper_ascii()}: {site.crowd(day).with_commas()} keen on {site.keen_on.plural}"
}

pub fn site_picture(town: Town, site: Site, day: Day) -> List<Text> {
  claim result.size == 2 + wall_height and shows_site(result, 0, 0, town, site, day)
  claim result[0].char_list().size <= right_column
  claim every line in result[2..] { line.char_list().size <= right_column }

  var lines: List<Text> = [site_heading(site, day)]
  lines.append(wall_picture(town.wall(site)))
  lines
}

// Two sites abreast, under a blank line.
fn pair_picture(town: Town, left: Site, right: Site, day: Day) -> List<Text> {
  claim result.size == 12
  claim shows_site(result, 1, 0, town, left, day)
  claim shows_site(result, 1, right_column, town, right, day)

  (on_left, on_right) = (site_picture(town, left, day), site_picture(town, right, day))
  abreast = side_by_side(on_left, on_right)
  prove every row in 0..wall_height {
    every column in 0..wall_width {
      char_at(abreast, 2 + row, right_column + 2 + column) == char_at(on_right, 2 + row, 2 + column)
    }
  }

  var lines: List<Text> = [""]
  lines.extend(abreast)
  proof site_stays_shown(abreast, lines, 1, 0, 0, town, left, day)
  proof site_stays_shown(abreast, lines, 1, 0, right_column, town, right, day)
  lines
}

// All six walls, in two columns.
pub fn town_picture(town: Town, day: Day) -> List<Text> {
  claim result.size == 36 and shows_town(result, 0, town, day)

  var lines = List<Text>()
  for pair in 0..Site.all.size / 2 {
    invariant lines.size == pair * 12
    invariant every site: Site {
      if Int(site) < pair * 2 {
        shows_site(lines, top_of(site), left_of(site), town, site, day)
      }
    }

    spec above = lines
    (left, right) = (Site.all[pair * 2], Site.all[pair * 2 + 1])
    spec added = pair_picture(town, left, right, day)
    lines.append(pair_picture(town, left, right, day))
    proof site_stays_shown(added, lines, pair * 12, 1, 0, town, left, day)
    proof site_stays_shown(added, lines, pair * 12, 1, right_column, town, right, day)
    prove every site: Site {
      if Int(site) < pair * 2 {
        shows_site(lines, top_of(site), left_of(site), town, site, day)
      }
    } by {
      site_stays_shown(above, lines, 0, top_of(site), left_of(site), town, site, day)
    }
  }

  lines
}
