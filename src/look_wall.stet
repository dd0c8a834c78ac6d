// The reply to `look WALL`: how thick the wall is, and what holds the player's posters up.
import ./picture {
  labeled_row, ruler, sheet_name, shows_site, side_by_side, site_picture, site_stays_shown,
}
import ./poster { Spot }
import ./reading { is_name_legible }
import ./town { Day, Site, Town }
import ./wall { Wall, wall_height, wall_width }

fn layers_mark(layers: Size) -> Char {
  match layers {
    0 => '░'
    1..=9 => Char(u8(Int('0') + layers))
    else => '+'
  }
}

fn layers_picture(wall: Wall) -> List<Text> {
  var lines: List<Text> = ["  Layers of paper", ruler()]
  for row in 0..wall_height {
    marks = List.filled_by(wall_width, column => layers_mark(wall.layers_at(Spot { column, row })))
    lines.push(labeled_row(row, marks))
  }

  lines
}

fn hold_text(wall: Wall, id: Int) -> Text {
  sheet = wall.sheets[id]
  if sheet.is_on_brick { return "on brick" }

  grips = sheet.stuck_to.map(below => wall.sheets[below].grip)
  "on paper of grip {grips.max() else panic("a sheet that's up has a hold")}"
}

fn condition_line(wall: Wall, id: Int) -> Text {
  sheet = wall.sheets[id]
  what = "{sheet_name(sheet)}:"
  name = if is_name_legible(wall, id) { "name shows" } else { "name covered" }
  layers = wall.layers_under(id).with_noun("layer", "layers")
  "  {what.pad_end(17)}{name}, over {layers}, grip {sheet.grip}, {hold_text(wall, id)}"
}

pub fn look_wall_lines(town: Town, site: Site, day: Day) -> List<Text> {
  claim shows_site(result, 0, 0, town, site, day)

  wall = town.wall(site)
  var lines = side_by_side(site_picture(town, site, day), layers_picture(wall))
  spec pictures = lines
  prove shows_site(pictures, 0, 0, town, site, day)
  for id, sheet in wall.sheets {
    if sheet.is_up() and sheet.placement.poster.crew is :player {
      lines.push(condition_line(wall, id))
    }
  }

  weekday = site.on_weekdays.with_commas()
  weekend =
    "{site.on_saturday.with_commas()} on Saturdays and {site.on_sunday.with_commas()} on Sundays"
  lines.push("The crowd is {weekday} on weekdays, {weekend}.")
  proof site_stays_shown(pictures, lines, 0, 0, 0, town, site, day)
  lines
}
