// The reply to `estimate WALL`: what the forecast's rain will do to each sheet on the wall, if
// nobody pastes or tears there after the player's crew tonight.
import ./foresight { foreseen }
import ./picture {
  char_at, right_column, sheet_name, shows_site, shows_wall, site_stays_shown, side_by_side,
  site_picture, wall_picture,
}
import ./reading { is_name_legible, is_uncovered }
import ./town { Day, Site, Town }
import ./wall { Sheet, Wall, has_a_hold, wall_height, wall_width }
import ./weather { Weather, grip_lost, is_rained_on }

// A sheet `peels` or is `dragged` on the night that it falls, and is `gone` after that.
table State | label: Str {
  shows     | "shows"
  covered   | "covered"
  peels     | "peels"
  dragged   | "dragged"
  gone      | "-"
}

fn state_on(wall: Wall, id: Int) -> State {
  claim result is :shows | :covered | :gone
  claim (result is :gone) == not wall.sheets[id].is_up()
  claim (result is :shows)
    == (wall.sheets[id].is_up() and is_uncovered(wall, id, wall.sheets[id].placement.name_strip()))

  if not wall.sheets[id].is_up() { return :gone }
  if is_name_legible(wall, id) { :shows } else { :covered }
}

fn state_after(dusk: Wall, dawn: Wall, weather: Weather, id: Int) -> State {
  claim if result is :shows | :covered | :gone { result == state_on(dawn, id) }
  claim (result is :peels | :dragged) == (dusk.sheets[id].is_up() and not dawn.sheets[id].is_up())
  claim if result is :peels { weather.soak * dusk.layers_under(id) >= dusk.sheets[id].grip }
  claim if result is :dragged and is_rained_on(dusk, dawn, weather) {
    weather.soak * dusk.layers_under(id) < dusk.sheets[id].grip and not has_a_hold(dawn.sheets, id)
  }

  has_fallen = dusk.sheets[id].is_up() and not dawn.sheets[id].is_up()
  if not has_fallen { return state_on(dawn, id) }
  if grip_lost(dusk, id, weather) >= dusk.sheets[id].grip { :peels } else { :dragged }
}

// A sheet's state on each of the foreseen walls.
fn states_of(walls: [Wall], forecast: [Weather], id: Int) -> List<State> {
  claim result.size == forecast.size + 1 and result[0] == state_on(walls[0], id)
  claim every night, weather in forecast {
    result[night + 1] == state_after(walls[night], walls[night + 1], weather, id)
  }

  var states: List<State> = [state_on(walls[0], id)]
  for night, weather in forecast {
    states.push(state_after(walls[night], walls[night + 1], weather, id))
  }

  states
}

fn sheet_row(what: Str, size: Str, crew: Str, grip: Str, states: [Text]) -> Text {
  cells = states.map(state => state.pad_end(9)).join("")
  "{what.pad_end(19)}{size.pad_end(7)}{crew.pad_end(7)}{grip.pad_start(4)}  {cells}".trim_end()
}

fn states_line(sheet: Sheet, states: [State]) -> Text {
  poster = sheet.placement.poster
  labels = states.map(state => "{state.label}")
  sheet_row("  {sheet_name(sheet)}", poster.format.name, poster.crew.label, "{sheet.grip}", labels)
}

// `forecast` begins with the night before the morning of `day`.
pub fn wall_estimate_lines(town: Town, site: Site, day: Day, forecast: [Weather]) -> List<Text> {
  require not forecast.is_empty()
  claim shows_site(result, 0, 0, town, site, day)
  claim any dawn: Wall {
    is_rained_on(town.wall(site), dawn, forecast[0])
      and shows_wall(result, 2, right_column + 2, dawn)
  }

  walls = foreseen(town.wall(site), forecast, forecast.size)

  // Every column of states comes from a night's rain on the wall of the column before.
  prove every night, weather in forecast { is_rained_on(walls[night], walls[night + 1], weather) }

  var morning: List<Text> = ["  Morning of day {day}"]
  morning.append(wall_picture(walls[1]))
  var lines = side_by_side(site_picture(town, site, day), morning)
  spec pictures = lines
  prove every row in 0..wall_height {
    every column in 0..wall_width {
      char_at(pictures, 2 + row, right_column + 2 + column) == char_at(morning, 2 + row, 2 + column)
    }
  }

  prove shows_wall(pictures, 2, right_column + 2, walls[1])

  var times: List<Text> = ["Now"]
  for night in 0..forecast.size { times.push("Day {day + night}") }
  lines.push(sheet_row("SHEETS", "Size", "Crew", "Grip", times))
  for id, sheet in reverse walls[0].sheets {
    if sheet.is_up() {
      lines.push(states_line(sheet, states_of(walls, forecast, id)))
    }
  }

  proof site_stays_shown(pictures, lines, 0, 0, 0, town, site, day)
  prove shows_wall(lines, 2, right_column + 2, walls[1])
  lines
}
