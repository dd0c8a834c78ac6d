// What the forecast's rain will do to each sheet on a wall, if nobody pastes or tears there.
import ./picture { side_by_side, site_picture, spot_name, wall_picture }
import ./reading { is_name_legible }
import ./town { Day, Site, Town }
import ./wall { Sheet, Wall }
import ./weather { Weather, after_rain, grip_lost }

// A sheet `peels` or is `dragged` on the night that it falls, and is `gone` after that.
table State | label: Str {
  shows     | "shows"
  covered   | "covered"
  peels     | "peels"
  dragged   | "dragged"
  gone      | "-"
}

// The wall as it is, and then on the morning after each night of the forecast.
fn foreseen_walls(wall: Wall, forecast: [Weather]) -> List<Wall> {
  var walls: List<Wall> = [wall]
  for night, weather in forecast { walls.push(after_rain(walls[night], weather)) }
  walls
}

fn state_on(wall: Wall, id: Int) -> State {
  if not wall.sheets[id].is_up() { return :gone }
  if is_name_legible(wall, id) { :shows } else { :covered }
}

fn state_after(dusk: Wall, dawn: Wall, weather: Weather, id: Int) -> State {
  has_fallen = dusk.sheets[id].is_up() and not dawn.sheets[id].is_up()
  if not has_fallen { return state_on(dawn, id) }
  if grip_lost(dusk, id, weather) >= dusk.sheets[id].grip { :peels } else { :dragged }
}

// A sheet's state on each of the foreseen walls.
fn states_of(walls: [Wall], forecast: [Weather], id: Int) -> List<State> {
  var states: List<State> = [state_on(walls[0], id)]
  for night, weather in forecast {
    states.push(state_after(walls[night], walls[night + 1], weather, id))
  }

  states
}

fn sheet_row(what: Str, size: Str, crew: Str, grip: Str, states: [Text]) -> Text {
  cells = states.map(state => state.pad_end(9)).join("")
  "{what.pad_end(19)}{size.pad_end(7)}{crew.pad_end(7)}{grip.pad_start(4)}  {cells}".trim_end()
}

fn sheet_line(sheet: Sheet, states: [State]) -> Text {
  poster = sheet.placement.poster
  what = "  {poster.client.title} at {spot_name(sheet.placement.corner)}"
  labels = states.map(state => "{state.label}")
  sheet_row(what, poster.format.name, poster.crew.label, "{sheet.grip}", labels)
}

// `forecast` begins with the night before the morning of `day`.
pub fn outlook_lines(town: Town, site: Site, day: Day, forecast: [Weather]) -> List<Text> {
  require not forecast.is_empty()

  walls = foreseen_walls(town.wall(site), forecast)
  var morning: List<Text> = ["  Morning of day {day}"]
  morning.append(wall_picture(walls[1]))
  var lines = side_by_side(site_picture(town, site, day), morning)

  var times: List<Text> = ["Now"]
  for night in 0..forecast.size { times.push("Day {day + night}") }
  lines.push(sheet_row("SHEETS", "Size", "Crew", "Grip", times))
  for id, sheet in reverse walls[0].sheets {
    if sheet.is_up() {
      lines.push(sheet_line(sheet, states_of(walls, forecast, id)))
    }
  }

  lines
}

// Whether the sheet that was pasted last is still up after a night of this weather.
pub fn newest_survives(wall: Wall, weather: Weather) -> Bool {
  require not wall.sheets.is_empty()

  after_rain(wall, weather).sheets[wall.sheets.size - 1].is_up()
}
