// What the rain will do before it has fallen. The estimates, the foreman and the warnings all look
// ahead from here, and the proofs at the end show that the real night bears them out.
import ./cart { Paste }
import ./game { Game, Night }
import ./town { Site, Town, polling_day }
import ./wall { Placement, Wall, has_a_hold, is_pasted }
import ./weather { Weather, after_rain, is_rained_on, rain_ignores_later_sheets, town_after_rain }

// Either one wall or the whole town can be followed through the forecast.
pub trait Outdoors { next_morning(self, weather: Weather) -> Self }

pub Wall is Outdoors {
  fn next_morning(self, weather: Weather) -> Wall { after_rain(self, weather) }
}

pub Town is Outdoors {
  fn next_morning(self, weather: Weather) -> Town { town_after_rain(self, weather) }
}

// A place as it is, and then on the morning after each of so many nights, if nobody pastes or tears
// there. The weather beyond the forecast is a secret, so those nights are taken as dry.
pub fn foreseen<Place: Outdoors + Copy + Equal + Owned>(
  place: Place,
  forecast: [Weather],
  nights: Size,
) -> List<Place> {
  claim result.size == nights + 1 and result[0] == place
  claim every night in 0..nights {
    result[night + 1]
      == result[night].next_morning(if night < forecast.size { forecast[night] } else { :dry })
  }

  var mornings: List<Place> = [place]
  for night in 0..nights {
    mornings.push(mornings[night].next_morning(forecast.get(night) else :dry))
  }

  mornings
}

// Whether the sheet that was pasted last is still up after a night of this weather.
pub fn newest_lasts(wall: Wall, weather: Weather) -> Bool {
  require not wall.sheets.is_empty()

  after_rain(wall, weather).sheets[wall.sheets.size - 1].is_up()
}

// Whether a new poster would touch brick, or a sheet that's still up at `dawn`.
fn keeps_a_hold(wall: Wall, dawn: Wall, choice: Placement) -> Bool {
  choice.spots().any(spot => wall.top_at(spot) is not some(id) or dawn.sheets[id].is_up())
}

// What `newest_lasts` would say if this poster were pasted. The foreman asks that of every spot,
// and pasting and raining for each would be slow. So this goes by one `dawn`, which is the wall
// after this weather without the poster.
pub fn would_last(
  wall: Wall,
  dawn: Wall,
  choice: Placement,
  paste: Paste,
  weather: Weather,
) -> Bool {
  if weather is :dry { return true }

  weather.soak * wall.thickness(choice) < paste.grip and keeps_a_hold(wall, dawn, choice)
}

// `would_last` is never wrong: it says just what becomes of a poster that's really pasted and
// rained on, and so it agrees with `newest_lasts`.
pub proof fn would_last_comes_true(
  wall: Wall,
  dawn: Wall,
  pasted: Wall,
  pasted_dawn: Wall,
  choice: Placement,
  paste: Paste,
  weather: Weather,
) {
  require is_pasted(wall, pasted, choice, paste.grip)
  require is_rained_on(wall, dawn, weather), is_rained_on(pasted, pasted_dawn, weather)
  claim if would_last(wall, dawn, choice, paste, weather) returns lasts {
    lasts == pasted_dawn.sheets[wall.sheets.size].is_up()
  }

  claim if newest_lasts(pasted, weather) returns lasts {
    lasts == pasted_dawn.sheets[wall.sheets.size].is_up()
  }

  new = wall.sheets.size
  if after_rain(pasted, weather) returns rained {
    rain_ignores_later_sheets(pasted, rained, pasted, pasted_dawn, weather, new + 1)
  }

  rain_ignores_later_sheets(wall, dawn, pasted, pasted_dawn, weather, new)
  prove pasted.layers_under(new) == wall.thickness(choice)

  // That settles its grip. The rest matches the spots that it covers with the sheets that hold it.
  prove if pasted_dawn.sheets[new].is_up() { has_a_hold(pasted_dawn.sheets, new) }
  prove every spot in choice.spots() {
    if wall.top_at(spot) is some(id) { pasted.sheets[new].stuck_to.has(id) }
  }

  prove every spot in choice.spots() {
    if wall.top_at(spot) is not some(id) or dawn.sheets[id].is_up() {
      has_a_hold(pasted_dawn.sheets, new)
    }
  }

  prove every id in pasted.sheets[new].stuck_to {
    any spot in choice.spots() { wall.top_at(spot) == id }
  }
}

// Say that a foreseen wall is the bottom of the one that the crew leaves, down to each sheet's
// grip. Then whatever the rivals paste, the next foreseen wall is the bottom of the morning's. That
// carries on through the forecast, since `planned_town` leaves a wall's sheets alone unless one is
// torn.
pub proof fn rain_falls_as_foreseen(
  game: Game,
  night: Night,
  site: Site,
  foreseen_dusk: Wall,
  foreseen_dawn: Wall,
) {
  require game.day < polling_day, night == game.tonight()
  require foreseen_dusk.sheets.is_prefix_of(night.dusk.wall(site).sheets)
  require is_rained_on(foreseen_dusk, foreseen_dawn, game.tonights_weather())
  claim foreseen_dawn.sheets.is_prefix_of(night.dawn.wall(site).sheets)

  rain_ignores_later_sheets(
    foreseen_dusk,
    foreseen_dawn,
    night.midnight.wall(site),
    night.dawn.wall(site),
    night.weather,
    foreseen_dusk.sheets.size,
  )
}
