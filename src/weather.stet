// The rain, and what it does to thick layers of paper.
import random
import ./wall { Wall }

// `soak` is the grip that a sheet loses in one night for each layer too many.
pub table Weather | soak: Size {
  dry             | 0
  drizzle         | 1
  downpour        | 3
}

// Paper up to this thick dries out before the paste softens.
pub const safe_layers = 2

// Every week has the same mix of nights, in its own order, so that no month is all dry or all wet.
pub fn roll_weather(edit rng: random.Rng, nights: Size) -> List<Weather> {
  var rolled = List<Weather>()
  while rolled.size < nights {
    var week: List<Weather> = [:dry, :dry, :dry, :dry, :drizzle, :drizzle, :downpour]
    rng.shuffle(edit week)
    rolled.append(week)
  }

  rolled.truncate(nights)
  rolled
}

fn grip_lost(weather: Weather, thickness: Size) -> Size {
  claim (result == 0) == (weather is :dry or thickness <= 2)

  weather.soak * max(thickness - safe_layers, 0)
}

// All the sheets soak at once, by how thick the wall was at nightfall.
pub fn rain_on(edit wall: Wall, weather: Weather) {
  if weather is :dry { return }

  wall.loosen(wall.sheets.map(sheet => {
    if sheet.is_up() { grip_lost(weather, wall.thickness(sheet.placement)) } else { 0 }
  }))
}
