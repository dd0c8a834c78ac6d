// The rain, and what it does to thick layers of paper.
import random
import ./town { Site, Town }
import ./wall { Wall, has_a_hold }

// `soak` is the grip that a sheet loses in one night for each layer of paper under it.
pub table Weather | soak: Size {
  dry             | 0
  drizzle         | 1
  downpour        | 2
}

// Every week has the same mix of nights, in its own order, so that no month is all dry or all wet.
pub fn roll_weather(edit rng: random.Rng, nights: Size) -> List<Weather> {
  claim result.size == nights

  var rolled = List<Weather>()
  while rolled.size < nights {
    var week: List<Weather> = [:dry, :dry, :dry, :dry, :drizzle, :drizzle, :downpour]
    rng.shuffle(edit week)
    rolled.append(week)
  }

  rolled.truncate(nights)
  rolled
}

// A dry night changes nothing. For each layer under a sheet, a drizzle takes 1 from its grip and a
// downpour 2. It falls if that leaves it no grip or no hold, and nothing else about it changes.
pub spec fn is_rained_on(before: Wall, after: Wall, weather: Weather) -> Bool {
  if weather is :dry { return after == before }

  per_layer = if weather is :downpour { 2 } else { 1 }
  after.sheets.size == before.sheets.size
    and after.keeps_sheets_of(before)
    and every id, sheet in before.sheets {
      after.sheets[id].grip
        == if sheet.is_up() and has_a_hold(after.sheets, id) {
          max(sheet.grip - per_layer * before.layers_under(id), 0)
        } else {
          0
        }
    }
}

// What a night's rain takes from a sheet, which may be more grip than it has.
pub fn grip_lost(wall: Wall, id: Int, weather: Weather) -> Size {
  if wall.sheets[id].is_up() { weather.soak * wall.layers_under(id) } else { 0 }
}

// Water gets between the layers, so a pile peels from the outside, and a sheet that has only brick
// behind it never loosens. All the sheets soak at once, by how thick the wall was at nightfall.
pub fn rain_on(edit wall: Wall, weather: Weather) {
  claim is_rained_on(old wall, wall, weather)

  if weather is :dry { return }

  losses = List.filled_by(wall.sheets.size, id => grip_lost(wall, id, weather))
  wall.loosen(losses)
}

pub fn after_rain(wall: Wall, weather: Weather) -> Wall {
  claim is_rained_on(wall, result, weather)

  var after = copy wall
  rain_on(edit after, weather)
  after
}

pub fn town_after_rain(town: Town, weather: Weather) -> Town {
  claim every site: Site { is_rained_on(town.wall(site), result.wall(site), weather) }

  var dawn = copy town
  for done, site in Site.all {
    invariant every other: Site {
      if Int(other) < done {
        is_rained_on(town.wall(other), dawn.wall(other), weather)
      } else {
        dawn.wall(other) == town.wall(other)
      }
    }

    rain_on(edit dawn.wall(site), weather)
  }

  dawn
}

// What the rain does to a sheet depends only on those that were pasted before it.
pub proof fn rain_ignores_later_sheets(
  thin: Wall,
  thin_after: Wall,
  thick: Wall,
  thick_after: Wall,
  weather: Weather,
  count: Int,
) {
  require thin.sheets.is_prefix_of(thick.sheets), 0 <= count <= thin.sheets.size
  require is_rained_on(thin, thin_after, weather), is_rained_on(thick, thick_after, weather)
  claim every id in 0..count { thin_after.sheets[id] == thick_after.sheets[id] }

  if count > 0 {
    rain_ignores_later_sheets(thin, thin_after, thick, thick_after, weather, count - 1)
    prove thin.sheets[..count - 1] == thick.sheets[..count - 1]
    prove if weather is not :dry
        and thin.sheets[count - 1].is_up()
        and has_a_hold(thin_after.sheets, count - 1) {
      thin.layers_under(count - 1) == thick.layers_under(count - 1)
    }
  }
}
