// Where the foreman puts a poster when the player doesn't name a spot.
import ./cart { Paste }
import ./clients { Client }
import ./poster { Poster, Strip }
import ./reading { high_rows, legible_ids, legible_words }
import ./wall { Placement, Wall, has_a_hold, is_pasted, placements_of }
import ./weather { Weather, after_rain, is_rained_on, rain_ignores_later_sheets }

// What the crowd can read of a poster that the player is paid for.
data Showing { name: Strip, words: List<Strip> }

// Words earn nothing without their name, so there are none to spare once that's covered.
fn Showing.words_spoiled_by(self, choice: Placement) -> Size {
  if choice.overlaps(@name) { 0 } else { @words.count(word => choice.overlaps(word)) }
}

fn paying_posters(wall: Wall, clients: [Client]) -> List<Showing> {
  var ours = List<Showing>()
  for id in legible_ids(wall) {
    placed = wall.sheets[id].placement
    if placed.poster.is_ours(clients) {
      ours.push(Showing { name: placed.name_strip(), words: legible_words(wall, id) })
    }
  }

  ours
}

// How many names a new poster would cover, and then how many words.
fn harm(ours: [Showing], choice: Placement) -> (Int, Int) {
  (
    ours.count(showing => choice.overlaps(showing.name)),
    ours.sum(showing => showing.words_spoiled_by(choice)),
  )
}

// Whether a new poster would touch brick, or a sheet that's still up at `dawn`.
fn keeps_a_hold(wall: Wall, dawn: Wall, choice: Placement) -> Bool {
  choice.spots().any(spot => wall.top_at(spot) is not some(id) or dawn.sheets[id].is_up())
}

// Whether a new poster would keep both some grip and a hold. `dawn` is the wall after this weather,
// without the poster, so that the rain is worked out once and not for every choice.
fn would_last(wall: Wall, dawn: Wall, choice: Placement, paste: Paste, weather: Weather) -> Bool {
  if weather is :dry { return true }

  weather.soak * wall.thickness(choice) < paste.grip and keeps_a_hold(wall, dawn, choice)
}

// He spares the names that the player is paid for, then their messages. After that he wants the
// poster to last tonight's weather, and then likes eye level and a thin pile. He gives no thought
// to later nights or the other crews, so a careful player can do better.
pub fn foremans_choice(
  wall: Wall,
  poster: Poster,
  paste: Paste,
  clients: [Client],
  weather: Weather,
) -> Placement {
  claim result.poster == poster and result.fits()

  // No spot does less harm, and his poster lasts if it could at any spot that does no more.
  claim every other: Placement {
    if other.poster == poster and other.fits() {
      (paying, wet) = (paying_posters(wall, clients), after_rain(wall, weather))
      harm(paying, result) <= harm(paying, other)
        and if harm(paying, result) == harm(paying, other)
            and would_last(wall, wet, other, paste, weather) {
              would_last(wall, wet, result, paste, weather)
            }
    }
  }

  (ours, dawn) = (paying_posters(wall, clients), after_rain(wall, weather))
  choices = placements_of(poster)
  best = choices.find_min_by(
    choice => (
      harm(ours, choice),
      not would_last(wall, dawn, choice, paste, weather),
      choice.name_strip().row < high_rows,
      wall.thickness(choice),
    )
  )
  choices[best else panic("every poster fits somewhere")]
}

// He's never wrong about a spot: a poster that's really pasted and rained on lasts just when he
// expects it to.
pub proof fn judges_the_rain_rightly(
  wall: Wall,
  dawn: Wall,
  pasted: Wall,
  pasted_dawn: Wall,
  choice: Placement,
  paste: Paste,
  weather: Weather,
) {
  require is_pasted(wall, pasted, choice, paste.grip)
  require is_rained_on(wall, dawn, weather), is_rained_on(pasted, pasted_dawn, weather)
  claim if would_last(wall, dawn, choice, paste, weather) returns lasts {
    lasts == pasted_dawn.sheets[wall.sheets.size].is_up()
  }

  new = wall.sheets.size
  rain_ignores_later_sheets(wall, dawn, pasted, pasted_dawn, weather, new)
  prove pasted.layers_under(new) == wall.thickness(choice)

  // That settles its grip. The rest matches the spots that it covers with the sheets that hold it.
  prove if pasted_dawn.sheets[new].is_up() { has_a_hold(pasted_dawn.sheets, new) }
  prove every spot in choice.spots() {
    if wall.top_at(spot) is some(id) { pasted.sheets[new].stuck_to.has(id) }
  }

  prove every spot in choice.spots() {
    if wall.top_at(spot) is not some(id) or dawn.sheets[id].is_up() {
      has_a_hold(pasted_dawn.sheets, new)
    }
  }

  prove every id in pasted.sheets[new].stuck_to {
    any spot in choice.spots() { wall.top_at(spot) == id }
  }

  prove if keeps_a_hold(wall, dawn, choice) returns is_held {
    is_held or every id in pasted.sheets[new].stuck_to { not dawn.sheets[id].is_up() }
  }
}
