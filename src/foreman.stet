// Where the foreman puts a poster when the player doesn't name a spot.
import ./cart { Paste }
import ./clients { Client }
import ./foresight { would_last }
import ./poster { Poster, Strip }
import ./reading { high_rows, legible_ids, legible_words }
import ./wall { Placement, Wall, placements_of }
import ./weather { Weather, after_rain }

// What the crowd can read of a poster that the player is paid for.
data Showing { name: Strip, words: List<Strip> }

// Words earn nothing without their name, so there are none to spare once that's covered.
fn Showing.words_spoiled_by(self, choice: Placement) -> Size {
  if choice.overlaps(@name) { 0 } else { @words.count(word => choice.overlaps(word)) }
}

fn paying_posters(wall: Wall, clients: [Client]) -> List<Showing> {
  var ours = List<Showing>()
  for id in legible_ids(wall) {
    placed = wall.sheets[id].placement
    if placed.poster.is_ours(clients) {
      ours.push(Showing { name: placed.name_strip(), words: legible_words(wall, id) })
    }
  }

  ours
}

// How many names a new poster would cover, and then how many words.
fn harm(ours: [Showing], choice: Placement) -> (Int, Int) {
  (
    ours.count(showing => choice.overlaps(showing.name)),
    ours.sum(showing => showing.words_spoiled_by(choice)),
  )
}

// He spares the names that the player is paid for, then their messages. After that he wants the
// poster to last tonight's weather, and then likes eye level and a thin pile. He gives no thought
// to later nights or the other crews, so a careful player can do better.
pub fn foremans_choice(
  wall: Wall,
  poster: Poster,
  paste: Paste,
  clients: [Client],
  weather: Weather,
) -> Placement {
  claim result.poster == poster and result.fits()

  // No spot does less harm, and his poster lasts if it could at any spot that does no more.
  claim every other: Placement {
    if other.poster == poster and other.fits() {
      (paying, wet) = (paying_posters(wall, clients), after_rain(wall, weather))
      harm(paying, result) <= harm(paying, other)
        and if harm(paying, result) == harm(paying, other)
            and would_last(wall, wet, other, paste, weather) {
              would_last(wall, wet, result, paste, weather)
            }
    }
  }

  (ours, dawn) = (paying_posters(wall, clients), after_rain(wall, weather))
  choices = placements_of(poster)
  best = choices.find_min_by(
    choice => (
      harm(ours, choice),
      not would_last(wall, dawn, choice, paste, weather),
      choice.name_strip().row < high_rows,
      wall.thickness(choice),
    )
  )
  choices[best else panic("every poster fits somewhere")]
}
