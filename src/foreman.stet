// Where the foreman puts a poster when the player doesn't name a spot.
import ./clients { Client }
import ./poster { Poster, Strip }
import ./reading { high_rows, legible_ids, legible_words }
import ./wall { Placement, Wall, placements_of }

// What the crowd can read of a poster that the player is paid for.
data Showing { name: Strip, words: List<Strip> }

// Words earn nothing without their name, so there are none to spare once that's covered.
fn Showing.words_spoiled_by(self, choice: Placement) -> Size {
  if choice.overlaps(@name) { 0 } else { @words.count(word => choice.overlaps(word)) }
}

// He spares the names that the player is paid for, then their messages. After that he likes eye
// level and a thin pile. He gives no thought to the other crews, so a careful player can do better.
pub fn foremans_choice(wall: Wall, poster: Poster, clients: [Client]) -> Placement {
  claim result.poster == poster and result.fits()

  var ours = List<Showing>()
  for id in legible_ids(wall) {
    placed = wall.sheets[id].placement
    if placed.poster.crew is :player and clients.has(placed.poster.client) {
      ours.push(Showing { name: placed.name_strip(), words: legible_words(wall, id) })
    }
  }

  choices = placements_of(poster)
  best = choices.find_min_by(
    choice => (
      ours.count(showing => choice.overlaps(showing.name)),
      ours.sum(showing => showing.words_spoiled_by(choice)),
      choice.name_strip().row < high_rows,
      wall.thickness(choice),
    )
  )
  choices[best else panic("every poster fits somewhere")]
}
