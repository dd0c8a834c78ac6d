// Where the foreman puts a poster when the player doesn't name a spot.
import ./clients { Client }
import ./poster { Poster }
import ./reading { high_rows, legible_ids }
import ./wall { Placement, Wall, placements_of }

// He spares the names that the player is paid for, then their messages. After that he likes eye
// level and a thin pile. He gives no thought to the other crews, so a careful player can do better.
pub fn foremans_choice(wall: Wall, poster: Poster, clients: [Client]) -> Placement {
  ours = legible_ids(wall)
    .map(id => wall.sheets[id].placement)
    .filter(placed => placed.poster.crew is :player and clients.has(placed.poster.client))
  names = ours.map(placed => placed.name_strip())
  words = ours.flat_map(placed => placed.word_strips())
  choices = placements_of(poster)
  best = choices.find_min_by(
    choice => (
      names.count(name => choice.overlaps(name)),
      words.count(word => choice.overlaps(word)),
      choice.name_strip().row < high_rows,
      wall.thickness(choice),
    )
  )
  choices[best else panic("every poster fits somewhere")]
}
