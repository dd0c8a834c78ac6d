import ./poster { Format, Spot }
import ./reading { read_sheet }
import ./samples { AnyPlacement, crowded_wall, harm_done, small, wall_of }

const hobb_poster = Poster { client: :hobb, format: :small, crew: :player }

test "the foreman fits six posters on a wall without spoiling one" {
  var wall = Wall()
  for _ in 0..6 { wall.paste(foremans_choice(wall, hobb_poster, [:hobb]), 6) }
  for id in 0..6 {
    reading = read_sheet(wall, id, :park, 1)
    expect reading.readers > 0 and reading.words_read == 2
  }
}

test "the foreman looks for bare brick at eye level" {
  wall = wall_of([small(:molar, 0, 3, :grubb)])
  expect foremans_choice(wall, hobb_poster, [:hobb]).corner == Spot { column: 15, row: 3 }
}

// Hobb and Molar pay, and Quill doesn't.
fn with_owners(choices: [AnyPlacement], is_ours: [Bool]) -> List<AnyPlacement> {
  List.filled_by(choices.size, at => AnyPlacement {
    ..choices[at],
    client: [Client.hobb, :molar, :quill][at % 3],
    crew: if is_ours[at] { :player } else { :grubb },
  })
}

// The harm comes first, and then height and thickness.
fn drawbacks(wall: Wall, choice: Placement) -> (Int, Int, Bool, Int) {
  (names_lost, words_lost) = harm_done(wall, choice, [:hobb, :molar])
  thickness = choice.spots().map(spot => Int(wall.layers_at(spot))).max() else 0
  (names_lost, words_lost, choice.name_strip().row <= 2, thickness)
}

test "no spot would have spared more paying names, then words, or been lower, then thinner" (
  choices: [AnyPlacement; 7],
  is_ours: [Bool; 7],
  format: Format,
) {
  // The posters are either packed side by side, or strewn over one another.
  owned = with_owners(choices, is_ours)
  wall = if each(true, false) {
    crowded_wall(owned)
  } else {
    wall_of(owned.map(choice => choice.placement()))
  }

  poster = Poster { ..hobb_poster, format }
  best = placements_of(poster).map(choice => drawbacks(wall, choice)).min()
  expect drawbacks(wall, foremans_choice(wall, poster, [:hobb, :molar])) == best
}

test "the foreman would rather paste on paper at eye level than on brick overhead" {
  wall = wall_of([small(:molar, 10, 3, :grubb), small(:molar, 10, 6, :grubb)])
  expect foremans_choice(wall, hobb_poster, [:hobb]).corner.row == 3
}
