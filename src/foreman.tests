import ./poster { Format, Spot }
import ./reading { read_sheet }
import ./samples { AnyPlacement, crowded_wall, harm_done, small, wall_of }

const hobb_poster = Poster { client: :hobb, format: :small, crew: :player }

test "the foreman fits six posters on a wall without spoiling one" {
  var wall = Wall()
  for _ in 0..6 {
    wall.paste(foremans_choice(wall, hobb_poster, :plain, [:hobb], :dry), 6)
  }

  for id in 0..6 {
    reading = read_sheet(wall, id, :park, 1)
    expect reading.readers > 0 and reading.words_read == 2
  }
}

test "the foreman looks for bare brick at eye level" {
  wall = wall_of([small(:molar, 0, 3, :grubb)])
  expect foremans_choice(wall, hobb_poster, :plain, [:hobb], :dry).corner
    == Spot { column: 15, row: 3 }
}

// Hobb and Molar pay, and Quill doesn't.
fn with_owners(choices: [AnyPlacement], is_ours: [Bool]) -> List<AnyPlacement> {
  List.filled_by(choices.size, at => AnyPlacement {
    ..choices[at],
    client: [Client.hobb, :molar, :quill][at % 3],
    crew: if is_ours[at] { :player } else { :grubb },
  })
}

// The harm comes first, then whether the poster falls when it's pasted and rained on, and then
// height and thickness.
fn drawbacks(
  wall: Wall,
  choice: Placement,
  paste: Paste,
  weather: Weather,
) -> (Int, Int, Bool, Bool, Int) {
  (names_lost, words_lost) = harm_done(wall, choice, [:hobb, :molar])
  var pasted = copy wall
  pasted.paste(choice, paste.grip)
  falls = not after_rain(pasted, weather).sheets[wall.sheets.size].is_up()
  thickness = choice.spots().map(spot => Int(wall.layers_at(spot))).max() else 0
  (names_lost, words_lost, falls, choice.name_strip().row <= 2, thickness)
}

test "he picks the first spot that spares most names, then words, then lasts, is low and is thin" (
  choices: [AnyPlacement; 7],
  is_ours: [Bool; 7],
  format: Format,
  paste: Paste,
  weather: Weather,
) {
  // The posters are either packed side by side, or strewn over one another.
  owned = with_owners(choices, is_ours)
  wall = if each(true, false) {
    crowded_wall(owned)
  } else {
    wall_of(owned.map(choice => choice.placement()))
  }

  poster = Poster { ..hobb_poster, format }
  best = placements_of(poster).min_by(choice => drawbacks(wall, choice, paste, weather))
  expect foremans_choice(wall, poster, paste, [:hobb, :molar], weather) == best
}

test "the foreman would rather paste on paper at eye level than on brick overhead" {
  wall = wall_of([small(:molar, 10, 3, :grubb), small(:molar, 10, 6, :grubb)])
  expect foremans_choice(wall, hobb_poster, :plain, [:hobb], :dry).corner.row == 3
}

test "the foreman takes a thicker pile, rather than be dragged down with a sheet that peels" {
  // Only D1 has as few as two layers in the low rows, and the upper one has no grip to spare.
  var wall = Wall()
  wall.paste(small(:molar, 0, 3, :grubb), 30)
  wall.paste(small(:molar, 0, 3, :grubb), 1)
  for _ in 0..3 {
    for (column, row) in [(15, 3), (0, 6), (15, 6)] {
      wall.paste(small(:molar, column, row, :grubb), 30)
    }
  }

  (weather, column) = each((Weather.dry, 0), (Weather.drizzle, 1))
  expect foremans_choice(wall, hobb_poster, :thick, [:hobb], weather).corner
    == Spot { column, row: 3 }
}
