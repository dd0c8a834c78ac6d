import ./poster { Format, Spot }
import ./reading { is_name_legible, read_sheet }
import ./samples { AnyPlacement, crowded_wall, small, spoiled_by, wall_of }

const hobb_poster = Poster { client: :hobb, format: :small, crew: :player }

test "the foreman fits six posters on a wall without spoiling one" {
  var wall = Wall()
  for _ in 0..6 { wall.paste(foremans_choice(wall, hobb_poster, [:hobb]), 6) }
  for id in 0..6 {
    reading = read_sheet(wall, id, :park, 1)
    expect reading.readers > 0 and reading.words_read == 2
  }
}

test "the foreman looks for bare brick at eye level" {
  wall = wall_of([small(:molar, 0, 3, :grubb)])
  expect foremans_choice(wall, hobb_poster, [:hobb]).corner == Spot { column: 15, row: 3 }
}

test "no spot would have spared more paying names, then words, or been lower, then thinner" (
  choices: [AnyPlacement; 7],
  is_ours: [Bool; 7],
  format: Format,
) {
  // Hobb and Molar pay, and Quill doesn't.
  wall = crowded_wall(List.filled_by(7, at => AnyPlacement {
    ..choices[at],
    client: [Client.hobb, :molar, :quill][at % 3],
    crew: if is_ours[at] { :player } else { :grubb },
  }))

  var paying = List<Placement>()
  for id, sheet in wall.sheets {
    if is_ours[id] and id % 3 != 2 and is_name_legible(wall, id) { paying.push(sheet.placement) }
  }

  poster = Poster { ..hobb_poster, format }
  best = placements_of(poster).map(choice => drawbacks(wall, paying, choice)).min()
  expect drawbacks(wall, paying, foremans_choice(wall, poster, [:hobb, :molar])) == best
}

fn drawbacks(wall: Wall, paying: [Placement], choice: Placement) -> (Int, Int, Bool, Int) {
  (
    spoiled_by(choice, paying.map(placed => placed.name_strip())),
    spoiled_by(choice, paying.flat_map(placed => placed.word_strips())),
    choice.name_strip().row <= 2,
    choice.spots().map(spot => Int(wall.layers_at(spot))).max() else 0,
  )
}

test "the foreman would rather paste on paper at eye level than on brick overhead" {
  wall = wall_of([small(:molar, 10, 3, :grubb), small(:molar, 10, 6, :grubb)])
  expect foremans_choice(wall, hobb_poster, [:hobb]).corner.row == 3
}
