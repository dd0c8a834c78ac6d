import ./poster { Spot }
import ./reading { read_sheet }
import ./samples { small, wall_of }

const hobb_poster = Poster { client: :hobb, format: :small, crew: :player }

test "the foreman fits six posters on a wall without spoiling one" {
  var wall = Wall()
  for _ in 0..6 { wall.paste(foremans_choice(wall, hobb_poster, [:hobb]), 6) }
  for id in 0..6 {
    reading = read_sheet(wall, id, :park, 1)
    expect reading.readers > 0 and reading.words_read == 2
  }
}

test "the foreman looks for bare brick at eye level" {
  wall = wall_of([small(:molar, 0, 3, :grubb)])
  expect foremans_choice(wall, hobb_poster, [:hobb]).corner == Spot { column: 15, row: 3 }
}
