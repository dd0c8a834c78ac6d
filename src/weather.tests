import ./samples { big, small, wall_of }

fn grips(wall: Wall) -> List<Int> { wall.sheets.map(sheet => sheet.grip) }

test "a sheet on bare brick outlasts any rain, and comes back into view" {
  var wall = wall_of([big(:jumbo, 0, 0), small(:hobb, 1, 1)])
  for _ in 0..30 { rain_on(edit wall, :downpour) }
  expect wall.sheets[0] == wall_of([big(:jumbo, 0, 0)]).sheets[0]
  expect grips(wall) == [6, 0]
}

test "rain loosens each sheet by the layers under it, and none beside the pile" {
  var wall =
    wall_of([big(:jumbo, 0, 0), small(:hobb, 1, 1), small(:molar, 2, 2), small(:astor, 20, 6)])
  rain_on(edit wall, :dry)
  expect grips(wall) == [6, 6, 6, 6]
  rain_on(edit wall, :drizzle)
  expect grips(wall) == [6, 5, 4, 6]
  rain_on(edit wall, :downpour)
  expect grips(wall) == [6, 3, 0, 6]
  rain_on(edit wall, :downpour)
  expect grips(wall) == [6, 1, 0, 6]
}

test "a thicker pile loosens faster, and strong paste is no help on a sheet that falls" {
  var wall = Wall()
  wall.paste(big(:comet, 0, 0), 20)
  wall.paste(big(:jumbo, 0, 0), 2)
  wall.paste(small(:hobb, 1, 1), 20)
  wall.paste(small(:molar, 10, 1), 20)
  rain_on(edit wall, :downpour)
  expect grips(wall) == [20, 0, 0, 14]
}

test "each week has one downpour and two drizzles" (seed: Int) {
  var rng = random.new(seed)
  nights = roll_weather(edit rng, 29)
  expect nights.size == 29
  for week in nights[..28].chunks(7) {
    expect week.count(night => night is :downpour) == 1
    expect week.count(night => night is :drizzle) == 2
  }
}

test "a week's downpour can come on any night" {
  var rng = random.new(1)
  weeks = roll_weather(edit rng, 700)
  expect Set.of(weeks.chunks(7).map(week => week.find(:downpour))).size == 7
}
