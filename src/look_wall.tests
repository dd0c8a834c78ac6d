import ./samples { big, small, wall_of }

test "a look at a wall shows the layers, and the state of each of the player's posters" {
  var town = Town()
  town.wall(:market) =
    wall_of([big(:jumbo, 0, 0, :bygone), small(:hobb, 1, 1), small(:molar, 8, 1)])
  town.wall(:market).loosen([2, 1, 0])
  lines = look_wall_lines(town, :market, 1)
  expect lines[3]
    == "B :╔═══ HO╔═══ MOLAR ═══╗░░░░░░░░░░░░░   B 12222222333333332221111░░░░░░░░░░░░░"
  expect lines[11..] == [
    "  HOBB at B2:      name covered, over 1 layer, grip 5, on paper of grip 4",
    "  MOLAR at B9:     name shows, over 2 layers, grip 6, on brick",
    "The crowd is 600 on weekdays, 1,400 on Saturdays and 100 on Sundays.",
  ]
}

expect [0, 1, 9, 10].map(layers => layers_mark(layers)) == ['░', '1', '9', '+']
