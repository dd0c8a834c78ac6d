import ./samples { AnyPlacement, small }

test "a poster fits up to each edge, and no further" {
  expect small(:hobb, 0, 0).fits() and small(:hobb, 21, 6).fits()
  expect not small(:hobb, each(-1, 22), 0).fits()
  expect not small(:hobb, 0, each(-1, 7)).fits()
}

// The model keeps a pile of paper at each spot, where the real wall keeps whole sheets.
data Scrap { id: Int, ink: Char }
data Model { piles: Map<Spot, List<Scrap>> = Map(), pasted: Int = 0 }

fn Model.paste(edit self, placement: Placement) {
  for row in 0..placement.poster.format.height {
    for column in 0..placement.poster.format.width {
      spot = Spot { column: placement.corner.column + column, row: placement.corner.row + row }
      edit pile = @piles.get_or_insert(spot, [])
      pile.push(Scrap { id: @pasted, ink: placement.poster.ink_at(Spot { column, row }) })
    }
  }

  @pasted += 1
}

fn Model.expect_to_match(self, wall: Wall) {
  for row in 0..9 {
    for column in 0..36 {
      spot = Spot { column, row }
      expect wall.ink_at(spot) == @piles.get(spot)?.last()?.ink
    }
  }
}

test "a wall looks like a pile of paper at each spot" (choices: List<AnyPlacement>) {
  var wall = Wall(), model = Model {}
  for choice in choices {
    wall.paste(choice.placement())
    model.paste(choice.placement())
  }

  model.expect_to_match(wall)
}
