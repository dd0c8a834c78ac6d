import ./samples { AnyPlacement, big, small, wall_of }

test "a poster fits up to each edge, and no further" {
  expect small(:hobb, 0, 0).fits() and small(:hobb, 21, 6).fits()
  expect not small(:hobb, each(-1, 22), 0).fits()
  expect not small(:hobb, 0, each(-1, 7)).fits()
}

test "a poster can go at every place where it fits" {
  expect placements_of(small(:hobb, 0, 0).poster).size == 22 * 7
  expect placements_of(big(:hobb, 0, 0).poster).size == 18 * 5
}

test "a poster overlaps a name just when it covers one of its letters" {
  name = small(:quill, 10, 3).name_strip()
  for placement in placements_of(small(:hobb, 0, 0).poster) {
    expect placement.overlaps(name) == placement.spots().any(spot => name.has(spot))
  }
}

fn Wall.standing(self) -> List<Bool> { @sheets.map(sheet => sheet.is_up()) }

test "sheets that are stuck only to a fallen one fall too, however many there are" {
  var wall = wall_of([big(:jumbo, 0, 0), small(:hobb, 1, 1), small(:molar, 2, 1)])
  wall.tear_down(0)
  expect wall.standing() == [false, false, false]
}

test "one column on the brick is enough to hold a sheet" {
  var wall = wall_of([big(:jumbo, 0, 0), small(:hobb, 5, 1)])
  wall.tear_down(0)
  expect wall.standing() == [false, true]
}

test "a sheet that bridges two others falls with the second" {
  var wall = wall_of([small(:jumbo, 0, 0), small(:comet, 15, 0), small(:hobb, 8, 0)])
  wall.tear_down(0)
  expect wall.standing() == [false, true, true]
  wall.tear_down(1)
  expect wall.standing() == [false, false, false]
}

test "a sheet doesn't take hold of what it never touched" {
  var wall = wall_of([big(:jumbo, 0, 0), big(:comet, 0, 0), small(:hobb, 1, 1)])
  wall.tear_down(1)
  expect wall.standing() == [true, false, false]
  expect wall.ink_at(Spot { column: 5, row: 2 }) == 'J'
}

// The model keeps a pile of paper at each spot, where the real wall keeps whole sheets.
data Scrap { id: Int, ink: Char }
data Model { piles: Map<Spot, List<Scrap>> = Map(), holds: List<Set<Int>> = [] }

const brick = -1

fn Model.paste(edit self, placement: Placement) {
  var touched = Set<Int>()
  for row in 0..placement.poster.format.height {
    for column in 0..placement.poster.format.width {
      spot = Spot { column: placement.corner.column + column, row: placement.corner.row + row }
      edit pile = @piles.get_or_insert(spot, [])
      touched.add(pile.last()?.id else brick)
      pile.push(Scrap { id: @holds.size, ink: placement.poster.ink_at(Spot { column, row }) })
    }
  }

  @holds.push(touched)
}

fn Model.drop(edit self, fallen: Int) {
  for _, edit pile in @piles { pile.retain(scrap => scrap.id != fallen) }
  for id in 0..@holds.size {
    if not @holds[id].has(fallen) { continue }
    _ = @holds[id].swap_remove(fallen)
    if @holds[id].is_empty() { @drop(id) }
  }
}

fn Model.expect_to_match(self, wall: Wall) {
  for row in 0..9 {
    for column in 0..36 {
      spot = Spot { column, row }
      expect wall.ink_at(spot) == @piles.get(spot)?.last()?.ink
    }
  }
}

type Step = paste(AnyPlacement) | tear_down(u8)

test "a wall looks like a pile of paper at each spot" (
  base: List<AnyPlacement>,
  steps: List<Step>,
) {
  var wall = Wall(), model = Model {}
  for step in base.map(choice => Step.paste(choice)) + steps {
    match step {
      :paste(choice) => {
        wall.paste(choice.placement(), 6)
        model.paste(choice.placement())
      }
      :tear_down(pick) => {
        if wall.sheets.is_empty() { continue }
        id = Int(pick) % wall.sheets.size
        wall.tear_down(id)
        model.drop(id)
      }
    }
  }

  model.expect_to_match(wall)
}
