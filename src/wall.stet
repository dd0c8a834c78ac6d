// A wall, and the sheets that are layered on it.
import ./poster { Poster, Spot }

pub const wall_width = 36
pub const wall_height = 9

// A poster at a place on a wall. `corner` is where its top left is.
pub data Placement { poster: Poster, corner: Spot }

pub fn Placement.fits(self) -> Bool {
  0 <= @corner.column <= wall_width - @poster.format.width
    and 0 <= @corner.row <= wall_height - @poster.format.height
}

pub fn Placement.covers(self, spot: Spot) -> Bool {
  @corner.column <= spot.column < @corner.column + @poster.format.width
    and @corner.row <= spot.row < @corner.row + @poster.format.height
}

pub fn Placement.ink_at(self, spot: Spot) -> Char {
  @poster.ink_at(Spot { column: spot.column - @corner.column, row: spot.row - @corner.row })
}

pub data Sheet { placement: Placement }

pub fn Sheet.is_at(self, spot: Spot) -> Bool { @placement.covers(spot) }

// The sheets are in the order that they were pasted, and a sheet's id is its position.
pub type Wall { pub readonly sheets: List<Sheet> = [] }

pub fn Wall.new() -> Wall { Wall {} }

pub spec fn Wall.is_topmost(self, id: Int, spot: Spot) -> Bool {
  0 <= id < @sheets.size
    and @sheets[id].is_at(spot)
    and every later in id + 1..@sheets.size { not @sheets[later].is_at(spot) }
}

// The id of the sheet that shows at a spot, or none for bare brick.
pub fn Wall.top_at(self, spot: Spot) -> Int? {
  claim if result is some(id) { @is_topmost(id, spot) }
  claim (result is none) == every sheet in @sheets { not sheet.is_at(spot) }

  @sheets.find_last_where(sheet => sheet.is_at(spot))
}

// What a passer-by sees at a spot, or none for bare brick.
pub fn Wall.ink_at(self, spot: Spot) -> Char? {
  // Each spot shows its topmost remaining sheet.
  claim every id, sheet in @sheets {
    if @is_topmost(id, spot) { result == sheet.placement.ink_at(spot) }
  }

  claim (result is none) == every sheet in @sheets { not sheet.is_at(spot) }

  id = try @top_at(spot)
  @sheets[id].placement.ink_at(spot)
}

pub fn Wall.paste(edit self, placement: Placement) {
  require placement.fits()

  @sheets.push(Sheet { placement })
}
