// A wall, and the sheets that are layered on it.
import ./clients { Client }
import ./poster { Crew, Poster, Spot, Strip }

pub const wall_width = 36
pub const wall_height = 9

// A poster at a place on a wall. `corner` is where its top left is.
pub data Placement { poster: Poster, corner: Spot }

pub fn Placement.fits(self) -> Bool {
  0 <= @corner.column <= wall_width - @poster.format.width
    and 0 <= @corner.row <= wall_height - @poster.format.height
}

pub fn Placement.covers(self, spot: Spot) -> Bool {
  @corner.column <= spot.column < @corner.column + @poster.format.width
    and @corner.row <= spot.row < @corner.row + @poster.format.height
}

pub fn Placement.spots(self) -> List<Spot> {
  claim not result.is_empty()
  claim every spot in result { @covers(spot) }
  claim every spot: Spot {
    if @covers(spot) { result.has(spot) }
  }

  var spots = List<Spot>()
  for row in @corner.row..@corner.row + @poster.format.height {
    for column in @corner.column..@corner.column + @poster.format.width {
      spots.push(Spot { column, row })
    }
  }

  spots
}

pub fn Placement.ink_at(self, spot: Spot) -> Char {
  @poster.ink_at(Spot { column: spot.column - @corner.column, row: spot.row - @corner.row })
}

fn Placement.on_wall(self, strip: Strip) -> Strip {
  Strip { ..strip, row: @corner.row + strip.row, left: @corner.column + strip.left }
}

pub fn Placement.name_strip(self) -> Strip { @on_wall(@poster.name_strip()) }

pub fn Placement.word_strips(self) -> List<Strip> {
  @poster.word_strips().map(word => @on_wall(word))
}

pub fn Placement.overlaps(self, strip: Strip) -> Bool {
  @corner.row <= strip.row < @corner.row + @poster.format.height
    and @corner.column < strip.left + strip.width
    and strip.left < @corner.column + @poster.format.width
}

// Everywhere that a poster fits on a wall, in reading order.
pub fn placements_of(poster: Poster) -> List<Placement> {
  claim every placement in result { placement.poster == poster and placement.fits() }
  claim every placement: Placement {
    if placement.poster == poster and placement.fits() { result.has(placement) }
  }

  var placements = List<Placement>()
  for row in 0..=wall_height - poster.format.height {
    for column in 0..=wall_width - poster.format.width {
      placements.push(Placement { poster, corner: Spot { column, row } })
    }
  }

  placements
}

// A sheet is stuck to whatever it touched when it was pasted: the brick, the sheets whose ids are
// in `stuck_to`, or both. `grip` is the strength that its paste has left, and is 0 once it has
// fallen.
pub data Sheet { placement: Placement, is_on_brick: Bool, stuck_to: List<Int>, grip: Size }

pub fn Sheet.is_up(self) -> Bool { @grip > 0 }

pub fn Sheet.is_at(self, spot: Spot) -> Bool { @is_up() and @placement.covers(spot) }

pub spec fn has_a_hold(sheets: [Sheet], id: Int) -> Bool {
  0 <= id < sheets.size
    and (sheets[id].is_on_brick
      or any below in sheets[id].stuck_to { 0 <= below < id and sheets[below].grip > 0 })
}

// The sheets are in the order that they were pasted, and a sheet's id is its position. Those that
// have fallen stay in the list, so that ids never change.
pub type Wall { pub readonly sheets: List<Sheet> = [] }
  claim every id, sheet in @sheets {
    every below in sheet.stuck_to { 0 <= below < id }
  }

  // No sheet hangs in the air.
  claim every id, sheet in @sheets {
    if sheet.is_up() { has_a_hold(@sheets, id) }
  }

  claim every method { @keeps_sheets_of(old self) }

pub fn Wall.new() -> Wall { Wall {} }

// Each sheet of an earlier wall has the same print, place, hold and position in the pile. It may
// have lost grip but can't have gained any, so what has fallen stays down.
pub spec fn Wall.keeps_sheets_of(self, earlier: Wall) -> Bool {
  earlier.sheets.size <= @sheets.size and every id, sheet in earlier.sheets {
    @sheets[id] == Sheet { ..sheet, grip: @sheets[id].grip } and @sheets[id].grip <= sheet.grip
  }
}

pub spec fn Wall.is_topmost(self, id: Int, spot: Spot) -> Bool {
  0 <= id < @sheets.size
    and @sheets[id].is_at(spot)
    and every later in id + 1..@sheets.size { not @sheets[later].is_at(spot) }
}

// The id of the sheet that shows at a spot, or none for bare brick.
pub fn Wall.top_at(self, spot: Spot) -> Int? {
  claim if result is some(id) { @is_topmost(id, spot) }
  claim (result is none) == every sheet in @sheets { not sheet.is_at(spot) }

  @sheets.find_last_where(sheet => sheet.is_at(spot))
}

// What a passer-by sees at a spot, or none for bare brick.
pub fn Wall.ink_at(self, spot: Spot) -> Char? {
  // Each spot shows its topmost remaining sheet.
  claim every id, sheet in @sheets {
    if @is_topmost(id, spot) { result == sheet.placement.ink_at(spot) }
  }

  claim (result is none) == every sheet in @sheets { not sheet.is_at(spot) }

  id = try @top_at(spot)
  @sheets[id].placement.ink_at(spot)
}

pub spec fn Wall.has_up(self, id: Int, crew: Crew, client: Client) -> Bool {
  0 <= id < @sheets.size
    and @sheets[id].is_up()
    and @sheets[id].placement.poster.crew == crew
    and @sheets[id].placement.poster.client == client
}

// The sheets still on the wall that a crew pasted for a client, whether or not they show.
pub fn Wall.ids_of(self, crew: Crew, client: Client) -> List<Int> {
  claim every id: Int { result.has(id) == @has_up(id, crew, client) }

  var ids = List<Int>()
  for id, sheet in @sheets {
    poster = sheet.placement.poster
    if sheet.is_up() and poster.crew == crew and poster.client == client { ids.push(id) }
  }

  ids
}

// How many sheets a crew has pasted so far, including those that have fallen.
pub spec fn Wall.sheets_by(self, crew: Crew) -> Int {
  @sheets.count(sheet => sheet.placement.poster.crew == crew)
}

// A new sheet has gone on top, and nothing has happened to those that it hides. It's stuck to just
// what was showing where it went.
pub spec fn is_pasted(before: Wall, after: Wall, placement: Placement, grip: Size) -> Bool {
  after.sheets.size == before.sheets.size + 1
    and after.sheets[..before.sheets.size] == before.sheets
    and after.sheets.last() is some(new)
    and new.placement == placement
    and new.grip == grip
    and new.is_on_brick == placement.spots().any(spot => before.top_at(spot) is none)
    and every id: Int {
      new.stuck_to.has(id) == placement.spots().any(spot => before.top_at(spot) == id)
    }
}

pub fn Wall.paste(edit self, placement: Placement, grip: Size) {
  require placement.fits(), grip > 0
  claim is_pasted(old self, self, placement, grip)
  claim every crew: Crew {
    @sheets_by(crew)
      == (old self).sheets_by(crew) + if crew == placement.poster.crew { 1 } else { 0 }
  }

  var is_on_brick = false, stuck_to = List<Int>()
  spots = placement.spots()
  for at, spot in spots {
    invariant every id: Int {
      stuck_to.has(id) == spots[..at].any(done => @top_at(done) == id)
    }

    if @top_at(spot) is some(below) { stuck_to.push_unique(below) } else { is_on_brick = true }
  }

  @sheets.push(Sheet { placement, is_on_brick, stuck_to, grip })
}

// Takes `losses[id]` from the grip of each sheet. A sheet falls when it has no grip left, or when
// everything that it was stuck to has fallen.
pub fn Wall.loosen(edit self, losses: [Size]) {
  require losses.size == @sheets.size

  // Only the grip ever changes, so a sheet that's uncovered is exactly as it was.
  claim @sheets.size == (old @sheets).size
  claim every id, sheet in old @sheets { @sheets[id] == Sheet { ..sheet, grip: @sheets[id].grip } }

  // A sheet stays up if it has both some grip and a hold, and not otherwise.
  claim every id, sheet in old @sheets {
    @sheets[id].grip == if has_a_hold(@sheets, id) { max(sheet.grip - losses[id], 0) } else { 0 }
  }

  // Whatever is now on top shows the ink that it had before.
  claim every spot: Spot {
    every id, sheet in old @sheets {
      if @is_topmost(id, spot) { @ink_at(spot) == sheet.placement.ink_at(spot) }
    }
  }

  // A sheet is only stuck to earlier ones, so one pass from the bottom finds every fall.
  for id in 0..@sheets.size {
    is_held = @sheets[id].is_on_brick or @sheets[id].stuck_to.any(below => @sheets[below].is_up())
    @sheets[id].grip = if is_held { max(@sheets[id].grip - losses[id], 0) } else { 0 }
  }
}

// One sheet is down, with those that it left without a hold, and the rest are just as they were.
pub spec fn is_torn_down(before: Wall, after: Wall, torn: Int) -> Bool {
  after.sheets.size == before.sheets.size
    and after.keeps_sheets_of(before)
    and every id, sheet in before.sheets {
      after.sheets[id].grip
        == if id != torn and has_a_hold(after.sheets, id) { sheet.grip } else { 0 }
    }
}

// Pulls one sheet off the wall.
pub fn Wall.tear_down(edit self, id: Int) {
  require 0 <= id < @sheets.size
  claim is_torn_down(old self, self, id)

  // Whatever it hid is untouched, down to the grip.
  claim every below in 0..id { @sheets[below] == (old @sheets)[below] }

  var losses = List.filled(@sheets.size, Size(0))
  losses[id] = @sheets[id].grip
  @loosen(losses)
}

pub fn Wall.layers_at(self, spot: Spot) -> Size { @sheets.count(sheet => sheet.is_at(spot)) }

fn most_layers(sheets: [Sheet], placement: Placement) -> Size {
  layers = placement.spots().map(spot => sheets.count(sheet => sheet.is_at(spot)))
  layers.max() else panic("a poster has spots")
}

// The most layers of paper that a new sheet would have under any one spot.
pub fn Wall.thickness(self, placement: Placement) -> Size { most_layers(@sheets, placement) }

// The most layers of paper that a sheet has under any one spot.
pub fn Wall.layers_under(self, id: Int) -> Size {
  claim every spot in @sheets[id].placement.spots() {
    @sheets[..id].count(sheet => sheet.is_at(spot)) <= result
  }

  claim any spot in @sheets[id].placement.spots() {
    @sheets[..id].count(sheet => sheet.is_at(spot)) == result
  }

  most_layers(@sheets[..id], @sheets[id].placement)
}
