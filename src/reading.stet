// What a passing crowd can read on a wall, and what that's worth.
import ./clients { Client }
import ./poster { Format, Spot, Strip }
import ./town { Day, Site }
import ./wall { Wall }

// A name in this many rows at the top of a wall is above most people's heads.
pub const high_rows = 3

// In pence for a hundred people who read both the name and the whole message.
pub type Rate = Int where 0 <= it <= 1000

// How one poster did on one morning. `readers` is how many people read its name.
pub data Reading { readers: Size, words_read: Size, words: Size }
  where words_read <= words and words > 0

// Whether the sheet is on the wall, with no other sheet over any spot of the strip.
pub spec fn is_uncovered(wall: Wall, id: Int, strip: Strip) -> Bool {
  every spot: Spot {
    if spot.row == strip.row and strip.left <= spot.column < strip.left + strip.width {
      wall.is_topmost(id, spot)
    }
  }
}

fn is_legible(wall: Wall, id: Int, strip: Strip) -> Bool {
  claim result == is_uncovered(wall, id, strip)

  for column in strip.left..strip.left + strip.width {
    invariant is_uncovered(wall, id, Strip { ..strip, width: column - strip.left })

    if wall.top_at(Spot { column, row: strip.row }) != id { return false }
  }

  true
}

pub fn is_name_legible(wall: Wall, id: Int) -> Bool {
  is_legible(wall, id, wall.sheets[id].placement.name_strip())
}

// Where the words of a sheet's message are, apart from those that can't be read.
pub fn legible_words(wall: Wall, id: Int) -> List<Strip> {
  wall.sheets[id].placement.word_strips().filter(word => is_legible(wall, id, word))
}

// The ids of the sheets whose names can be read.
pub fn legible_ids(wall: Wall) -> List<Int> {
  var ids = List<Int>()
  for id, sheet in wall.sheets {
    if sheet.is_up() and is_name_legible(wall, id) { ids.push(id) }
  }

  ids
}

table percent_who_stop(format: Format) -> Size {
  :small => 30
  :big   => 50
}

// How many people would read this sheet's name if nothing covered it.
fn audience(wall: Wall, id: Int, site: Site, day: Day) -> Size {
  claim 0 < result <= site.crowd(day)

  placement = wall.sheets[id].placement
  var people = site.crowd(day) * percent_who_stop(placement.poster.format) / 100
  if placement.poster.client.trade == site.keen_on { people *= 2 }
  if placement.name_strip().row < high_rows { people = people * 2 / 3 }
  people
}

pub fn read_sheet(wall: Wall, id: Int, site: Site, day: Day) -> Reading {
  // A name has readers just when all of it shows, and a word counts just when all of it does.
  claim (result.readers > 0) == is_uncovered(wall, id, wall.sheets[id].placement.name_strip())
  claim result.words_read
    == wall.sheets[id].placement.word_strips().count(word => is_legible(wall, id, word))
  claim result.words == wall.sheets[id].placement.word_strips().size
  claim result.readers <= site.crowd(day)

  words = wall.sheets[id].placement.word_strips()
  Reading {
    readers: if is_name_legible(wall, id) { audience(wall, id, site, day) } else { 0 },
    words_read: words.count(word => is_legible(wall, id, word)),
    words: words.size,
  }
}

// The name is worth half of the rate, and the message's words share the other half.
pub fn Reading.pay(self, rate: Rate) -> Size {
  claim if @readers == 0 { result == 0 }
  claim @readers * rate / 200 <= result <= @readers * rate / 100
  claim if @words_read == 0 { result == @readers * rate / 200 }
  claim if @words_read == @words { result == @readers * rate / 100 }

  @readers * rate * (@words + @words_read) / (200 * @words)
}

// What one wall did for one contract on one morning. `reading` is that of the poster that earned
// the `pay`. `most_readers` is what the wall adds to the promise, and may be another poster's.
pub data Takings { site: Site, reading: Reading, pay: Size, most_readers: Size }

pub spec fn shows_players_name(wall: Wall, client: Client) -> Bool {
  any id in 0..wall.sheets.size {
    wall.has_up(id, :player, client)
      and is_uncovered(wall, id, wall.sheets[id].placement.name_strip())
  }
}

// A crowd only counts once. So of the player's posters for a client, a wall pays for the one that
// earns most, and counts the readers of the one that's read most. It's none if the player has no
// poster for that client on the wall.
pub fn takings(wall: Wall, site: Site, day: Day, client: Client, rate: Rate) -> Takings? {
  // Any pay is for a poster of ours whose whole name shows.
  claim if result is some(best) {
    any id in 0..wall.sheets.size {
      wall.has_up(id, :player, client)
        and best.reading == read_sheet(wall, id, site, day)
        and best.pay == best.reading.pay(rate)
        and (best.pay == 0 or is_uncovered(wall, id, wall.sheets[id].placement.name_strip()))
    }
  }

  claim if result is some(best) {
    best.site == site and (best.pay == 0 or shows_players_name(wall, client))
  }

  // No poster of ours would have paid more.
  claim every id in 0..wall.sheets.size {
    if wall.has_up(id, :player, client) {
      result is some(best) and best.pay >= read_sheet(wall, id, site, day).pay(rate)
    }
  }

  // Every poster of ours has been read and priced, so that a proof can compare two walls.
  claim every id in 0..wall.sheets.size {
    if wall.has_up(id, :player, client) {
      read_sheet(wall, id, site, day) returns _
        and read_sheet(wall, id, site, day).pay(rate) returns _
    }
  }

  // Nobody who read the name on a poster of ours is left out of the count.
  claim every id in 0..wall.sheets.size {
    if wall.has_up(id, :player, client) {
      result is some(best) and best.most_readers >= read_sheet(wall, id, site, day).readers
    }
  }

  // The count is that of just one poster of ours, and a covered name brings no readers.
  claim if result is some(best) {
    any id in 0..wall.sheets.size {
      wall.has_up(id, :player, client)
        and best.most_readers == read_sheet(wall, id, site, day).readers
        and (best.most_readers == 0
          or is_uncovered(wall, id, wall.sheets[id].placement.name_strip()))
    }
  }

  ids = wall.ids_of(:player, client)
  best_paid = try ids.max_by(id => read_sheet(wall, id, site, day).pay(rate))
  most_read = try ids.max_by(id => read_sheet(wall, id, site, day).readers)
  reading = read_sheet(wall, best_paid, site, day)
  most_readers = read_sheet(wall, most_read, site, day).readers
  Takings { site, reading, pay: reading.pay(rate), most_readers }
}

proof fn less_read_pays_less(less: Reading, more: Reading, rate: Rate) {
  require less.words == more.words, less.words_read <= more.words_read
  require less.readers == 0 or less.readers == more.readers
  claim less.pay(rate) <= more.pay(rate)
}

proof fn covering_only_hides(
  thin: Wall,
  thick: Wall,
  id: Int,
  site: Site,
  day: Day,
  less: Reading,
  more: Reading,
) {
  require thin.sheets.is_prefix_of(thick.sheets), 0 <= id < thin.sheets.size
  require less == read_sheet(thick, id, site, day), more == read_sheet(thin, id, site, day)
  claim less.words == more.words
  claim less.words_read <= more.words_read
  claim less.readers == 0 or less.readers == more.readers

  prove every strip: Strip {
    if is_uncovered(thick, id, strip) { is_uncovered(thin, id, strip) }
  }
}

// Other crews' sheets, on top of a wall, can't add to what it pays.
pub proof fn covering_never_pays(
  thin: Wall,
  thick: Wall,
  site: Site,
  day: Day,
  client: Client,
  rate: Rate,
  paid: Takings?,
  most: Takings?,
) {
  require thin.sheets.is_prefix_of(thick.sheets)
  require every id in thin.sheets.size..thick.sheets.size {
    thick.sheets[id].placement.poster.crew is not :player
  }

  require paid == takings(thick, site, day, client, rate),
    most == takings(thin, site, day, client, rate)
  claim (paid?.pay else 0) <= (most?.pay else 0)

  best = paid else return
  prove every id in 0..thick.sheets.size {
    if thick.has_up(id, :player, client) and best.reading == read_sheet(thick, id, site, day) {
      best.reading.pay(rate) <= (most?.pay else 0)
    }
  } by {
    prove thin.has_up(id, :player, client)
    covering_only_hides(thin, thick, id, site, day, best.reading, read_sheet(thin, id, site, day))
    less_read_pays_less(best.reading, read_sheet(thin, id, site, day), rate)
  }
}
