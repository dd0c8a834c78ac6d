// Keeps the player's books from the printed rules, and checks each morning's screen against them.
// It takes the game's word for the offers, for which sheets are up and for each poster's ink. It
// calls none of the code that reads a wall, pays, counts or draws, so that it shares no slip with
// it. For an estimate it works out the rain too, from the walls as the crew will leave them.
import ./clients { Client, Trade }
import ./contracts { Contract }
import ./game { Game }
import ./poster { Crew, Poster, Spot }
import ./town { Site }
import ./wall { Placement, Sheet }
import ./weather { Weather }

// The crowds are for a weekday, a Saturday and a Sunday.
table street(site: Site) -> (Str, Trade, [Int; 3]) {
  :station => ("STATION", :dentist, [900, 500, 200])
  :market  => ("MARKET", :candidate, [600, 1400, 100])
  :docks   => ("DOCKS", :candidate, [700, 400, 100])
  :tavern  => ("TAVERN", :circus, [500, 900, 400])
  :park    => ("PARK", :circus, [300, 900, 1100])
  :chapel  => ("CHAPEL", :dentist, [300, 200, 1300])
}

fn crowd(site: Site, day: Int) -> Int {
  street(site).2[if day % 7 == 6 { 1 } else if day % 7 == 0 { 2 } else { 0 }]
}

fn pounds(pence: Int) -> Text {
  "{if pence < 0 { "-" } else { "" }}£{pence.abs() / 100}.{(pence.abs() % 100).zero_pad(2)}"
}

// A poster as the crowd found it. `words` says which words of the message could be read.
data Sighting { poster: Poster, readers: Int, words: List<Bool> }

fn Sighting.pay(self, rate: Int) -> Int {
  @readers * rate * (@words.size + @words.count(is_read => is_read)) / (2 * @words.size * 100)
}

// A wall that's painted from the bottom of the pile up. `owners` has the sheet at each spot.
data View { rows: [[Char; 36]; 9], owners: [[Int; 36]; 9] }

fn View.paint(edit self, placement: Placement, id: Int) {
  for row in 0..placement.poster.format.height {
    for column in 0..placement.poster.format.width {
      (down, across) = (placement.corner.row + row, placement.corner.column + column)
      @rows[down][across] = placement.poster.ink_at(Spot { column, row })
      @owners[down][across] = id
    }
  }
}

fn view_of(sheets: [Sheet]) -> View {
  var view = View { rows: [['░'; 36]; 9], owners: [[-1; 36]; 9] }
  for id, sheet in sheets {
    if sheet.grip > 0 { view.paint(sheet.placement, id) }
  }

  view
}

// The row where some letters can be read on one sheet, with its own paper between them.
fn View.row_of(self, letters: Str, id: Int) -> Int? {
  for row in 0..9 {
    var own = ""
    for column in 0..36 {
      if @owners[row][column] == id { own.push_char(@rows[row][column]) } else { own.push('#') }
    }

    if own.contains(letters) { return row }
  }

  none
}

fn View.sighting(self, poster: Poster, id: Int, site: Site, day: Int) -> Sighting {
  is_big = poster.format is :big
  name =
    poster.client.title.char_list().map(letter => "{letter}").join(if is_big { " " } else { "" })
  words = poster.client.message.words().map(word => @row_of(word, id) is not none)
  row = @row_of(name, id) else return Sighting { poster, readers: 0, words }

  var readers = crowd(site, day) / 10 * if is_big { 5 } else { 3 }
  if poster.client.trade == street(site).1 { readers *= 2 }
  if row <= 2 { readers = readers * 2 / 3 }
  Sighting { poster, readers, words }
}

// Checks the picture under a wall's name, and returns what this morning's crowd could read there.
fn inspect(screen: [Text], game: Game, site: Site) -> List<Sighting> {
  sheets = game.town.wall(site).sheets
  view = view_of(sheets)
  (name, keen_on, _) = street(site)
  heading = "{name}: {crowd(site, min(game.day + 1, 30)).with_commas()} keen on {keen_on.plural}"
  top = screen.find_where(line => line.contains(heading)) else panic("no heading")
  left = screen[top].cut_text(heading).0.size
  for row in 0..9 {
    expect screen[top + 2 + row].char_list()[left..left + 36] == view.rows[row]
  }

  view.sightings(sheets, site, game.day)
}

fn View.sightings(self, sheets: [Sheet], site: Site, day: Int) -> List<Sighting> {
  var sightings = List<Sighting>()
  for id, sheet in sheets {
    poster = sheet.placement.poster
    if sheet.grip > 0 and poster.crew is not :bygone {
      sightings.push(@sighting(poster, id, site, day))
    }
  }

  sightings
}

data Tally { candidate: Client, readers: Int = 0, paid: Int = 0 }

pub type Referee {
  till: Int = 3000,
  contracts: List<Contract> = [],
  tallies: List<Tally> = [
    Tally { candidate: :hobb },
    Tally { candidate: :quill },
    Tally { candidate: :astor },
  ],
  materials: Int = 0,
}

pub fn Referee.new() -> Referee { Referee {} }

// Notes what the player has signed and loaded, just before the crew goes out.
pub fn Referee.see_off(edit self, game: Game) {
  for contract in game.book.signed {
    if @contracts.all(known => known.client != contract.client) { @contracts.push(contract) }
  }

  @materials = 0
  for job in game.cart.jobs {
    :post(_, placement, paste) = job else continue
    rolls = if placement.poster.format is :big { 2 } else { 1 }
    pots = if paste is :thick { 2 * rolls } else { rolls }
    @materials += rolls * (40 + 10 * [7, 14, 21, 28].count(sunday => sunday <= game.day))
      + pots * 15
  }
}

// Returns the account's line for each contract.
fn Referee.pay_contracts(edit self, walls: [List<Sighting>]) -> List<Text> {
  var lines = List<Text>()
  for edit contract in @contracts {
    var line = "{contract.client.title}", total = 0
    for wall in walls {
      ours =
        wall.filter(seen => seen.poster.crew is :player and seen.poster.client == contract.client)
      pay = ours.map(seen => seen.pay(contract.rate)).max() else 0
      readers = ours.map(seen => seen.readers).max() else 0
      line.add(
        if ours.is_empty() { " -" } else if readers == 0 { " covered" } else { " {pounds(pay)}" }
      )
      contract.readers += readers
      total += pay
    }

    lines.push("{line} {pounds(total)}")
    @till += total
    for edit tally in @tallies {
      if tally.candidate == contract.client { tally.paid += total }
    }
  }

  lines
}

// Returns the account's line for each stake.
fn Referee.settle_stakes(edit self, day: Int) -> List<Text> {
  var lines = List<Text>()
  for contract in @contracts.filter(contract => contract.last_day == day) {
    (verdict, amount) = if contract.readers < contract.promised {
      ("lost to", -contract.stake)
    } else {
      ("won from", Int(contract.stake))
    }

    readers =
      "{contract.readers.with_commas()} readers of {contract.promised.with_commas()} promised"
    lines.push("Stake {verdict} {contract.client.title}: {readers} {pounds(amount)}")
    @till += amount
  }

  @contracts.retain(contract => contract.last_day != day)
  lines
}

fn Referee.ranking(self) -> List<Tally> { @tallies.sorted_by(tally => -tally.readers) }

// Returns the account's lines.
fn Referee.settle_morning(edit self, walls: [List<Sighting>], day: Int) -> List<Text> {
  for edit tally in @tallies {
    for wall in walls {
      theirs = wall.filter(seen => seen.poster.client == tally.candidate)
      tally.readers += theirs.map(seen => seen.readers).max() else 0
    }
  }

  var account = @pay_contracts(walls)
  account += @settle_stakes(day)
  thanks = if day == 30 { @ranking()[0].paid } else { 0 }
  if thanks > 0 { account.push("With the new mayor's thanks {pounds(thanks)}") }
  if @materials > 0 { account.push("Paper and paste {pounds(-@materials)}") }
  @till += thanks - @materials - 300
  account + ["Wages -£3.00", "In the till {pounds(@till)}"]
}

// Spacing and the marks on partly read posters are left to other tests.
fn plain_lines(screen: [Text]) -> List<Text> {
  screen.map(line => line.replace("*", "").words().list().join(" "))
}

// Checks the reply to "go".
pub fn Referee.check_morning(edit self, screen: [Text], game: Game) {
  account = @settle_morning(Site.all.map(site => inspect(screen, game, site)), game.day)
  ranking = @ranking()
  lines = plain_lines(screen)
  first = lines.find_where(line => line.starts_with("ACCOUNT")) else panic("no account")
  expect lines[first + 1..].first_items(account.size) == account
  expect lines.last()?.ends_with("You're bankrupt.") == (@till < 0)
  if @till < 0 { return }

  poll = ranking.map(tally => "{tally.candidate.title} {tally.readers.with_commas()}").join(", ")
  expect lines.has("Readers in the race for mayor: {poll}.")
  expect lines.has("{ranking[0].candidate.title} is elected mayor.") == (game.day == 30)
  expect lines.has("You began with £30.00, and end with {pounds(@till)}.") == (game.day == 30)
  for contract in @contracts {
    who = "{contract.client.title}, {contract.client.trade.name}"
    progress = "{contract.readers.with_commas()} of {contract.promised.with_commas()}"
    expect lines.has(
      "{who} {contract.rate}p day {contract.last_day} {progress} {pounds(contract.stake)}"
    )
  }
}

// The sheets after a night's weather, and the ids of those whose own grip gave out.
fn soaked(sheets: [Sheet], weather: Weather) -> (List<Sheet>, List<Int>) {
  per_layer = if weather is :downpour { 2 } else if weather is :drizzle { 1 } else { 0 }
  var after = copy sheets, peeled = List<Int>(), layers = [[0; 36]; 9]
  for id, sheet in sheets {
    if sheet.grip == 0 { continue }

    (corner, format) = (sheet.placement.corner, sheet.placement.poster.format)
    var thickest = 0
    for row in corner.row..corner.row + format.height {
      for column in corner.column..corner.column + format.width {
        thickest = max(thickest, layers[row][column])
        layers[row][column] += 1
      }
    }

    left = sheet.grip - per_layer * thickest
    is_held = sheet.is_on_brick or sheet.stuck_to.any(below => after[below].grip > 0)
    if left <= 0 { peeled.push(id) }
    after[id].grip = if left > 0 and is_held { left } else { 0 }
  }

  (after, peeled)
}

// Checks the reply to "estimate", by playing out the morning on a copy of the books.
pub fn Referee.check_estimate(self, screen: [Text], game: Game) {
  (town, day) = (game.planned_town(), game.day + 1)
  walls = Site.all.map(site => {
    sheets = soaked(town.wall(site).sheets, game.forecast()[0]).0
    view_of(sheets).sightings(sheets, site, day)
  })

  var after = copy self
  after.see_off(game)
  signed = copy after.contracts
  var expected = after.settle_morning(walls, day)
  if after.till < 0 {
    expected.push("That would bankrupt you.")
  } else if not after.contracts.is_empty() {
    expected += ["", "PROMISES"]
    for before in signed {
      contract = after.contracts.first_where(known => known.client == before.client) else continue
      expected.push(promise_text(contract, contract.readers - before.readers, day))
    }
  }

  expect screen[0] == "Day {day}, if no other crew comes out:" and screen[1].starts_with("ESTIMATE")
  expect plain_lines(screen[2..]).filter(line => not line.starts_with("Part of")) == expected
}

fn promise_text(contract: Contract, gained: Int, day: Int) -> Text {
  total = "{contract.readers.with_commas()} of {contract.promised.with_commas()}"
  progress = "{contract.client.title}: +{gained.with_commas()} makes {total}."
  var need = 0
  while contract.readers + need * (contract.last_day - day) < contract.promised { need += 1 }
  if need == 0 { return "{progress} That keeps it." }
  "{progress} Then {need.with_commas()} a morning to day {contract.last_day}."
}

// The reply to "estimate CLIENT", if every night beyond the forecast had the `later` weather.
fn client_estimate_text(game: Game, contract: Contract, later: Weather) -> List<Text> {
  town = game.planned_town()
  var gains = List.filled(contract.last_day - game.day, 0)
  for site in Site.all {
    var sheets = copy town.wall(site).sheets
    ours = town.wall(site).ids_of(:player, contract.client)
    if ours.is_empty() { continue }

    for night, edit gain in gains {
      sheets = soaked(sheets, if night < 3 { game.forecast()[night] } else { later }).0
      (view, day) = (view_of(sheets), game.day + 1 + night)
      gain += ours
          .map(id => view.sighting(sheets[id].placement.poster, id, site, day).readers)
          .max()
        else 0
    }
  }

  var lines: List<Text> = [
    "{contract.client.title}, if nobody pastes or tears after your crew tonight:",
  ]
  for night, gain in gains {
    total = contract.readers + gains[..night + 1].sum()
    progress = "{total.with_commas()} of {contract.promised.with_commas()}"
    lines.push("  Day {game.day + 1 + night}: +{gain.with_commas()} makes {progress}.")
  }

  short = contract.promised - contract.readers - gains.sum()
  verdict: Text = if short > 0 {
    "That's {short.with_commas()} short, and loses"
  } else {
    "That wins"
  }

  lines + ["{verdict} the {pounds(contract.stake)} stake."]
}

// Checks the reply to "estimate CLIENT". One that doesn't warn has to be right in wet weather too.
pub fn check_client_estimate(screen: [Text], game: Game, contract: Contract) {
  var expected = client_estimate_text(game, contract, :dry)
  warning = "The forecast ends there, and rain could change the rest. If it stays dry:"
  if contract.last_day > game.day + 3 and screen.has(warning) {
    expected.insert(4, warning)
  } else {
    expect screen == client_estimate_text(game, contract, :downpour)
  }

  expect screen == expected
}

table crew_word(crew: Crew) -> Str {
  :player => "yours"
  :grubb  => "Grubb"
  :pym    => "Pym"
  :snipe  => "Snipes"
  :bygone => "old"
}

fn View.state_word(self, sheet: Sheet, id: Int) -> Str {
  if sheet.grip == 0 { return "-" }
  if @sighting(sheet.placement.poster, id, :station, 1).readers > 0 { "shows" } else { "covered" }
}

// Checks the reply to "estimate WALL".
pub fn check_wall_estimate(screen: [Text], game: Game, site: Site) {
  var sheets = copy game.planned_town().wall(site).sheets, heading = "SHEETS Size Crew Grip Now"
  var rows = Map<Int, Text>()
  dusk = view_of(sheets)
  for id, sheet in reverse sheets {
    if sheet.grip == 0 { continue }

    (poster, corner) = (sheet.placement.poster, sheet.placement.corner)
    spot = "{Char("ABCDEFGHI"[corner.row])}{corner.column + 1}"
    what = "{poster.client.title} at {spot} {poster.format.name} {crew_word(poster.crew)}"
    rows[id] = "{what} {sheet.grip} {dusk.state_word(sheet, id)}"
  }

  for night, weather in game.forecast() {
    (after, peeled) = soaked(sheets, weather)
    dawn = view_of(after)
    heading.add(" Day {game.day + 1 + night}")
    for id, edit row in rows {
      is_dragged = sheets[id].grip > 0 and after[id].grip == 0
      state = if peeled.has(id) {
        "peels"
      } else if is_dragged {
        "dragged"
      } else {
        dawn.state_word(after[id], id)
      }

      row.add(" {state}")
    }

    if night == 0 {
      for row in 0..9 {
        shown = screen[2 + row].char_list()
        expect shown[2..38] == dusk.rows[row] and shown[43..] == dawn.rows[row]
      }
    }

    sheets = after
  }

  expect plain_lines(screen[11..]) == [heading] + rows.values()
}
