import ./drawn { PostOrTear, sign_and_play }
import ./game { rich_game }
import ./reading { is_name_legible }
import ./samples { AnyPlacement, crowded_wall, pasted_by, reply_to, small, spoiled_by, wall_of }

test "Grubb never touches the top three rows" (seed: Int, day: Day) {
  var rng = random.new(seed), town = Town()
  make_rounds(edit rng, edit town, day)
  placements = Site.all.flat_map(site => town.wall(site).sheets.map(sheet => sheet.placement))
  expect placements.size == if day <= 14 { 5 } else { 6 }
  expect placements.all(placed => placed.poster.crew is not :grubb or placed.corner.row >= 3)
}

test "on every night of the month, each rival crew pastes its share and no more" (
  seed: Int,
  nights: [PostOrTear; 29],
) {
  var game = rich_game(seed)
  for order in nights {
    sign_and_play(edit game, order)
    before = game.town
    revenges = game.pass_night().news.revenges
    grubbs_share = if game.day <= 14 { 2 } else { 3 }
    for (crew, share) in [(Crew.pym, 2), (Crew.snipe, 1 + revenges), (Crew.grubb, grubbs_share)] {
      expect pasted_by(game.town, crew) - pasted_by(before, crew) == share
    }
  }

  expect game.ending() == :polling_day
}

test "Grubb takes on one hand for day 15, and no other for polling day" {
  var game = rich_game(12), new_sheets = Map<Int, Int>()
  for morning in 2..=30 {
    before = pasted_by(game.town, :grubb)
    _ = reply_to(edit game, ["go"])
    new_sheets[morning] = pasted_by(game.town, :grubb) - before
  }

  expect [14, 15, 29, 30].map(morning => new_sheets.get(morning) else 0) == [2, 3, 3, 3]
}

test "Miss Pym spares a name when there's room elsewhere" (seed: Int) {
  var rng = random.new(seed), town = Town()
  town.wall(:park) = wall_of([small(:hobb, 2, 3)])
  pym_pastes(edit rng, edit town, :park)
  expect town.wall(:park).sheets.size == 2 and is_name_legible(town.wall(:park), 0)
}

test "Miss Pym covers as few of this year's names as she can, whoever's they are" (
  seed: Int,
  choices: [AnyPlacement; 6],
) {
  var rng = random.new(seed), town = Town()
  town.wall(:park) = crowded_wall(choices)
  names = town.wall(:park).sheets
    .filter(sheet => sheet.placement.poster.crew is not :bygone)
    .map(sheet => sheet.placement.name_strip())
  pym_pastes(edit rng, edit town, :park)
  hers = town.wall(:park).sheets[6].placement
  expect placements_of(hers.poster)
    .all(other => spoiled_by(other, names) >= spoiled_by(hers, names))
}

test "Grubb follows the morning's crowds" {
  (day, busy, quiet) = each((7, Site.chapel, Site.docks), (8, Site.station, Site.chapel))
  var rng = random.new(1), visits = [0; 6]
  for _ in 0..200 {
    var town = Town()
    make_rounds(edit rng, edit town, day)
    for at, site in Site.all {
      visits[at] += town.wall(site).sheets.count(sheet => sheet.placement.poster.crew is :grubb)
    }
  }

  expect visits[Int(busy)] > 2 * visits[Int(quiet)]
}

test "the Snipes are insulted by losing a name, and not by losing a message" {
  var before = Town()
  before.wall(:park) = wall_of([small(:hobb, 0, 0, :snipe), small(:astor, 20, 0, :grubb)])
  for (placement, expected) in [
    (small(:molar, 0, 0), 1),
    (small(:molar, 0, 1), 0),
    (small(:molar, 20, 0), 0),
  ] {
    var after = copy before
    after.wall(:park).paste(placement, 6)
    expect insults(before, after) == expected
  }

  var torn = copy before
  torn.wall(:park).tear_down(0)
  expect insults(before, torn) == 1
}

test "revenge covers a paying name, wherever it is" (seed: Int, choice: AnyPlacement, site: Site) {
  var rng = random.new(seed), town = Town()
  town.wall(site).paste(AnyPlacement { ..choice, crew: :player }.placement(), 6)
  expect not take_revenge(edit rng, edit town, [])
  expect take_revenge(edit rng, edit town, [choice.client])
  expect not is_name_legible(town.wall(site), 0)
  expect not take_revenge(edit rng, edit town, [choice.client])
}

test "every wall starts with old campaigns" (seed: Int) {
  var rng = random.new(seed)
  sheets = old_town(edit rng).wall(each(Site.all)).sheets
  expect sheets.size == 3 and sheets.all(sheet => sheet.placement.poster.client.trade is :bygone)
}
