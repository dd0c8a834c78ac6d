// The other crews, each with its own habits, and what earlier years left on the walls.
import random
import ./clients { Client, bygone_clients, paying_clients }
import ./poster { Crew, Format, Poster }
import ./reading { high_rows, legible_ids }
import ./town { Day, Site, Town }
import ./wall { Placement, placements_of }

fn pick<T: Copy>(edit rng: random.Rng, choices: [T]) -> T {
  rng.choice(choices) else panic("there's always something to pick")
}

fn roll_format(edit rng: random.Rng) -> Format {
  if rng.below(4) == 0 { :big } else { :small }
}

fn roll_poster(edit rng: random.Rng, crew: Crew) -> Poster {
  Poster { client: pick(edit rng, paying_clients), format: roll_format(edit rng), crew }
}

// Every sheet that was on a wall is just as it was, and any new ones are on top.
pub spec fn is_pasted_over(before: Town, after: Town) -> Bool {
  every site: Site {
    before.wall(site).sheets.is_prefix_of(after.wall(site).sheets)
  }
}

// One crew has put up `count` sheets, and that's all that has happened.
pub spec fn has_pasted(before: Town, after: Town, crew: Crew, count: Int) -> Bool {
  is_pasted_over(before, after) and every other: Crew {
    after.sheets_by(other) == before.sheets_by(other) + if other == crew { count } else { 0 }
  }
}

// If the player has no more sheets in the town than before, no new one on any wall is the player's.
pub proof fn none_is_the_players(before: Town, after: Town, site: Site) {
  require is_pasted_over(before, after), after.sheets_by(:player) == before.sheets_by(:player)
  claim every id in before.wall(site).sheets.size..after.wall(site).sheets.size {
    after.wall(site).sheets[id].placement.poster.crew is not :player
  }

  prove every other: Site {
    before.wall(other).sheets_by(:player) <= after.wall(other).sheets_by(:player)
  }

  prove before.wall(site).sheets_by(:player) == after.wall(site).sheets_by(:player)
}

fn paste_one_of(edit rng: random.Rng, edit town: Town, site: Site, choices: [Placement]) {
  claim any chosen in choices { has_pasted(old town, town, chosen.poster.crew, 1) }

  chosen = pick(edit rng, choices)
  town.wall(site).paste(chosen, rng.between(4, 10))
}

pub fn old_town(edit rng: random.Rng) -> Town {
  var town = Town()
  for site in Site.all {
    for client in rng.sample(bygone_clients, 3) {
      poster = Poster { client, format: roll_format(edit rng), crew: :bygone }
      town.wall(site).paste(pick(edit rng, placements_of(poster)), rng.between(10, 30))
    }
  }

  town
}

// Grubb follows the crowds and covers anything, but has no ladder for the high rows.
fn grubb_pastes(edit rng: random.Rng, edit town: Town, day: Day) {
  claim has_pasted(old town, town, :grubb, 1)

  at = rng.weighted(Site.all.map(site => F64(site.crowd(day)))) else panic("every wall has a crowd")
  choices = placements_of(roll_poster(edit rng, :grubb)).filter(low => low.corner.row >= high_rows)
  paste_one_of(edit rng, edit town, Site.all[at], choices)
}

// Miss Pym covers as few of this year's names as she can.
fn pym_pastes(edit rng: random.Rng, edit town: Town, site: Site) {
  claim has_pasted(old town, town, :pym, 1)

  wall = town.wall(site)
  names = legible_ids(wall)
    .map(id => wall.sheets[id].placement)
    .filter(placement => placement.poster.crew is not :bygone)
    .map(placement => placement.name_strip())
  choices = placements_of(roll_poster(edit rng, :pym))
  harms = choices.map(choice => names.count(name => choice.overlaps(name)))
  least = harms.min() else panic("every poster fits somewhere")
  var kindest = List<Placement>()
  for at, choice in choices {
    invariant every kind in kindest { kind.poster.crew is :pym }

    if harms[at] == least { kindest.push(choice) }
  }

  paste_one_of(edit rng, edit town, site, kindest)
}

fn snipes_paste(edit rng: random.Rng, edit town: Town) {
  claim has_pasted(old town, town, :snipe, 1)

  choices = placements_of(roll_poster(edit rng, :snipe))
  site = pick(edit rng, Site.all)
  paste_one_of(edit rng, edit town, site, choices)
}

// The sheets that a crew pastes on an ordinary night, before the morning of `day`.
pub spec fn nightly_sheets(crew: Crew, day: Day) -> Int {
  match crew {
    :pym => 2
    :snipe => 1
    :grubb => if day <= 14 { 2 } else { 3 }
    :player | :bygone => 0
  }
}

// A night's ordinary work, for the crowds of `day`. Grubb takes on a hand halfway through.
pub fn make_rounds(edit rng: random.Rng, edit town: Town, day: Day) {
  claim is_pasted_over(old town, town)
  claim every crew: Crew {
    town.sheets_by(crew) == (old town).sheets_by(crew) + nightly_sheets(crew, day)
  }

  for done in 0..2 {
    invariant has_pasted(old town, town, :pym, done)

    site = pick(edit rng, Site.all)
    pym_pastes(edit rng, edit town, site)
  }

  spec after_pym = town
  grubbs_sheets = if day < 15 { 2 } else { 3 }
  for done in 0..grubbs_sheets {
    invariant has_pasted(after_pym, town, :grubb, done)

    grubb_pastes(edit rng, edit town, day)
  }

  snipes_paste(edit rng, edit town)
}

// How many of the Snipes' names could be read before the player's crew went out, and can't now.
pub fn insults(before: Town, after: Town) -> Size {
  Site.all.sum(site => {
    still_legible = legible_ids(after.wall(site))
    legible_ids(before.wall(site)).count(id => {
      before.wall(site).sheets[id].placement.poster.crew is :snipe and not still_legible.has(id)
    })
  })
}

// The Snipes cover one of the names that the player is being paid for. Returns false if none shows.
pub fn take_revenge(edit rng: random.Rng, edit town: Town, clients: [Client]) -> Bool {
  claim has_pasted(old town, town, :snipe, if result { 1 } else { 0 })

  var targets = List<(Site, Placement)>()
  for site in Site.all {
    for id in legible_ids(town.wall(site)) {
      placement = town.wall(site).sheets[id].placement
      if placement.poster.is_ours(clients) { targets.push((site, placement)) }
    }
  }

  (site, target) = rng.choice(targets) else return false
  poster = roll_poster(edit rng, :snipe)
  choices = placements_of(poster).filter(choice => choice.overlaps(target.name_strip()))
  paste_one_of(edit rng, edit town, site, choices)
  true
}
