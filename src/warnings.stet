// The lines that end the reply to a post or a tear, when it wastes a poster. They go by the wall as
// the crew will leave it and by tonight's weather, and by nothing that's secret.
import ./clients { Client }
import ./foresight { newest_lasts, rain_falls_as_foreseen }
import ./game { Game, Night }
import ./picture { spot_name }
import ./rivals
import ./town { Site, polling_day }
import ./wall { Placement, Wall }
import ./weather { Weather, after_rain, is_rained_on }

// The poster that has just been ordered is the newest sheet on `posted`.
pub fn post_warnings(posted: Wall, weather: Weather) -> List<Text> {
  if newest_lasts(posted, weather) { [] } else { ["That won't last the night."] }
}

pub fn tear_warnings(untorn: Wall, torn: Wall, clients: [Client], weather: Weather) -> List<Text> {
  claim result == lost_by_tear(untorn, torn, clients, weather)
    .map(id => loss_line(untorn.sheets[id].placement))

  lost_by_tear(untorn, torn, clients, weather).map(id => loss_line(untorn.sheets[id].placement))
}

fn loss_line(placement: Placement) -> Text {
  "That loses your {placement.poster.client.title} poster at {spot_name(placement.corner)}."
}

// A poster of the player's, for one of these clients, is up at one dawn and down at the other.
spec fn is_lost(untorn_dawn: Wall, torn_dawn: Wall, clients: [Client], id: Int) -> Bool {
  clients.any(client => untorn_dawn.has_up(id, :player, client))
    and torn_dawn.sheets.get(id) is some(sheet)
    and not sheet.is_up()
}

// The ids of the player's posters for these clients that would last a night of this weather on the
// `untorn` wall, but not on the `torn` one.
fn lost_by_tear(untorn: Wall, torn: Wall, clients: [Client], weather: Weather) -> List<Int> {
  require torn.sheets.size == untorn.sheets.size
  claim after_rain(untorn, weather) returns _ and after_rain(torn, weather) returns _
  claim every id: Int {
    result.has(id) == is_lost(after_rain(untorn, weather), after_rain(torn, weather), clients, id)
  }

  // Each is named once, and the first pasted comes first.
  claim every at in 1..result.size { result[at - 1] < result[at] }

  (untorn_dawn, torn_dawn) = (after_rain(untorn, weather), after_rain(torn, weather))
  var ids = List<Int>()
  for id, sheet in untorn_dawn.sheets {
    comes_down = sheet.is_up() and not torn_dawn.sheets[id].is_up()
    if comes_down and sheet.placement.poster.is_ours(clients) { ids.push(id) }
  }

  ids
}

// Whatever the rivals paste on either night, a tear is said to lose just the posters that are up on
// the real morning without it, and not on the real morning with it.
pub proof fn losses_come_true(
  untorn: Game,
  untorn_night: Night,
  torn: Game,
  torn_night: Night,
  site: Site,
  lost: List<Int>,
) {
  require untorn.day < polling_day, untorn_night == untorn.tonight()
  require torn.day < polling_day, torn_night == torn.tonight()
  require untorn.tonights_weather() == torn.tonights_weather()
  require lost == lost_by_tear(
    untorn.planned_town().wall(site),
    torn.planned_town().wall(site),
    torn.clients(),
    torn.tonights_weather(),
  )
  claim every id: Int {
    lost.has(id)
      == is_lost(untorn_night.dawn.wall(site), torn_night.dawn.wall(site), torn.clients(), id)
  }

  weather = torn.tonights_weather()
  untorn_foreseen = after_rain(untorn_night.dusk.wall(site), weather)
  torn_foreseen = after_rain(torn_night.dusk.wall(site), weather)
  ours_last_as_foreseen(untorn, untorn_night, site, untorn_foreseen)
  ours_last_as_foreseen(torn, torn_night, site, torn_foreseen)
}

proof fn ours_last_as_foreseen(game: Game, night: Night, site: Site, foreseen_dawn: Wall) {
  require game.day < polling_day, night == game.tonight()
  require is_rained_on(night.dusk.wall(site), foreseen_dawn, game.tonights_weather())
  claim foreseen_dawn.sheets.is_prefix_of(night.dawn.wall(site).sheets)
  claim every id: Int {
    every client: Client {
      foreseen_dawn.has_up(id, :player, client) == night.dawn.wall(site).has_up(id, :player, client)
    }
  }

  rain_falls_as_foreseen(game, night, site, night.dusk.wall(site), foreseen_dawn)
  rivals.none_is_the_players(night.dusk, night.midnight, site)
}
