// Carries out `accept`, `post`, `tear` and `undo`, and puts together the reply to each.
import ./clients { Client }
import ./commands { Posting }
import ./foreman { foremans_choice }
import ./game { Game }
import ./picture { shows_site, site_picture, site_stays_shown }
import ./poster { Poster, Spot }
import ./screens { cart_line, crowd_day }
import ./town { Site }
import ./wall { Placement }
import ./warnings { post_warnings, tear_warnings }

pub fn accept(edit game: Game, client: Client) -> List<Text> {
  contract = game.accept(client)
  promise = "{contract.promised.with_commas()} readers by day {contract.last_day}"
  ["Signed. You've promised {client.title} {promise}."]
}

pub fn post(edit game: Game, posting: Posting) -> List<Text> {
  claim if succeeds { previews(result, game, posting.site) }

  // The foreman knows the cart's earlier jobs and tonight's weather, and nothing that's secret.
  claim if succeeds and posting.corner is none {
    planned = (old game).planned_town().wall(posting.site)
    game.cart.jobs.last() is some(:post(_, chosen, paste))
      and chosen
        == foremans_choice(planned, chosen.poster, paste, game.clients(), game.tonights_weather())
  }

  poster = Poster { client: posting.client, format: posting.format, crew: :player }
  placement = if posting.corner is some(corner) {
    Placement { poster, corner }
  } else {
    wall = game.planned_town().wall(posting.site)
    foremans_choice(wall, poster, posting.paste, game.clients(), game.tonights_weather())
  }

  game.post(posting.site, placement, posting.paste)
  posted = game.planned_town().wall(posting.site)
  warned_preview(game, posting.site, post_warnings(posted, game.tonights_weather()))
}

pub fn tear(edit game: Game, site: Site, spot: Spot) -> List<Text> {
  claim if succeeds { previews(result, game, site) }

  // The rest is a line for each loss, which is worked out from nothing that's secret.
  claim if succeeds {
    (before, after) = ((old game).planned_town().wall(site), game.planned_town().wall(site))
    result
      == preview(game, site) + tear_warnings(before, after, game.clients(), game.tonights_weather())
  }

  untorn = game.planned_town().wall(site)
  game.tear(site, spot)
  torn = game.planned_town().wall(site)
  warned_preview(game, site, tear_warnings(untorn, torn, game.clients(), game.tonights_weather()))
}

pub fn undo(edit game: Game) -> List<Text> {
  claim if (old game).cart.jobs.last() is some(job) { previews(result, game, job.site()) }

  job = game.undo() else return ["There's nothing to undo."]
  preview(game, job.site())
}

// The lines begin with a wall as the crew will leave it.
pub spec fn previews(lines: [Text], game: Game, site: Site) -> Bool {
  shows_site(lines, 0, 0, game.planned_town(), site, crowd_day(game))
}

fn preview(game: Game, site: Site) -> List<Text> {
  claim previews(result, game, site)

  wall = site_picture(game.planned_town(), site, crowd_day(game))
  status = cart_line(game)
  proof site_stays_shown(wall, wall + [status], 0, 0, 0, game.planned_town(), site, crowd_day(game))
  wall + [status]
}

fn warned_preview(game: Game, site: Site, warnings: [Text]) -> List<Text> {
  claim previews(result, game, site) and result == preview(game, site) + warnings

  var lines = preview(game, site)
  spec shown = lines
  lines.extend(warnings)
  proof site_stays_shown(shown, lines, 0, 0, 0, game.planned_town(), site, crowd_day(game))
  lines
}
