// What changed on the walls between dusk, when the player's crew went home, and dawn.
import unicode/wrapping
import ./clients { Client }
import ./poster { Crew, Spot }
import ./reading { is_name_legible }
import ./town { Site, Town }
import ./wall { Wall }
import ./weather { Weather }

// `resurfaced` is for old campaigns, and the rest are for the posters that the player is paid for.
pub type Change = covered(Client, Crew) | fell(Client) | uncovered(Client) | resurfaced(Client)

pub data News {
  weather: Weather,
  sheets_fallen: Size,
  revenges: Size,
  changes: List<(Site, List<Change>)>,
}

// The crew whose sheet is over the first hidden letter of a name.
fn culprit(wall: Wall, id: Int) -> Crew {
  name = wall.sheets[id].placement.name_strip()
  for column in name.left..name.left + name.width {
    if wall.top_at(Spot { column, row: name.row }) is some(top) and top != id {
      return wall.sheets[top].placement.poster.crew
    }
  }

  panic("the name is covered")
}

fn change_to(dusk: Wall, dawn: Wall, id: Int, clients: [Client]) -> Change? {
  if not dusk.sheets[id].is_up() { return none }

  poster = dusk.sheets[id].placement.poster
  was_legible = is_name_legible(dusk, id)
  is_legible = is_name_legible(dawn, id)
  if poster.crew is :bygone and is_legible and not was_legible { return :resurfaced(poster.client) }
  if not poster.is_ours(clients) { return none }

  if was_legible == is_legible { return none }
  if not dawn.sheets[id].is_up() { return :fell(poster.client) }
  if is_legible { :uncovered(poster.client) } else { :covered(poster.client, culprit(dawn, id)) }
}

fn fallen_count(town: Town) -> Size {
  Site.all.sum(site => town.wall(site).sheets.count(sheet => not sheet.is_up()))
}

pub fn gather_news(
  dusk: Town,
  dawn: Town,
  clients: [Client],
  weather: Weather,
  revenges: Size,
) -> News {
  var changes = List<(Site, List<Change>)>()
  for site in Site.all {
    var here = List<Change>()
    for id in 0..dusk.wall(site).sheets.size {
      if change_to(dusk.wall(site), dawn.wall(site), id, clients) is some(change) {
        here.push(change)
      }
    }

    if not here.is_empty() { changes.push((site, here)) }
  }

  News { weather, sheets_fallen: fallen_count(dawn) - fallen_count(dusk), revenges, changes }
}

fn sentence(change: Change) -> Text {
  match change {
    :covered(client, crew) => "{crew.title} covered your {client.title}."
    :fell(client) => "Your {client.title} fell."
    :uncovered(client) => "Your {client.title} is back in view!"
    :resurfaced(client) => "An old {client.title} came to light: \"{client.message}\"."
  }
}

fn weather_sentence(news: News) -> Text {
  if news.weather is :dry { return "It stayed dry." }
  if news.sheets_fallen == 0 { return "Everything held in the {news.weather.name}." }
  "The {news.weather.name} brought down {news.sheets_fallen.with_noun("sheet", "sheets")}."
}

pub fn news_lines(news: News) -> List<Text> {
  var lines: List<Text> = ["LAST NIGHT", "  {weather_sentence(news)}"]
  if news.revenges > 0 {
    sheets = news.revenges.with_noun("sheet", "sheets")
    lines.push("  The Snipes paid you back, with {sheets} aimed at your names.")
  }

  for (site, changes) in news.changes {
    story = changes.map(change => sentence(change)).join(" ")
    for at, line in wrapping.at_spaces(story, 68.0, text => F64(text.size)) {
      label = if at == 0 { "{site.title}:" } else { "" }
      lines.push("  {label.pad_end(9)}{line}")
    }
  }

  lines
}
