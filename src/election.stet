// The race for mayor, which goes to the candidate whose name was read most.
import ./clients { Client, paying_clients }
import ./poster { Crew }
import ./reading { read_sheet }
import ./town { Day, Site, Town }

// `paid` is what the candidate's posters have earned the player, in pence.
pub data Standing { candidate: Client, readers: Size = 0, paid: Size = 0 }

pub type Election { standings: List<Standing> } where not standings.is_empty()

pub fn Election.new() -> Election {
  candidates = paying_clients.filter(client => client.trade is :candidate)
  Election { standings: candidates.map(candidate => Standing { candidate }) }
}

// Every crew's posters count, but each wall's crowd counts only once.
fn readers_of(candidate: Client, town: Town, site: Site, day: Day) -> Size {
  wall = town.wall(site)
  ids = Crew.all.flat_map(crew => wall.ids_of(crew, candidate))
  ids.map(id => read_sheet(wall, id, site, day).readers).max() else 0
}

pub fn Election.count_readers(edit self, town: Town, day: Day) {
  for edit standing in @standings {
    standing.readers += Site.all.sum(site => readers_of(standing.candidate, town, site, day))
  }
}

pub fn Election.note_pay(edit self, client: Client, pay: Size) {
  for edit standing in @standings {
    if standing.candidate == client { standing.paid += pay }
  }
}

// The leader comes first. A tie goes to whoever is first on the ballot.
pub fn Election.ranking(self) -> List<Standing> {
  @standings.sorted_by(standing => -standing.readers)
}

// On polling day the winner pays the player all over again.
pub fn Election.gratuity(self) -> Size { @ranking()[0].paid }
