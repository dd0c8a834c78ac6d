// The race for mayor, which goes to the candidate whose name was read most.
import ./clients { Client, paying_clients }
import ./poster { Crew }
import ./reading { read_sheet }
import ./town { Day, Site, Town }

// `paid` is what the candidate's posters have earned the player, in pence.
pub data Standing { candidate: Client, readers: Size = 0, paid: Size = 0 }

// The standings are in the order of the ballot.
pub type Election { pub readonly standings: List<Standing> } where not standings.is_empty()

pub fn Election.new() -> Election {
  claim result.standings == [
    Standing { candidate: :hobb },
    Standing { candidate: :quill },
    Standing { candidate: :astor },
  ]

  candidates = paying_clients.filter(client => client.trade is :candidate)
  Election { standings: candidates.map(candidate => Standing { candidate }) }
}

// Every crew's posters count, but each wall's crowd counts only once.
fn readers_of(candidate: Client, town: Town, site: Site, day: Day) -> Size {
  claim every id, sheet in town.wall(site).sheets {
    if sheet.is_up() and sheet.placement.poster.client == candidate {
      read_sheet(town.wall(site), id, site, day).readers <= result
    }
  }

  claim result == 0 or any id, sheet in town.wall(site).sheets {
    sheet.is_up()
      and sheet.placement.poster.client == candidate
      and read_sheet(town.wall(site), id, site, day).readers == result
  }

  wall = town.wall(site)
  ids = Crew.all.flat_map(crew => wall.ids_of(crew, candidate))
  ids.map(id => read_sheet(wall, id, site, day).readers).max() else 0
}

// How many people read a candidate's name in one morning.
pub spec fn readers_in_town(candidate: Client, town: Town, day: Day) -> Int {
  Site.all.sum(site => readers_of(candidate, town, site, day))
}

pub fn Election.count_readers(edit self, town: Town, day: Day) {
  claim @standings.size == (old @standings).size
  claim every at, before in old @standings {
    @standings[at] == Standing { ..before, readers: @standings[at].readers }
      and @standings[at].readers == before.readers + readers_in_town(before.candidate, town, day)
  }

  for edit standing in @standings {
    standing.readers += Site.all.sum(site => readers_of(standing.candidate, town, site, day))
  }
}

pub fn Election.note_pay(edit self, client: Client, pay: Size) {
  claim @standings.size == (old @standings).size
  claim every at, before in old @standings {
    @standings[at] == Standing { ..before, paid: @standings[at].paid }
      and @standings[at].paid == before.paid + if before.candidate == client { pay } else { 0 }
  }

  for edit standing in @standings {
    if standing.candidate == client { standing.paid += pay }
  }
}

// Nobody was read more, and a tie goes to whoever is first on the ballot.
pub spec fn Election.is_leader(self, leader: Standing) -> Bool {
  any at, standing in @standings {
    standing == leader
      and @standings.all(other => other.readers <= leader.readers)
      and @standings[..at].all(earlier => earlier.readers < leader.readers)
  }
}

// The leader comes first.
pub fn Election.ranking(self) -> List<Standing> {
  claim result.size == @standings.size and @is_leader(result[0])

  @standings.sorted_by(standing => -standing.readers)
}

// On polling day the winner pays the player all over again.
pub fn Election.gratuity(self) -> Size {
  claim any winner in @standings { @is_leader(winner) and result == winner.paid }

  @ranking()[0].paid
}
