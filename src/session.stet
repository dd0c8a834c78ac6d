// The conversation with the player: each line that's typed gets some lines in reply.
import ./cart { Job, Shortage }
import ./client_estimate { client_estimate_for, client_estimate_lines }
import ./commands { Command, Mistake, Posting, parse_command }
import ./contracts { NoDeal }
import ./estimate { estimate_for, estimate_lines }
import ./game { Game, Refusal }
import ./help { help_lines, rules_lines }
import ./look_wall { look_wall_lines }
import ./orders { accept, post, previews, tear, undo }
import ./picture { shows_town }
import ./poster { Poster }
import ./refusals { mistake_text, no_deal_text, refusal_text, shortage_text }
import ./screens { agenda, crowd_day, farewell, morning_screen, walls_lines }
import ./wall_estimate { wall_estimate_lines }

pub data Reply { lines: List<Text>, is_last: Bool = false }

pub fn answer(edit game: Game, line: Str) -> Reply {
  // Unless the line is refused, which changes nothing, the reply has the walls that were asked for.
  claim if parse_command(line) returns some(command) {
    shows_its_walls(result.lines, command, old game, game)
      or (command is :post(_) | :tear(_, _) and game == old game)
  }

  // A line is carried out as it was read, or else changes nothing. Only a night touches the till.
  claim game == old game
    or (parse_command(line) returns some(command)
      and is_carried_out(command, old game, game)
      and (command is :go or game.till == (old game).till))

  {
    command = parse_command(line) else return Reply { lines: [] }
    obey(edit game, command)
  } catch failure {
    text: Text = match failure {
      Mistake(mistake) => mistake_text(mistake)
      Refusal(refusal) => refusal_text(refusal)
      NoDeal(no_deal) => no_deal_text(no_deal)
      Shortage(shortage) => shortage_text(shortage)
    }

    Reply { lines: [text] }
  }
}

fn obey(edit game: Game, command: Command) -> Reply {
  claim if fails { game == old game }
  claim if fails {
    command is :accept(_) | :post(_) | :tear(_, _) | :estimate(some(:client(_)))
  }

  claim if succeeds { is_carried_out(command, old game, game) }
  claim if succeeds { shows_its_walls(result.lines, command, old game, game) }

  // Nothing but sending the crew out costs money, or changes a wall.
  claim if command is not :go {
    game.till == (old game).till and game.town == (old game).town
  }

  lines: List<Text> = match command {
    :accept(client) => accept(edit game, client)
    :post(posting) => post(edit game, posting)
    :tear(site, spot) => tear(edit game, site, spot)
    :undo => undo(edit game)
    :look(none) => walls_lines(game.planned_town(), crowd_day(game))
    :look(some(site)) => look_wall_lines(game.planned_town(), site, crowd_day(game))
    :estimate(none) => estimate_lines(estimate_for(game))
    :estimate(some(:wall(site))) => {
      wall_estimate_lines(game.planned_town(), site, crowd_day(game), game.forecast())
    }
    :estimate(some(:client(client))) => {
      contract = game.book.contract_for(client) else fail Refusal.no_contract(client)
      client_estimate_lines(client_estimate_for(game, contract))
    }
    :contracts => agenda(game)
    :rules => rules_lines()
    :help => help_lines()
    :go => return go(edit game)
    :quit => return Reply { lines: [farewell(game)], is_last: true }
  }

  Reply { lines }
}

fn go(edit game: Game) -> Reply {
  // The walls on the screen are the very ones that the morning paid for.
  claim shows_town(result.lines, 4, game.town, crowd_day(game))

  morning = game.pass_night()
  Reply { lines: morning_screen(game, morning), is_last: game.ending() is not none }
}

// Whether a reply has the walls that a command should show, given the game before and after it.
spec fn shows_its_walls(lines: [Text], command: Command, before: Game, after: Game) -> Bool {
  match command {
    :go => shows_town(lines, 4, after.town, crowd_day(after))
    :look(none) => shows_town(lines, 1, after.planned_town(), crowd_day(after))
    :look(some(site)) | :estimate(some(:wall(site))) | :tear(site, _) =>
      previews(lines, after, site)
    :post(posting) => previews(lines, after, posting.site)
    :undo => before.cart.jobs.last() is not some(job) or previews(lines, after, job.site())
    :accept(_) | :estimate(none | some(:client(_))) | :contracts | :rules | :help | :quit => true
  }
}

// The job is the poster that was asked for, and at the player's own spot if there was one.
spec fn is_job_for(job: Job, posting: Posting) -> Bool {
  job is :post(site, placement, paste)
    and site == posting.site
    and paste == posting.paste
    and placement.poster == Poster { client: posting.client, format: posting.format, crew: :player }
    and (posting.corner is none or posting.corner == placement.corner)
}

// A command has done just what it says to the cart and the contracts. Game says what a night does.
spec fn is_carried_out(command: Command, before: Game, after: Game) -> Bool {
  match command {
    :accept(client) => after.cart == before.cart
      and after.book.signed.last() is some(contract)
      and contract.client == client
      and before.book.offers.has(contract)
      and after.book.signed == before.book.signed + [contract]
    :post(posting) => after.book == before.book
      and after.cart.jobs.last() is some(job)
      and is_job_for(job, posting)
      and after.cart.jobs == before.cart.jobs + [job]
    :tear(site, spot) => after.book == before.book
      and before.planned_town().wall(site).top_at(spot) is some(id)
      and after.cart.jobs == before.cart.jobs + [:tear(site, id)]
    :undo => after.book == before.book
      and after.cart.jobs == before.cart.jobs[..max(before.cart.jobs.size - 1, 0)]
    :look(_) | :estimate(_) | :contracts | :rules | :help | :quit => after == before
    :go => after.day == before.day + 1
  }
}
