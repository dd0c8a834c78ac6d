// Reads a line that the player typed.
import ./cart { Paste }
import ./clients { Client, paying_clients }
import ./poster { Format, Spot }
import ./town { Site }
import ./wall { wall_height, wall_width }

// With no corner, the foreman chooses one.
pub data Posting { client: Client, site: Site, corner: Spot?, format: Format, paste: Paste }

// What an estimate is asked about.
pub type Subject = wall(Site) | client(Client)

pub type Command =
  | accept(Client)
  | post(Posting)
  | tear(Site, Spot)
  | undo
  | look(Site?)
  | estimate(Subject?)
  | contracts
  | go
  | help
  | rules
  | quit

pub table Verb | usage: Str                              | purpose: Str {
  accept       | "accept CLIENT"                         | "sign one of today's offers"
  post         | "post CLIENT WALL [SPOT] [big] [thick]" | "paste a poster, top left at SPOT"
  tear         | "tear WALL SPOT"                        | "pull down a sheet, once a night"
  undo         | "undo"                                  | "take back the last post or tear"
  look         | "look [WALL]"                           | "see the walls, or one and its layers"
  estimate     | "estimate [WALL or CLIENT]"             | "foresee the pay, falls or a promise"
  contracts    | "contracts"                             | "see your contracts and the offers"
  go           | "go"                                    | "send the crew out, and go to bed"
  rules        | "rules"                                 | "learn about pay, rain and rivals"
  help         | "help"                                  | "see this list"
  quit         | "quit"                                  | "give up the business"
}

pub type Mistake =
  | unknown_verb
  | usage(Verb)
  | unknown_client
  | unknown_wall
  | unknown_subject
  | bad_spot

// Any word but `quit` can be cut short, since no two of a kind begin with the same letter.
fn parse_client(word: Str) -> Client {
  paying_clients.first_where(client => client.name.starts_with(word))
    else fail Mistake.unknown_client
}

fn parse_site(word: Str) -> Site {
  Site.all.first_where(site => site.name.starts_with(word)) else fail Mistake.unknown_wall
}

// A word that could begin both means the wall.
fn parse_subject(word: Str) -> Subject {
  Subject.wall(parse_site(word)) catch _ {
    Subject.client(parse_client(word)) catch _ { fail Mistake.unknown_subject }
  }
}

// A spot is a row's letter and a column's number, as in "c12".
fn parse_spot(word: Str) -> Spot {
  letter = word.get(0) else fail Mistake.bad_spot
  row = Int(letter) - Int('a')
  if not (0 <= row < wall_height) { fail Mistake.bad_spot }

  number = word[1..].parse_digits(10) else fail Mistake.bad_spot
  if not (1 <= number <= wall_width) { fail Mistake.bad_spot }
  Spot { column: Int(number) - 1, row }
}

fn parse_posting(client_word: Str, site_word: Str, details: [Str]) -> Posting {
  client = parse_client(client_word)
  site = parse_site(site_word)
  var corner: Spot? = none, format = Format.small, paste = Paste.plain
  for word in details {
    if Format.all.first_where(known => known.name.starts_with(word)) is some(chosen) {
      format = chosen
    } else if Paste.all.first_where(known => known.name.starts_with(word)) is some(chosen) {
      paste = chosen
    } else if corner is none {
      corner = parse_spot(word)
    } else {
      fail Mistake.usage(:post)
    }
  }

  Posting { client, site, corner, format, paste }
}

// Returns none for a blank line.
pub fn parse_command(line: Str) -> Command? {
  lowered = line.lower_ascii()
  words = lowered.words().list()
  first = try words.first()
  verb = Verb.all.first_where(known => known.name.starts_with(first)) else fail Mistake.unknown_verb
  match (verb, words[1..]) {
    (:accept, [client]) => :accept(parse_client(client))
    (:post, [client, site, ..]) => :post(parse_posting(client, site, words[3..]))
    (:tear, [site, spot]) => :tear(parse_site(site), parse_spot(spot))
    (:undo, []) => :undo
    (:look, []) => :look(none)
    (:look, [site]) => :look(parse_site(site))
    (:estimate, []) => :estimate(none)
    (:estimate, [subject]) => :estimate(parse_subject(subject))
    (:contracts, []) => :contracts
    (:go, []) => :go
    (:rules, []) => :rules
    (:help, []) => :help

    // A slip of one key mustn't end the game.
    (:quit, []) if first == "quit" => :quit
    else => fail Mistake.usage(verb)
  }
}
