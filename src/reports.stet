// The account, the contracts and the other things that the player reads, as lines of text.
import ./accounts { Account, Earnings }
import ./contracts { Book, Contract }
import ./election { Election }
import ./reading { Takings }
import ./town { Site }

pub fn money(pence: Int) -> Text {
  sign = if pence < 0 { "-" } else { "" }
  "{sign}£{pence.abs() / 100}.{(pence.abs() % 100).zero_pad(2)}"
}

// How a promise stands, as in "1,110 of 4,600".
fn progress_text(contract: Contract) -> Text {
  "{contract.readers.with_commas()} of {contract.promised.with_commas()}"
}

// As in "+780 makes 1,110 of 4,600.", where the contract's readers already include the gain.
pub fn gain_text(gain: Size, contract: Contract) -> Text {
  "+{gain.with_commas()} makes {progress_text(contract)}."
}

const label_width = 12
const cell_width = 9

fn is_partly_read(takings: Takings) -> Bool {
  takings.reading.readers > 0 and takings.reading.words_read < takings.reading.words
}

fn wall_cell(earned: Earnings, site: Site) -> Text {
  takings = earned.walls.first_where(wall => wall.site == site) else return "- "
  if takings.reading.readers == 0 { return "covered " }
  money(takings.pay) + if is_partly_read(takings) { "*" } else { " " }
}

fn account_line(label: Str, pence: Int) -> Text {
  "  {label.pad_end(label_width + cell_width * Site.all.size)}{money(pence).pad_start(cell_width)}"
}

fn settlement_label(contract: Contract) -> Text {
  verdict = if contract.is_kept() { "Stake won from" } else { "Stake lost to" }
  readers = "{contract.readers.with_commas()} readers of {contract.promised.with_commas()} promised"
  "{verdict} {contract.client.title}: {readers}"
}

pub fn account_lines(title: Str, account: Account, till: Int) -> List<Text> {
  walls = Site.all.map(site => "{site.title} ".pad_start(cell_width)).join("")
  var lines: List<Text> = [title]
  if not account.earnings.is_empty() {
    lines[0] = (title.pad_end(2 + label_width) + walls).trim_end()
  }

  for earned in account.earnings {
    cells = Site.all.map(site => wall_cell(earned, site).pad_start(cell_width)).join("")
    lines.push(account_line(earned.client.title.pad_end(label_width) + cells, earned.pay()))
  }

  for contract in account.closed {
    lines.push(account_line(settlement_label(contract), contract.settlement()))
  }

  if account.gratuity > 0 {
    lines.push(account_line("With the new mayor's thanks", account.gratuity))
  }

  if account.materials > 0 {
    lines.push(account_line("Paper and paste", -account.materials))
  }

  lines.push(account_line("Wages", -account.wages))
  lines.push(account_line("In the till", till))
  if account.earnings.any(earned => earned.walls.any(wall => is_partly_read(wall))) {
    lines.push("  * Part of the message was covered.")
  }

  lines
}

fn contract_row(who: Str, rate: Str, until: Str, readers: Str, stake: Str) -> Text {
  "{who.pad_end(24)}{rate.pad_start(15)}{until.pad_start(9)}{readers.pad_start(20)}{stake.pad_start(9)}"
}

fn contract_line(contract: Contract, readers: Str) -> Text {
  contract_row(
    "  {contract.client.title}, {contract.client.trade.name}",
    "{contract.rate}p",
    "day {contract.last_day}",
    readers,
    money(contract.stake),
  )
}

pub fn book_lines(book: Book) -> List<Text> {
  var lines = List<Text>()
  if not book.signed.is_empty() {
    lines.push(contract_row("CONTRACTS", "Per 100 readers", "Until", "Readers so far", "Stake"))
  }

  for contract in book.signed { lines.push(contract_line(contract, progress_text(contract))) }

  if not book.offers.is_empty() {
    lines.push(contract_row("OFFERS", "Per 100 readers", "Until", "Readers to promise", "Stake"))
  }

  for offer in book.offers {
    lines.push(contract_line(offer, offer.promised.with_commas()))
  }

  if lines.is_empty() {
    lines.push("You have no contracts, and there are no offers.")
  }

  lines
}

pub fn poll_line(election: Election) -> Text {
  standings = election.ranking().map(standing => {
    "{standing.candidate.title} {standing.readers.with_commas()}"
  })

  "Readers in the race for mayor: {standings.join(", ")}."
}
