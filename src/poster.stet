// What's printed on a poster, and where.
import ./clients { Client }

// Each crew has its own frame, so that the player can tell whose sheet is whose. A frame's
// characters are the four corners, the top and bottom edges, and the sides.
pub table Crew | title: Str    | label: Str | frame: Str {
  player       | "Your crew"   | "yours"    | "╔╗╚╝═║"
  grubb        | "Grubb"       | "Grubb"    | "┌┐└┘─│"
  pym          | "Miss Pym"    | "Pym"      | "╭╮╰╯╌╎"
  snipe        | "The Snipes"  | "Snipes"   | "┏┓┗┛━┃"
  bygone       | "An old crew" | "old"      | "..''.:"
}

pub table Format | width: Int | height: Int | name_row: Int | message_row: Int {
  small          | 15         | 3           | 0             | 1
  big            | 19         | 5           | 2             | 3
}

pub data Poster { client: Client, format: Format, crew: Crew }

// Whether the player's crew pasted it for one of these clients.
pub fn Poster.is_ours(self, clients: [Client]) -> Bool { @crew is :player and clients.has(@client) }

// A place on a wall or on a poster, counted from 0 at its top left.
pub data Spot { column: Int, row: Int }

// A run of spots along one row.
pub data Strip { row: Int, left: Int, width: Int }

pub fn Strip.has(self, spot: Spot) -> Bool {
  spot.row == @row and @left <= spot.column < @left + @width
}

// A big poster spaces out the name's letters.
fn Poster.printed_name(self) -> Text {
  match @format {
    :small => @client.title
    :big => @client.title.char_list().map(letter => "{letter}").join(" ")
  }
}

fn Poster.centered(self, row: Int, text: Str) -> Strip {
  Strip { row, left: (@format.width - text.size) / 2, width: text.size }
}

pub fn Poster.name_strip(self) -> Strip { @centered(@format.name_row, @printed_name()) }

fn Poster.message_strip(self) -> Strip { @centered(@format.message_row, @client.message) }

// Where each word of the message is.
pub fn Poster.word_strips(self) -> List<Strip> {
  message = @message_strip()
  var strips = List<Strip>(), left = message.left
  for word in @client.message.split(' ') {
    strips.push(Strip { row: message.row, left, width: word.size })
    left += word.size + 1
  }

  strips
}

fn Poster.frame_at(self, spot: Spot) -> Char {
  frame = @crew.frame.char_list()
  is_left = spot.column == 0
  is_right = spot.column == @format.width - 1
  if spot.row == 0 {
    if is_left { frame[0] } else if is_right { frame[1] } else { frame[4] }
  } else if spot.row == @format.height - 1 {
    if is_left { frame[2] } else if is_right { frame[3] } else { frame[4] }
  } else if is_left or is_right {
    frame[5]
  } else {
    ' '
  }
}

pub fn Poster.ink_at(self, spot: Spot) -> Char {
  name = @name_strip()
  if name.has(spot) { return Char(@printed_name()[spot.column - name.left]) }

  // A small poster's name is set into its frame, with a space at each end.
  if Strip { ..name, left: name.left - 1, width: name.width + 2 }.has(spot) { return ' ' }

  message = @message_strip()
  if message.has(spot) { return Char(@client.message[spot.column - message.left]) }

  headline = @centered(1, @client.headline)
  if @format is :big and headline.has(spot) {
    return Char(@client.headline[spot.column - headline.left])
  }

  @frame_at(spot)
}
