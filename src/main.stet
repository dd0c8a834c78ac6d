// Paste and Paper: run a bill-posting business during election month.
import ./poster { Poster, Spot }

fn main() {
  poster = Poster { client: :hobb, format: :big, crew: :player }
  for row in 0..poster.format.height {
    var line = ""
    for column in 0..poster.format.width { line.push_char(poster.ink_at(Spot { column, row })) }
    Console.print(line)
  }
}
