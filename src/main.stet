// Paste and Paper: run a bill-posting business during election month.
import ./picture { wall_picture }
import ./poster { Poster, Spot }
import ./wall { Placement, Wall }

fn main() {
  var wall = Wall()
  poster = Poster { client: :hobb, format: :big, crew: :player }
  wall.paste(Placement { poster, corner: Spot { column: 8, row: 2 } }, 6)
  for line in wall_picture(wall) { Console.print(line) }
}
