import ./clients { Client }
import ./samples { big, small, wall_of }

test "later sheets hide earlier ones" {
  wall = wall_of([big(:hobb, 0, 0), small(:molar, 10, 2, :grubb), small(:jumbo, 21, 6, :bygone)])
  expect wall_picture(wall) == [
    "  1   5    10   15   20   25   30   35",
    "A ╔═════════════════╗░░░░░░░░░░░░░░░░░",
    "B ║    * VOTE *     ║░░░░░░░░░░░░░░░░░",
    "C ║     H O ┌─── MOLAR ───┐░░░░░░░░░░░",
    "D ║  Clean D│Gas on Demand│░░░░░░░░░░░",
    "E ╚═════════└─────────────┘░░░░░░░░░░░",
    "F ░░░░░░░░░░░░░░░░░░░░░░░░░░░░░░░░░░░░",
    "G ░░░░░░░░░░░░░░░░░░░░░.... Jumbo ....",
    "H ░░░░░░░░░░░░░░░░░░░░░:farewell tour:",
    "I ░░░░░░░░░░░░░░░░░░░░░'.............'",
  ]
}

test "the town shows six walls with their crowds, in 80 columns" {
  lines = town_picture(Town(), 6)
  expect lines.size == 3 * 12 and lines.all(line => line.char_count() < 80)
  expect lines[1] == "  STATION: 500 keen on dentists            MARKET: 1,400 keen on candidates"
}

test "each wall is drawn under its own name" {
  var town = Town()
  for at, site in Site.all { town.wall(site) = wall_of([small(Client.all[at], 0, 0)]) }

  lines = town_picture(town, 1)
  expect [1, 3, 13, 15, 25, 27].map(at => lines[at]) == [
    "  STATION: 900 keen on dentists            MARKET: 600 keen on candidates",
    "A ╔═══ HOBB ════╗░░░░░░░░░░░░░░░░░░░░░   A ╔═══ QUILL ═══╗░░░░░░░░░░░░░░░░░░░░░",
    "  DOCKS: 700 keen on candidates            TAVERN: 500 keen on circuses",
    "A ╔═══ ASTOR ═══╗░░░░░░░░░░░░░░░░░░░░░   A ╔══ ZAMBONI ══╗░░░░░░░░░░░░░░░░░░░░░",
    "  PARK: 300 keen on circuses               CHAPEL: 300 keen on dentists",
    "A ╔══ BARNABY ══╗░░░░░░░░░░░░░░░░░░░░░   A ╔═ FLAMBEAU ══╗░░░░░░░░░░░░░░░░░░░░░",
  ]
}
