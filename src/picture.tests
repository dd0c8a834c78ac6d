import ./samples { big, small, wall_of }

test "later sheets hide earlier ones" {
  wall = wall_of([big(:hobb, 0, 0), small(:molar, 10, 2, :grubb), small(:jumbo, 21, 6, :bygone)])
  expect wall_picture(wall) == [
    "  1   5    10   15   20   25   30   35",
    "A ╔═════════════════╗░░░░░░░░░░░░░░░░░",
    "B ║    * VOTE *     ║░░░░░░░░░░░░░░░░░",
    "C ║     H O ┌─── MOLAR ───┐░░░░░░░░░░░",
    "D ║  Clean D│Gas on Demand│░░░░░░░░░░░",
    "E ╚═════════└─────────────┘░░░░░░░░░░░",
    "F ░░░░░░░░░░░░░░░░░░░░░░░░░░░░░░░░░░░░",
    "G ░░░░░░░░░░░░░░░░░░░░░.... Jumbo ....",
    "H ░░░░░░░░░░░░░░░░░░░░░:farewell tour:",
    "I ░░░░░░░░░░░░░░░░░░░░░'.............'",
  ]
}

test "the town shows six walls with their crowds, in 80 columns" {
  lines = town_picture(Town(), 6)
  expect lines.size == 3 * 12 and lines.all(line => line.char_count() < 80)
  expect lines[1] == "  STATION: 500 keen on dentists            MARKET: 1,400 keen on candidates"
}
