import ./samples { big, small, wall_of }

test "later sheets hide earlier ones" {
  wall = wall_of([big(:hobb, 0, 0), small(:molar, 10, 2, :grubb), small(:jumbo, 21, 6, :bygone)])
  expect wall_picture(wall) == [
    "  1   5    10   15   20   25   30   35",
    "A ╔═════════════════╗░░░░░░░░░░░░░░░░░",
    "B ║    * VOTE *     ║░░░░░░░░░░░░░░░░░",
    "C ║     H O ┌─── MOLAR ───┐░░░░░░░░░░░",
    "D ║  Clean D│Gas on Demand│░░░░░░░░░░░",
    "E ╚═════════└─────────────┘░░░░░░░░░░░",
    "F ░░░░░░░░░░░░░░░░░░░░░░░░░░░░░░░░░░░░",
    "G ░░░░░░░░░░░░░░░░░░░░░.... Jumbo ....",
    "H ░░░░░░░░░░░░░░░░░░░░░:farewell tour:",
    "I ░░░░░░░░░░░░░░░░░░░░░'.............'",
  ]
}
