import ./game { Game }
import ./samples { big, last_night, market_pile, reply_to, second_day, small, station_pair }

test "a wall's estimate tells a sheet that peels from one that's dragged" {
  var game = market_pile()
  expect reply_to(edit game, ["estimate market"]) == """
      MARKET: 600 keen on candidates           Morning of day 2
      1   5    10   15   20   25   30   35     1   5    10   15   20   25   30   35
    A ░░░░░░░░░░░░░░░░░░░░░░░░░░░░░░░░░░░░   A ░░░░░░░░░░░░░░░░░░░░░░░░░░░░░░░░░░░░
    B ░░░...................░░░░░░░░░░░░░░   B ░░░...................░░░░░░░░░░░░░░
    C ░░░:╔═════════════════╗░░░░░░░░░░░░░   C ░░░:  ... Vigoro ....:░░░░░░░░░░░░░░
    D ░░░:║ ╔═══ QUILL ═══╗ ║░░░░░░░░░░░░░   D ░░░:  ╔═══ QUILL ═══╗:░░░░░░░░░░░░░░
    E ░░░:║ ║Bread for All║ ║░░░░░░░░░░░░░   E ░░░:  ║Bread for All║:░░░░░░░░░░░░░░
    F ░░░'║ ╚═════════════╝ ║░░░░░░░░░░░░░   F ░░░'..╚═════════════╝'░░░░░░░░░░░░░░
    G ░░░░╚═════════════════╝░░░░░░░░░░░░░   G ░░░░░: end is nigh :░░░░░░░░░░░░░░░░
    H ░░░░░'.............'░░░░░░░░░░░░░░░░   H ░░░░░'.............'░░░░░░░░░░░░░░░░
    I ░░░░░░░░░░░░░░░░░░░░░░░░░░░░░░░░░░░░   I ░░░░░░░░░░░░░░░░░░░░░░░░░░░░░░░░░░░░
    SHEETS             Size   Crew   Grip  Now      Day 2    Day 3    Day 4
      QUILL at D7      small  yours    18  shows    dragged  -        -
      BARNABY at C5    big    yours     6  covered  peels    -        -
      QUILL at D7      small  yours     6  covered  shows    peels    -
      Comet at F6      small  old      24  covered  covered  shows    shows
      Vigoro at C7     small  old      19  covered  shows    shows    shows
      Tiddles at B4    big    old      22  covered  covered  covered  covered
    """
}

test "a sheet that's to be torn down isn't listed, until the tear is taken back" {
  var game = station_pair()
  expect reply_to(edit game, ["tear station g3", "estimate station"]) == """
      STATION: 900 keen on dentists            Morning of day 2
      1   5    10   15   20   25   30   35     1   5    10   15   20   25   30   35
    A ░░░░░░░░░░░░░░░░░░░░░░░░░░░░░░░░░░░░   A ░░░░░░░░░░░░░░░░░░░░░░░░░░░░░░░░░░░░
    B ░░░░░░░░░░░░░░░░░░░░░░░░░░░░░░░░░░░░   B ░░░░░░░░░░░░░░░░░░░░░░░░░░░░░░░░░░░░
    C ░░░░░░░░░░░░░░░.... Hobb .....░░░░░░   C ░░░░░░░░░░░░░░░.... Hobb .....░░░░░░
    D ╔═════════════════╗ins are ok:░░░░░░   D ╔═════════════════╗ins are ok:░░░░░░
    E ║    * ELECT *    ║..........'░░░░░░   E ║    * ELECT *    ║..........'░░░░░░
    F ║    Q U I L L    ║ ...░░░░░░░░░░░░░   F ║    Q U I L L    ║ ...░░░░░░░░░░░░░
    G ║  Bread for All  ║ .... Jumbo ....░   G ║  Bread for All  ║ .... Jumbo ....░
    H ╚═════════════════╝.:farewell tour:░   H ╚═════════════════╝.:farewell tour:░
    I ░░░░░░░░░░░░░░░░░░░░'.............'░   I ░░░░░░░░░░░░░░░░░░░░'.............'░
    SHEETS             Size   Crew   Grip  Now      Day 2    Day 3    Day 4
      QUILL at D1      big    yours     6  shows    shows    shows    shows
      Jumbo at G21     small  old      16  shows    shows    shows    shows
      Hobb at C16      small  old      25  shows    shows    shows    shows
      Tiddles at F9    small  old      15  covered  covered  covered  covered
    """
  expect reply_to(edit game, ["undo", "estimate station"]) == """
      STATION: 900 keen on dentists            Morning of day 2
      1   5    10   15   20   25   30   35     1   5    10   15   20   25   30   35
    A ░░░░░░░░░░░░░░░░░░░░░░░░░░░░░░░░░░░░   A ░░░░░░░░░░░░░░░░░░░░░░░░░░░░░░░░░░░░
    B ░░░░░░░░░░░░░░░░░░░░░░░░░░░░░░░░░░░░   B ░░░░░░░░░░░░░░░░░░░░░░░░░░░░░░░░░░░░
    C ░░░░░░░░░░░░░░░.... Hobb .....░░░░░░   C ░░░░░░░░░░░░░░░.... Hobb .....░░░░░░
    D ╔═════════════════╗ins are ok:░░░░░░   D ╔═════════════════╗ins are ok:░░░░░░
    E ║    * ELECT *    ║..........'░░░░░░   E ║    * ELECT *    ║..........'░░░░░░
    F ║    Q U I L L    ║ ...░░░░░░░░░░░░░   F ║    Q U I L L    ║ ...░░░░░░░░░░░░░
    G ║ ╔══ BARNABY ══╗ ║ .... Jumbo ....░   G ║ ╔══ BARNABY ══╗ ║ .... Jumbo ....░
    H ╚═║Ten Sad Bears║═╝.:farewell tour:░   H ╚═║Ten Sad Bears║═╝.:farewell tour:░
    I ░░╚═════════════╝░░░'.............'░   I ░░╚═════════════╝░░░'.............'░
    SHEETS             Size   Crew   Grip  Now      Day 2    Day 3    Day 4
      BARNABY at G3    small  yours     6  shows    shows    peels    -
      QUILL at D1      big    yours     6  shows    shows    shows    shows
      Jumbo at G21     small  old      16  shows    shows    shows    shows
      Hobb at C16      small  old      25  shows    shows    shows    shows
      Tiddles at F9    small  old      15  covered  covered  covered  covered
    """
}

test "a name comes back into view on the morning after a rival's sheet falls" {
  var game = second_day()
  expect reply_to(edit game, ["post astor market d1", "estimate market"]) == """
      MARKET: 600 keen on candidates           Morning of day 3
      1   5    10   15   20   25   30   35     1   5    10   15   20   25   30   35
    A ░░░░░░░░░░░░░░░░░░░░░░░░░░░░░░░░░░░░   A ░░░░░░░░░░░░░░░░░░░░░░░░░░░░░░░░░░░░
    B ... Tiddles ...░░░░░░░░░░░░░░░░░░░░░   B ... Tiddles ...░░░░░░░░░░░░░░░░░░░░░
    C :  lost cat   :░░░░░░░░░░░░░░░░░░░░░   C :  lost cat   :░░░░░░░░░░░░░░░░░░░░░
    D ╔═══ ASTOR ═══╗..............░░░░░░░   D '............................░░░░░░░
    E ║ Lower Rates ║NE ───┐t     :.....░░   E ╔═══ AS┌── CROWNE ───┐t     :.....░░
    F ╚═════════════╝ought │b     :87  :░░   F ║ Lower│Teeth Bought │b     :87  :░░
    G ╚══════└─────────────┘e ok  :    :░░   G ╚══════└─────────────┘e ok  :    :░░
    H ░░░░░░░░░░'.................'h   :░░   H ░░░░░░░░░░'.................'h   :░░
    I ░░░░░░░░░░░░░░░'.................'░░   I ░░░░░░░░░░░░░░░'.................'░░
    SHEETS             Size   Crew   Grip  Now      Day 3    Day 4    Day 5
      ASTOR at D1      small  yours     6  shows    peels    -        -
      CROWNE at E8     small  Grubb     6  covered  shows    peels    -
      ASTOR at E1      small  yours     6  covered  covered  shows    shows
      Hobb at D11      big    old      22  covered  covered  shows    shows
      Tiddles at B1    small  old      25  shows    shows    shows    shows
      Comet at E16     big    old      26  covered  covered  covered  covered
    """
}

test "a sheet is listed with the grip that earlier rain has left it" {
  var game = Game(1)
  for _ in 0..10 { _ = reply_to(edit game, ["go"]) }
  expect reply_to(edit game, ["estimate chapel"]) == """
      CHAPEL: 300 keen on dentists             Morning of day 12
      1   5    10   15   20   25   30   35     1   5    10   15   20   25   30   35
    A ░░░░░░░░░░░░░░░░░... Tiddles ...░░░░   A ░░░░░░░░░░░░░░░░░... Tiddles ...░░░░
    B ░░░░░░░░░░░░░░░░░:  lost cat   :░░░░   B ░░░░░░░░░░░░░░░░░:  lost cat   :░░░░
    C ░░░░░░░░.......................'░░░░   C ░░░░░░░░.......................'░░░░
    D ░░░░░░░░:   nerve tonic   :░░░░░░░░░   D ░░░░░░░░:   nerve tonic   :░░░░░░░░░
    E ░░░░░░░░:   V i ┌─────────────────┐░   E ░░░░░░░░:   V i g o r o   :░░░░░░░░░
    F ░░░░░░░░:   cure│   * RETURN *    │░   F ░░░░░░░░:   cures most    :░░░░░░░░░
    G ░░░░░░░░'.......│    A S T O R    │░   G ░░░░░░░░'.................'░░░░░░░░░
    H ░░░░░░░░░░░░░░░░│   Lower Rates   │░   H ░░░░░░░░░░░░░░░░░░░░░░░░░░░░░░░░░░░░
    I ░░░░░░░░░░░░░░░░└─────────────────┘░   I ░░░░░░░░░░░░░░░░░░░░░░░░░░░░░░░░░░░░
    SHEETS             Size   Crew   Grip  Now      Day 12   Day 13   Day 14
      ASTOR at E17     big    Grubb     2  shows    peels    -        -
      Vigoro at C9     big    old      19  covered  shows    shows    shows
      Jumbo at D12     small  old      30  covered  covered  covered  covered
      Tiddles at A18   small  old      12  shows    shows    shows    shows
    """
}

test "on the last night, the forecast reaches only day 30" {
  var game = last_night()
  lines = reply_to(edit game, ["estimate market"])
  expect lines.contains("\nSHEETS             Size   Crew   Grip  Now      Day 30\n")
}

test "a sheet that loses its grip and its hold in one night peels, and one with 1 left is dragged" {
  (grip, line) = each(
    (4, "  FLAMBEAU at B2   small  Snipes    4  shows    peels    -"),
    (5, "  FLAMBEAU at B2   small  Snipes    5  shows    dragged  -"),
  )
  var town = Town()
  town.wall(:park).paste(big(:jumbo, 0, 0, :bygone), 30)
  town.wall(:park).paste(big(:hobb, 0, 0, :pym), 2)
  town.wall(:park).paste(small(:flambeau, 1, 1, :snipe), grip)
  expect wall_estimate_lines(town, :park, 29, [:downpour, :dry])[11..] == [
    "SHEETS             Size   Crew   Grip  Now      Day 29   Day 30",
    line,
    "  HOBB at A1       big    Pym       2  covered  peels    -",
    "  Jumbo at A1      big    old      30  covered  shows    shows",
  ]
}

test "a bare wall lists no sheets" {
  expect wall_estimate_lines(Town(), :park, 30, [:drizzle])[11..]
    == ["SHEETS             Size   Crew   Grip  Now      Day 30"]
}
