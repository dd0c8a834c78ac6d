import ./samples { big, small, wall_of }

test "the news tells of paying posters and old campaigns, and not of the rest" {
  var dusk = Town()
  dusk.wall(:park) = wall_of([
    small(:jumbo, 0, 0, :bygone),
    big(:molar, 0, 0),
    small(:hobb, 20, 0),
    small(:astor, 20, 0, :pym),
  ])
  dusk.wall(:docks) = wall_of([small(:hobb, 0, 3), small(:quill, 20, 3)])

  var dawn = copy dusk
  dawn.wall(:park).loosen([0, 6, 0, 6])
  dawn.wall(:docks).paste(small(:yankle, 8, 3, :grubb), 6)
  dawn.wall(:docks).paste(small(:yankle, 21, 3, :snipe), 6)
  expect news_lines(gather_news(dusk, dawn, [:hobb, :molar], :downpour, 1)) == [
    "LAST NIGHT",
    "  The downpour brought down 2 sheets.",
    "  The Snipes paid you back, with 1 sheet aimed at your names.",
    "  Docks:   Grubb covered your HOBB.",
    "  Park:    An old Jumbo came to light: \"farewell tour\". Your MOLAR fell. Your",
    "           HOBB is back in view!",
  ]
}

test "a quiet night is one line" {
  expect news_lines(gather_news(Town(), Town(), [], :dry, 0))[1..] == ["  It stayed dry."]
  expect news_lines(gather_news(Town(), Town(), [], :drizzle, 0))[1..]
    == ["  Everything held in the drizzle."]
}

test "a downpour that brings nothing down is still a downpour" {
  expect news_lines(gather_news(Town(), Town(), [], :downpour, 0))[1..]
    == ["  Everything held in the downpour."]
}
