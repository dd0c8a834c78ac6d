import ./accounts { Earnings }
import ./samples { game_after, last_night, market_pile, reply_to, second_day, station_pair }

test "an estimate is tomorrow's account, and then each promise in the order signed" {
  var game = game_after(2, [
    "accept molar",
    "accept yankle",
    "post molar station d1 big",
    "post molar station g3",
    "post yankle docks d1",
    "post molar docks d3",
  ])
  expect reply_to(edit game, ["estimate"]) == """
    Day 2, if no other crew comes out:
    ESTIMATE       Station   Market    Docks   Tavern     Park   Chapel
      MOLAR          £2.16        -    £0.84        -        -        -     £3.00
      YANKLE             -        -  covered        -        -        -     £0.00
      Paper and paste                                                      -£2.75
      Wages                                                                -£3.00
      In the till                                                          £27.25

    PROMISES
      MOLAR: +1,110 makes 1,110 of 5,500. Then 488 a morning to day 11.
      YANKLE: +0 makes 0 of 4,400. Then 734 a morning to day 8.
    """
}

test "an estimate pays for what the rain uncovers, and not for what it brings down" {
  var game = market_pile()
  expect reply_to(edit game, ["estimate"]) == """
    Day 2, if no other crew comes out:
    ESTIMATE       Station   Market    Docks   Tavern     Park   Chapel
      QUILL              -    £1.26        -        -        -        -     £1.26
      BARNABY            -        -        -        -        -        -     £0.00
      Paper and paste                                                      -£2.35
      Wages                                                                -£3.00
      In the till                                                          £25.91

    PROMISES
      QUILL: +360 makes 360 of 4,200. Then 640 a morning to day 8.
      BARNABY: +0 makes 0 of 1,400. Then 700 a morning to day 4.
    """
}

test "an estimate follows a tear that's on the cart" {
  var game = station_pair()
  expect reply_to(edit game, ["estimate"]) == """
    Day 2, if no other crew comes out:
    ESTIMATE       Station   Market    Docks   Tavern     Park   Chapel
      QUILL          £0.78*       -        -        -        -        -     £0.78
      BARNABY        £1.51        -        -        -        -        -     £1.51
      Paper and paste                                                      -£1.65
      Wages                                                                -£3.00
      In the till                                                          £27.64
      * Part of the message was covered.

    PROMISES
      QUILL: +450 makes 450 of 4,200. Then 625 a morning to day 8.
      BARNABY: +270 makes 270 of 1,400. Then 565 a morning to day 4.
    """
  expect reply_to(edit game, ["tear station g3", "estimate"]) == """
    Day 2, if no other crew comes out:
    ESTIMATE       Station   Market    Docks   Tavern     Park   Chapel
      QUILL          £1.57        -        -        -        -        -     £1.57
      BARNABY            -        -        -        -        -        -     £0.00
      Paper and paste                                                      -£1.65
      Wages                                                                -£3.00
      In the till                                                          £26.92

    PROMISES
      QUILL: +450 makes 450 of 4,200. Then 625 a morning to day 8.
      BARNABY: +0 makes 0 of 1,400. Then 700 a morning to day 4.
    """
}

test "an estimate settles a stake that falls due, which one more poster can save" {
  var game = second_day()
  _ = reply_to(edit game, ["post astor market", "go"])
  expect reply_to(edit game, ["estimate"]) == """
    Day 4, if no other crew comes out:
    ESTIMATE       Station   Market    Docks   Tavern     Park   Chapel
      BARNABY        £1.56        -        -    £1.74    £1.04        -     £4.34
      ASTOR              -    £1.44    £1.68        -        -        -     £3.12
      Stake lost to BARNABY: 1,770 readers of 1,900 promised               -£6.00
      Wages                                                                -£3.00
      In the till                                                          £28.11

    PROMISES
      ASTOR: +780 makes 1,860 of 4,000. Then 714 a morning to day 7.
    """
  expect reply_to(edit game, ["post barnaby docks a1", "estimate"]) == """
    Day 4, if no other crew comes out:
    ESTIMATE       Station   Market    Docks   Tavern     Park   Chapel
      BARNABY        £1.56        -    £0.81    £1.74    £1.04        -     £5.15
      ASTOR              -    £1.44    £1.68        -        -        -     £3.12
      Stake won from BARNABY: 1,910 readers of 1,900 promised               £6.00
      Paper and paste                                                      -£0.55
      Wages                                                                -£3.00
      In the till                                                          £40.37

    PROMISES
      ASTOR: +780 makes 1,860 of 4,000. Then 714 a morning to day 7.
    """
}

test "an estimate says when a promise will be kept early" {
  var game = game_after(7, [
    "accept barnaby",
    "post barnaby tavern a1 big",
    "post barnaby station d1 big",
    "post barnaby docks",
    "go",
    "post barnaby tavern big",
    "post barnaby station big",
    "post barnaby market",
  ])
  expect reply_to(edit game, ["estimate"]) == """
    Day 3, if no other crew comes out:
    ESTIMATE       Station   Market    Docks   Tavern     Park   Chapel
      BARNABY        £2.38    £0.95    £1.11    £2.65        -        -     £7.09
      Paper and paste                                                      -£2.75
      Wages                                                                -£3.00
      In the till                                                          £28.17

    PROMISES
      BARNABY: +1,340 makes 1,883 of 1,600. That keeps it.
    """
}

test "an estimate warns of a debt, but not of an empty till" {
  var game = Game(1)
  for _ in 0..9 { _ = reply_to(edit game, ["go"]) }
  expect reply_to(edit game, ["estimate"]) == """
    Day 11, if no other crew comes out:
    ESTIMATE
      Wages                                                                -£3.00
      In the till                                                           £0.00
    """
  expect reply_to(edit game, ["go", "estimate"]) == """
    Day 12, if no other crew comes out:
    ESTIMATE
      Wages                                                                -£3.00
      In the till                                                          -£3.00
    That would bankrupt you.
    """
}

test "an estimate that ends in debt lists no promises" {
  var game = Game(1)
  for _ in 0..10 { _ = reply_to(edit game, ["go"]) }
  offer = game.accept(game.book.offers[0].client)
  expect offer.last_day > 12
  expect reply_to(edit game, ["estimate"]).ends_with("-£3.00\nThat would bankrupt you.")
}

test "a promise that's just reached is kept, and a shortfall is rounded up" {
  (readers, rest) = each(
    (4000, "4,000 of 4,000. That keeps it."),
    (3999, "3,999 of 4,000. Then 1 a morning to day 7."),
    (1000, "1,000 of 4,000. Then 1,000 a morning to day 7."),
    (999, "999 of 4,000. Then 1,001 a morning to day 7."),
  )
  contract = Contract { client: :astor, rate: 30, last_day: 7, promised: 4000, stake: 600, readers }
  earnings: List<Earnings> = [Earnings { client: :astor, walls: [] }]
  account = Account { earnings, closed: [], gratuity: 0, materials: 0, wages: 300 }
  expect promise_line(Estimate { day: 4, account, till: 0, running: [contract] }, contract)
    == "  ASTOR: +0 makes {rest}"
}

test "the last night's estimate has the mayor's thanks" {
  var game = last_night()
  expect reply_to(edit game, ["estimate"]) == """
    Day 30, if no other crew comes out:
    ESTIMATE       Station   Market    Docks   Tavern     Park   Chapel
      HOBB           £1.91    £1.91*   £2.98  covered        -        -     £6.80
      Stake won from HOBB: 3,780 readers of 2,700 promised                 £10.00
      With the new mayor's thanks                                         £101.47
      Wages                                                                -£3.00
      In the till                                                         £130.95
      * Part of the message was covered.
    """
}
