test "a post's details come in any order, in either case, and words can be cut short" {
  line =
    each("post hobb market c12 big thick", "  POST Hobb\tMarket thick C12 big", "p h m b t c12")
  corner = Spot { column: 11, row: 2 }
  expect parse_command(line)
    == :post(Posting { client: :hobb, site: :market, corner, format: :big, paste: :thick })
}

test "a poster is small and plainly pasted unless the player says otherwise" {
  expect parse_command("post molar park b1")
    is some(:post(Posting { format: :small, paste: :plain, .. }))
}

test "one letter is enough for every verb but quit, and for every client and wall" {
  for client in paying_clients {
    expect parse_command("a {client.name[..1]}") == :accept(client)
  }

  for site in Site.all {
    expect parse_command("t {site.name[..1]} i36") == :tear(site, Spot { column: 35, row: 8 })
  }

  expect Set.of(Verb.all.map(verb => verb.name[0])).size == Verb.all.size
  expect parse_command("q") fails :usage(:quit)
  expect parse_command("quit") == :quit
}

test "an estimate's word means a wall if it could begin one, and otherwise a client" {
  for site in Site.all {
    expect parse_command("e {site.name[..1]}") == :estimate(Subject.wall(site))
  }

  for client in paying_clients {
    expect parse_command("e {client.name[..2]}") == :estimate(Subject.client(client))
  }

  expect parse_command("e {each("jumbo", "old_hobb", "markets", "molars")}") fails :unknown_subject
}

test "mistakes are told apart" {
  expect parse_command(" ") is none
  expect parse_command("dance") fails :unknown_verb
  expect parse_command("accept jumbo") fails :unknown_client
  expect parse_command("post hobb moon a1") fails :unknown_wall
  expect parse_command("post hobb park a1 a2") fails :usage(:post)
  expect parse_command("go on") fails :usage(:go)
  spot = each("a0", "a37", "j1", "a", "1", "a-1", "é1", "aé", "a99999999999999999999")
  expect parse_command("tear park {spot}") fails :bad_spot
}

test "no line makes the parser panic" (verb: Verb, rest: List<Text>) {
  _ = parse_command("{verb.name} {rest.join(" ")}") catch _ {}
  _ = parse_command("post hobb park {rest.join(" ")}") catch _ {}
}
