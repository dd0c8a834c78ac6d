import ./samples { big, small, wall_of }

fn Election.readers(self) -> List<(Client, Int)> {
  @ranking().map(standing => (standing.candidate, Int(standing.readers)))
}

test "any crew's legible names count, once on each wall" {
  var town = Town(), election = Election()
  town.wall(:station) =
    wall_of([small(:hobb, 0, 3), small(:astor, 0, 3, :grubb), big(:astor, 16, 3)])
  town.wall(:market) = wall_of([small(:quill, 0, 3, :pym), small(:old_hobb, 20, 3, :bygone)])
  election.count_readers(town, 1)
  election.count_readers(town, 2)
  expect election.readers() == [(:astor, 900), (:quill, 720), (:hobb, 0)]
}

test "only the winner pays a gratuity, and a tie goes by the ballot" {
  var town = Town(), election = Election()
  for (client, pay) in [(Client.hobb, 100), (:quill, 30), (:quill, 40), (:molar, 500)] {
    election.note_pay(client, pay)
  }

  expect election.gratuity() == 100
  town.wall(:park) = wall_of([small(:quill, 0, 3)])
  election.count_readers(town, 1)
  expect election.gratuity() == 70
}
