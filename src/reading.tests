import ./samples { AnyPlacement, big, shows_name, small, wall_of }

// On a Monday, 900 people pass the station. At 100 pence a hundred, each reader is worth a penny.
fn pay_for(wall: Wall, client: Client = :quill) -> Int? {
  takings(wall, :station, 1, client, 100)?.pay
}

test "size, the crowd's taste and height decide how many people read a poster" {
  expect pay_for(wall_of([small(:quill, 0, 3)])) == 270
  expect pay_for(wall_of([big(:quill, 0, 1)])) == 450
  expect pay_for(wall_of([small(:molar, 0, 3)]), :molar) == 540
  expect pay_for(wall_of([small(:quill, 0, 2)])) == 180
  expect pay_for(wall_of([big(:quill, 0, 0)])) == 300
}

test "the crowds change at the weekend" {
  expect [5, 6, 7, 8].map(day => Site.market.crowd(day)) == [600, 1400, 100, 600]
}

test "one covered letter of the name loses everything, until the sheet over it falls" {
  // QUILL is in columns 5 to 9.
  expect pay_for(wall_of([small(:quill, 0, 3), small(:hobb, 10, 1, :grubb)])) == 270
  var wall = wall_of([small(:quill, 0, 3), small(:hobb, 9, 1, :grubb)])
  expect pay_for(wall) == 0
  wall.tear_down(1)
  expect pay_for(wall) == 270
}

test "a message pays by its whole words" {
  // "Bread for All" is in columns 1 to 13.
  pays = [14, 13, 9, 5].map(column => {
    pay_for(wall_of([small(:quill, 0, 3), small(:hobb, column, 4, :grubb)]))
  })

  expect pays == [270, 225, 180, 135]
}

test "a crowd pays once for a client, and only for the player's own posters" {
  expect pay_for(wall_of([small(:quill, 0, 3), big(:quill, 16, 3)])) == 450
  expect pay_for(wall_of([small(:quill, 0, 3, :pym), small(:hobb, 16, 3)])) is none
  expect pay_for(wall_of([small(:quill, 0, 3), small(:quill, 0, 3, :pym)])) == 0
}

test "a name that's paid for can be found in the wall's picture" (choices: List<AnyPlacement>) {
  wall = wall_of(choices.map(choice => choice.placement()))
  for client in Client.all {
    if pay_for(wall, client) is some(pay) and pay > 0 { expect shows_name(wall, client) }
  }
}
