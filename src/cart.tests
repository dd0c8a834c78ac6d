import ./samples { big, small }

fn cart_of(jobs: [Job]) -> Cart {
  var cart = Cart()
  for job in jobs { cart.add(job, 1, 10_000) }
  cart
}

fn small_job(paste: Paste) -> Job { :post(:park, small(:hobb, 0, 0), paste) }

fn big_job(paste: Paste) -> Job { :post(:park, big(:hobb, 0, 0), paste) }

test "the cart can be filled exactly, and no further" {
  var cart = cart_of([big_job(:thick), big_job(:plain)])
  expect cart.add(big_job(:plain), 1, 10_000) fails :paper
  expect cart.add(small_job(:thick), 1, 10_000) fails :paste
  cart.add(small_job(:plain), 1, 10_000)
  expect (cart.paper_left(), cart.paste_left()) == (0, 0)

  expect cart.undo() == small_job(:plain)
  expect (cart.paper_left(), cart.paste_left()) == (1, 1)
}

test "the whole load has to be affordable, at the day's prices" {
  var cart = cart_of([big_job(:thick)])
  expect [1, 6, 7, 29].map(day => cart.price(day)) == [140, 140, 160, 220]
  expect cart.add(small_job(:plain), 1, 194) fails :money
  cart.add(small_job(:plain), 1, 195)
}

test "tearing is free, but there's only time for it once" {
  var cart = Cart()
  cart.add(:tear(:park, 0), 1, 0)
  expect cart.add(:tear(:docks, 0), 1, 0) fails :time
}

test "the crew does its jobs in order, each at its own wall" {
  var town = Town()
  cart_of([big_job(:plain), :tear(:park, 0), small_job(:thick)]).do_jobs(edit town)
  expect town.wall(:park).sheets.map(sheet => sheet.grip) == [0, 18]
  expect town.wall(:docks).sheets.is_empty()
}

test "a poster falls with a sheet that's torn down after it's pasted, and not before" {
  (jobs, grips) = each(
    ([small_job(:thick), Job.tear(:park, 0)], [0, 0]),
    ([Job.tear(:park, 0), small_job(:thick)], [0, 18]),
  )
  var town = Town()
  town.wall(:park).paste(big(:jumbo, 0, 0, :bygone), 6)
  cart_of(jobs).do_jobs(edit town)
  expect town.wall(:park).sheets.map(sheet => Int(sheet.grip)) == grips
}
