// The jobs that the player's crew will do tonight, and the paper and paste that they take.
import ./poster { Format }
import ./town { Day, Site, Town }
import ./wall { Placement, Wall, has_a_hold }

pub const cart_paper = 5  // rolls
pub const cart_paste = 7  // pots

pub table Paste | pots_per_roll: Size | grip: Size {
  plain         | 1                   | 6
  thick         | 2                   | 18
}

pub table rolls_for(format: Format) -> Size {
  :small => 1
  :big   => 2
}

// In pence. Paper gets dearer as polling day nears.
pub fn roll_price(day: Day) -> Size { 40 + day / 7 * 10 }

pub const pot_price = 15

// A `tear` names a sheet by its id on the wall as the earlier jobs will have left it.
pub type Job = post(Site, Placement, Paste) | tear(Site, Int)

pub fn Job.site(self) -> Site {
  match self {
    :post(site, _, _) | :tear(site, _) => site
  }
}

pub fn Job.paper(self) -> Size {
  match self {
    :post(_, placement, _) => rolls_for(placement.poster.format)
    :tear(_, _) => 0
  }
}

pub fn Job.paste(self) -> Size {
  match self {
    :post(_, _, paste) => @paper() * paste.pots_per_roll
    :tear(_, _) => 0
  }
}

pub type Shortage = paper | paste | time | money

pub type Cart { pub readonly jobs: List<Job> = [] }
  // The crew never uses more than the cart holds, and has time to tear down one sheet.
  claim @jobs.sum(job => job.paper()) <= 5
  claim @jobs.sum(job => job.paste()) <= 7
  claim @jobs.count(job => job is :tear(_, _)) <= 1

pub fn Cart.new() -> Cart { Cart {} }

pub fn Cart.paper_left(self) -> Size { cart_paper - @jobs.sum(job => job.paper()) }

pub fn Cart.paste_left(self) -> Size { cart_paste - @jobs.sum(job => job.paste()) }

fn price_of(job: Job, day: Day) -> Size { job.paper() * roll_price(day) + job.paste() * pot_price }

pub fn Cart.price(self, day: Day) -> Size { @jobs.sum(job => price_of(job, day)) }

fn Cart.shortage(self, job: Job, day: Day, till: Int) -> Shortage? {
  if job.paper() > @paper_left() { return :paper }
  if job.paste() > @paste_left() { return :paste }
  if job is :tear(_, _) and @jobs.any(other => other is :tear(_, _)) { return :time }
  if @price(day) + price_of(job, day) > till { return :money }
  none
}

// `till` is the pence that the player has to pay for the whole load with.
pub fn Cart.add(edit self, job: Job, day: Day, till: Int) {
  claim @jobs == if succeeds { old @jobs + [job] } else { old @jobs }
  claim if succeeds { @price(day) <= till }

  // A job is only refused if it really is too much.
  claim if fails {
    @jobs.sum(loaded => loaded.paper()) + job.paper() > 5
      or @jobs.sum(loaded => loaded.paste()) + job.paste() > 7
      or (job is :tear(_, _) and @jobs.any(loaded => loaded is :tear(_, _)))
      or @price(day) + price_of(job, day) > till
  }

  if @shortage(job, day, till) is some(shortage) { fail shortage }
  @jobs.push(job)
}

// Only the last job can be taken back, since later jobs depend on what earlier ones did.
pub fn Cart.undo(edit self) -> Job? {
  claim if result is some(job) {
    @jobs + [job] == old @jobs
  } else {
    old @jobs.is_empty() and @jobs.is_empty()
  }

  @jobs.pop()
}

// The posters that some jobs paste on one wall, in order, each with the grip of its paste.
pub spec fn posted_at(jobs: [Job], site: Site) -> [(Placement, Size)] {
  jobs.filter_map(job => {
    if job is :post(at, placement, paste) and at == site { (placement, paste.grip) } else { none }
  })
}

// The wall has gained just the posters that were ordered for it. Each sheet, old or new, has all
// its grip unless it was torn down or has lost its hold.
pub spec fn is_work_done(before: Wall, after: Wall, site: Site, jobs: [Job]) -> Bool {
  expected = before.sheets.map(sheet => (sheet.placement, sheet.grip)) + posted_at(jobs, site)
  after.keeps_sheets_of(before)
    and after.sheets.size == expected.size
    and every id, sheet in after.sheets {
      is_torn = jobs.any(job => job is :tear(at, torn) and at == site and torn == id)
      sheet.placement == expected[id].0
        and sheet.grip
          == if has_a_hold(after.sheets, id) and not is_torn { expected[id].1 } else { 0 }
    }
}

pub spec fn tears_at(jobs: [Job], site: Site) -> Bool {
  jobs.any(job => job is :tear(at, _) and at == site)
}

pub fn Cart.do_jobs(self, edit town: Town) {
  claim every site: Site {
    is_work_done((old town).wall(site), town.wall(site), site, @jobs)
  }

  claim if @jobs.is_empty() { town == old town }
  claim every site: Site {
    if not tears_at(@jobs, site) {
      (old town).wall(site).sheets.is_prefix_of(town.wall(site).sheets)
    }
  }

  for done, job in @jobs {
    invariant every site: Site {
      is_work_done((old town).wall(site), town.wall(site), site, @jobs[..done])
    }

    invariant every earlier in @jobs[..done] {
      if earlier is :tear(site, id) { id < town.wall(site).sheets.size }
    }

    match job {
      :post(site, placement, paste) => town.wall(site).paste(placement, paste.grip)
      :tear(site, id) => town.wall(site).tear_down(id)
    }
  }
}
