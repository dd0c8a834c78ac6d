// The jobs that the player's crew will do tonight, and the paper and paste that they take.
import ./poster { Format }
import ./town { Day, Site, Town }
import ./wall { Placement }

pub const cart_paper = 5  // rolls
pub const cart_paste = 7  // pots

pub table Paste | pots_per_roll: Size | grip: Size {
  plain         | 1                   | 6
  thick         | 2                   | 18
}

pub table rolls_for(format: Format) -> Size {
  :small => 1
  :big   => 2
}

// In pence. Paper gets dearer as polling day nears.
pub fn roll_price(day: Day) -> Size { 40 + day / 7 * 10 }

pub const pot_price = 15

// A `tear` names a sheet by its id on the wall as the earlier jobs will have left it.
pub type Job = post(Site, Placement, Paste) | tear(Site, Int)

pub fn Job.site(self) -> Site {
  match self {
    :post(site, _, _) | :tear(site, _) => site
  }
}

pub fn Job.paper(self) -> Size {
  match self {
    :post(_, placement, _) => rolls_for(placement.poster.format)
    :tear(_, _) => 0
  }
}

pub fn Job.paste(self) -> Size {
  match self {
    :post(_, _, paste) => @paper() * paste.pots_per_roll
    :tear(_, _) => 0
  }
}

pub type Shortage = paper | paste | time | money

pub type Cart { pub readonly jobs: List<Job> = [] }
  // The crew never uses more than the cart holds, and has time to tear down one sheet.
  claim @jobs.sum(job => job.paper()) <= 5
  claim @jobs.sum(job => job.paste()) <= 7
  claim @jobs.count(job => job is :tear(_, _)) <= 1

pub fn Cart.new() -> Cart { Cart {} }

pub fn Cart.paper_left(self) -> Size { cart_paper - @jobs.sum(job => job.paper()) }

pub fn Cart.paste_left(self) -> Size { cart_paste - @jobs.sum(job => job.paste()) }

fn price_of(job: Job, day: Day) -> Size { job.paper() * roll_price(day) + job.paste() * pot_price }

pub fn Cart.price(self, day: Day) -> Size { @jobs.sum(job => price_of(job, day)) }

fn Cart.shortage(self, job: Job, day: Day, till: Int) -> Shortage? {
  if job.paper() > @paper_left() { return :paper }
  if job.paste() > @paste_left() { return :paste }
  if job is :tear(_, _) and @jobs.any(other => other is :tear(_, _)) { return :time }
  if @price(day) + price_of(job, day) > till { return :money }
  none
}

// `till` is the pence that the player has to pay for the whole load with.
pub fn Cart.add(edit self, job: Job, day: Day, till: Int) {
  claim @jobs == if succeeds { old @jobs + [job] } else { old @jobs }
  claim if succeeds { @price(day) <= till }

  // A job is only refused if it really is too much.
  claim if fails {
    @jobs.sum(loaded => loaded.paper()) + job.paper() > 5
      or @jobs.sum(loaded => loaded.paste()) + job.paste() > 7
      or (job is :tear(_, _) and @jobs.any(loaded => loaded is :tear(_, _)))
      or @price(day) + price_of(job, day) > till
  }

  if @shortage(job, day, till) is some(shortage) { fail shortage }
  @jobs.push(job)
}

// Only the last job can be taken back, since later jobs depend on what earlier ones did.
pub fn Cart.undo(edit self) -> Job? { @jobs.pop() }

pub fn Cart.do_jobs(self, edit town: Town) {
  for job in @jobs {
    match job {
      :post(site, placement, paste) => town.wall(site).paste(placement, paste.grip)
      :tear(site, id) => town.wall(site).tear_down(id)
    }
  }
}
