// The state of the business, the player's orders, and what happens in a night.
import random
import ./accounts { Account, earnings, is_credited, is_earned, is_paid_in_full, paid_by, settle }
import ./cart { Cart, Job, Paste, is_work_done, tears_at }
import ./clients { Client }
import ./contracts { Book, Contract }
import ./election { Election, readers_in_town }
import ./news { News, gather_news }
import ./poster { Crew, Spot }
import ./rivals
import ./town { Day, Site, Town, polling_day }
import ./wall { Placement }
import ./weather { Weather, is_rained_on, roll_weather, town_after_rain }

// All money is in pence.
pub const opening_till = 3000

// The walls after the player's crew, after the rivals and after the rain.
pub data Night { dusk: Town, midnight: Town, dawn: Town, weather: Weather, revenges: Size }

pub data Morning { news: News, account: Account }

pub type Ending = bankrupt | polling_day

pub type Refusal = no_contract(Client) | off_the_wall(Placement) | bare_brick

// The player's choices don't change the weather, since each of these has its own random numbers.
type Chance = weather | old_campaigns | offers | rivals

fn dice(seed: Int, chance: Chance, day: Day) -> random.Rng {
  random.stream(seed, day * Chance.all.size + Int(chance))
}

pub type Game {
  pub readonly seed: Int,
  pub readonly day: Day,
  pub readonly till: Int,
  pub readonly town: Town,
  pub readonly book: Book,
  pub readonly cart: Cart,
  pub readonly election: Election,
  nights: List<Weather>,
}
  claim @nights.size == polling_day - 1

  // Orders only touch the book and the cart. It takes a night to change anything else.
  claim every method except [pass_night] { self == Game { ..old self, book: @book, cart: @cart } }

pub fn Game.new(seed: Int) -> Game {
  claim result.day == 1 and result.till == 3000 and result.election == Election()

  var weather_dice = dice(seed, :weather, 1), town_dice = dice(seed, :old_campaigns, 1)
  var offer_dice = dice(seed, :offers, 1), book = Book()
  book.renew_offers(edit offer_dice, 1, 3)
  Game {
    seed,
    day: 1,
    till: opening_till,
    town: rivals.old_town(edit town_dice),
    book,
    cart: Cart(),
    election: Election(),
    nights: roll_weather(edit weather_dice, polling_day - 1),
  }
}

pub fn Game.ending(self) -> Ending? {
  // A debt is bankruptcy, even on polling day.
  claim (result is some(:bankrupt)) == (@till < 0)
  claim (result is none) == (@till >= 0 and @day < 30)

  if @till < 0 { :bankrupt } else if @day == polling_day { :polling_day } else { none }
}

// The weather of tonight and the two nights after, as far as the month goes.
pub fn Game.forecast(self) -> List<Weather> {
  claim result.size == min(3, polling_day - @day)

  copy @nights[@day - 1..].first_items(3)
}

pub fn Game.tonights_weather(self) -> Weather {
  claim result == @forecast()[0]

  @nights[@day - 1]
}

// The walls as the player's crew will leave them tonight, before anyone else comes by.
pub fn Game.planned_town(self) -> Town {
  claim every site: Site {
    is_work_done(@town.wall(site), result.wall(site), site, @cart.jobs)
  }

  claim if @cart.jobs.is_empty() { result == @town }

  // Posts do nothing to the sheets that they go over.
  claim every site: Site {
    if not tears_at(@cart.jobs, site) {
      @town.wall(site).sheets.is_prefix_of(result.wall(site).sheets)
    }
  }

  var town = @town
  @cart.do_jobs(edit town)
  town
}

pub fn Game.accept(edit self, client: Client) -> Contract {
  claim if fails { self == old self }
  claim if succeeds {
    result.client == client
      and (old @book).offers.has(result)
      and @book.signed == (old @book).signed + [result]
  }

  claim @cart == old @cart

  @book.accept(client)
}

pub fn Game.post(edit self, site: Site, placement: Placement, paste: Paste) {
  require placement.poster.crew is :player
  claim if fails { self == old self }
  claim if succeeds {
    @cart.jobs == old @cart.jobs + [:post(site, placement, paste)] and @cart.price(@day) <= @till
  }

  claim @book == old @book

  client = placement.poster.client
  if @book.contract_for(client) is none { fail Refusal.no_contract(client) }
  if not placement.fits() { fail Refusal.off_the_wall(placement) }
  @cart.add(:post(site, placement, paste), @day, @till)
}

// Has the crew tear down the sheet that shows at a spot.
pub fn Game.tear(edit self, site: Site, spot: Spot) {
  claim if fails { self == old self }
  claim if succeeds {
    (old self).planned_town().wall(site).top_at(spot) is some(id)
      and @cart.jobs == old @cart.jobs + [:tear(site, id)]
  }

  claim @book == old @book

  id = @planned_town().wall(site).top_at(spot) else fail Refusal.bare_brick
  @cart.add(:tear(site, id), @day, @till)
}

pub fn Game.undo(edit self) -> Job? {
  claim @book == old @book

  @cart.undo()
}

pub fn Game.clients(self) -> List<Client> { @book.signed.map(contract => contract.client) }

// The player's crew goes out first, then the rivals, then the rain falls.
pub fn Game.tonight(self) -> Night {
  require @day < polling_day
  claim result.dusk == @planned_town()

  // The rivals paste their usual sheets and the Snipes' revenge, and harm no sheet.
  claim rivals.is_pasted_over(result.dusk, result.midnight)
  claim every crew: Crew {
    result.midnight.sheets_by(crew)
      == result.dusk.sheets_by(crew)
        + rivals.nightly_sheets(crew, @day + 1)
        + if crew is :snipe { result.revenges } else { 0 }
  }

  claim result.revenges <= rivals.insults(@town, result.dusk)

  // The weather is as forecast, and falls once on every wall.
  claim result.weather == @tonights_weather()
  claim every site: Site {
    is_rained_on(result.midnight.wall(site), result.dawn.wall(site), result.weather)
  }

  claim every site: Site { result.dawn.wall(site).keeps_sheets_of(@town.wall(site)) }

  tomorrow = @day + 1
  dusk = @planned_town()
  insults = rivals.insults(@town, dusk)
  var midnight = copy dusk, rival_dice = dice(@seed, :rivals, tomorrow), revenges = 0
  rivals.make_rounds(edit rival_dice, edit midnight, tomorrow)
  while revenges < insults and rivals.take_revenge(edit rival_dice, edit midnight, @clients()) {
    revenges += 1
  }

  weather = @tonights_weather()
  dawn = town_after_rain(midnight, weather)
  Night { dusk, midnight, dawn, weather, revenges }
}

// The crowds come after the night's work and weather, and the money is settled on what they read.
pub fn Game.pass_night(edit self) -> Morning {
  require @ending() is none
  claim @till == old @till + result.account.balance()
  claim result.account.wages == 300
  claim result.account.materials == (old @cart).price(old @day) and @cart.jobs.is_empty()

  // The morning's walls are those of dawn, and no sheet on them has been moved or reprinted.
  claim @day == old @day + 1 and @town == (old self).tonight().dawn
  claim every site: Site { @town.wall(site).keeps_sheets_of((old @town).wall(site)) }

  // The forecast is never wrong, whether for tonight or for the nights after.
  claim result.news.weather == (old self).tonights_weather()
  claim (old self).forecast()[1..].is_prefix_of(@forecast())

  // A wall only pays if the name shows there as the player sees it in the morning.
  claim every earned in result.account.earnings { is_earned(earned, @town) }

  // Every contract is paid once, on its own terms, for all that the morning's crowds could read.
  claim result.account.earnings.size == (old @book).signed.size
  claim every at, contract in (old @book).signed {
    result.account.earnings[at] == earnings(@town, @day, contract)
      and is_paid_in_full(result.account.earnings[at], @town, @day, contract)
  }

  // Each promise gains its readers. Its stake is settled on its last morning, and then it's gone.
  claim @book.signed.size + result.account.closed.size == (old @book).signed.size
  claim every at, contract in (old @book).signed {
    any credited in if contract.last_day <= @day { result.account.closed } else { @book.signed } {
      is_credited(contract, credited, result.account.earnings[at])
    }
  }

  // The election counts what the same crowds read, and notes what each candidate has paid.
  claim @election.standings.size == (old @election).standings.size
  claim every at, before in (old @election).standings {
    after = @election.standings[at]
    after.candidate == before.candidate
      and after.readers == before.readers + readers_in_town(before.candidate, @town, @day)
      and after.paid == before.paid + paid_by(before.candidate, result.account.earnings)
  }

  // The winner pays all of that again on polling day, and there are no thanks before.
  claim if @day == polling_day {
    any winner in @election.standings {
      @election.is_leader(winner) and result.account.gratuity == winner.paid
    }
  } else {
    result.account.gratuity == 0
  }

  night = @tonight()
  materials = @cart.price(@day)
  news = gather_news(night.dusk, night.dawn, @clients(), night.weather, night.revenges)
  @cart = Cart()
  @town = night.dawn
  @day += 1

  account = settle(edit @book, edit @election, @town, @day, materials)
  @till += account.balance()

  var offer_dice = dice(@seed, :offers, @day)
  @book.renew_offers(edit offer_dice, @day, 2)
  Morning { news, account }
}
