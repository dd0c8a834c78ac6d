// What the player is told when a line can't be carried out. Each list is for one kind of failure.
import ./cart { Shortage }
import ./commands { Mistake }
import ./contracts { NoDeal }
import ./game { Refusal }
import ./picture { spot_name }
import ./poster { Spot }
import ./town { Site }
import ./wall { wall_height, wall_width }

pub fn mistake_text(mistake: Mistake) -> Text {
  walls = Site.all.map(site => site.name).join(", ")
  match mistake {
    :unknown_verb => "The crew looks blank. Try \"help\"."
    :usage(verb) => "Say it like this: {verb.usage}"
    :unknown_client => "There's no such client. \"contracts\" lists yours, and today's offers."
    :unknown_wall => "The walls are {walls}."
    :unknown_subject => "Name a client, or a wall: {walls}."
    :bad_spot => "A spot is a row from A to I and a column from 1 to 36, such as d12."
  }
}

pub fn refusal_text(refusal: Refusal) -> Text {
  match refusal {
    :no_contract(client) => "You have no contract with {client.title}."
    :bare_brick => "There's only brick there."
    :off_the_wall(placement) => {
      format = placement.poster.format
      last = spot_name(Spot { column: wall_width - format.width, row: wall_height - format.height })
      "That would hang off the wall. A {format.name} poster can start from A1 to {last}."
    }
  }
}

pub fn no_deal_text(no_deal: NoDeal) -> Text {
  match no_deal {
    :no_offer(client) => "There's no offer from {client.title} on the table."
    :already_serving(client) => "One candidate at a time, and you're working for {client.title}."
  }
}

pub table shortage_text(shortage: Shortage) -> Str {
  :paper => "There isn't enough paper left on the cart for that."
  :paste => "There isn't enough paste left on the cart for that."
  :time  => "The crew only has time to tear down one sheet a night."
  :money => "There isn't enough in the till to pay for that."
}
