// The orders that a test has drawn for it, and how to play them.
import ./cart { Paste }
import ./game { Game }
import ./picture { spot_name }
import ./samples { AnyPlacement }
import ./session { answer }
import ./town { Site }

pub type OrderKind = post | tear | undo

// `pick` chooses among the clients who are signed. A tear is at the corner of `place`.
pub data Order { kind: OrderKind, pick: u8, site: Site, place: AnyPlacement, paste: Paste }

// For the tests that want the paper to pile up.
pub type PostOrTear = Order where it.kind is not :undo

fn typed(order: Order, game: Game) -> Text {
  (signed, place) = (game.book.signed, order.place)
  client = if signed.is_empty() {
    place.client
  } else {
    signed[Int(order.pick) % signed.size].client
  }

  at = "{order.site.name} {spot_name(place.placement().corner)}"
  match order.kind {
    :post => "post {client.name} {at} {place.format.name} {order.paste.name}"
    :tear => "tear {at}"
    :undo => "undo"
  }
}

// Types the order and returns the reply, which may be a refusal.
pub fn play(edit game: Game, order: Order) -> List<Text> {
  answer(edit game, typed(order, game)).lines
}

pub fn try_first_offer(edit game: Game) {
  if game.book.offers.first() is some(offer) { _ = answer(edit game, "accept {offer.client.name}") }
}

pub fn sign_and_play(edit game: Game, order: Order) {
  try_first_offer(edit game)
  _ = play(edit game, order)
}
