// The rate cards that are in force, and which of them is cheapest for a parcel.
import json { Json }
import ./carriers { Carrier }
import ./measuring { accepts, really_fits }
import ./parcel { Parcel }
import ./pricing { price }
import ./rate_card { RateCard }
import ./units { Usd }

pub data Rates { edited: Map<Carrier, RateCard> = Map() }
Rates is Json

pub fn Rates.card(self, carrier: Carrier) -> RateCard {
  @edited.get(carrier) else carrier.standard_card()
}

pub fn Rates.set_card(edit self, carrier: Carrier, card: RateCard) {
  claim @card(carrier) == card
  claim every other: Carrier { other == carrier or @card(other) == old @card(other) }

  if card == carrier.standard_card() {
    _ = @edited.swap_remove(carrier)
  } else {
    @edited[carrier] = card
  }
}

pub fn Rates.cards(self) -> List<RateCard> { Carrier.all.map(carrier => @card(carrier)) }

// What the seller pays, or none if no carrier takes the parcel.
pub fn Rates.bill(self, parcel: Parcel) -> Usd? {
  claim every carrier: Carrier { not is_lower(price(@card(carrier), parcel), result) }
  claim result is none or any carrier: Carrier { price(@card(carrier), parcel) == result }

  lowest_price(@cards(), parcel)
}

// Every carrier that has the lowest price, since there may be a tie.
pub fn Rates.cheapest(self, parcel: Parcel) -> List<Carrier> {
  claim every named in result {
    accepts(@card(named), parcel) and really_fits(@card(named), parcel)
  }

  claim every carrier: Carrier {
    offered = price(@card(carrier), parcel)
    result.has(carrier) == (offered is not none and offered == @bill(parcel))
  }

  lowest = @bill(parcel) else return []
  Carrier.all.filter(carrier => price(@card(carrier), parcel) == lowest)
}

pub fn lowest_price(cards: [RateCard], parcel: Parcel) -> Usd? {
  claim never panics
  claim terminates
  claim every card in cards { not is_lower(price(card, parcel), result) }
  claim result is none or any card in cards { price(card, parcel) == result }

  var lowest: Usd? = none
  for card in cards {
    offered = price(card, parcel)
    if is_lower(offered, lowest) { lowest = offered }
  }

  lowest
}

// Compares two prices, where none is a refusal. Any price is lower than a refusal.
pub fn is_lower(offered: Usd?, than: Usd?) -> Bool {
  // The claims about cheapness are all worded through this, so it's pinned down here.
  claim result == match (offered, than) {
    (some(a), some(b)) => a.units < b.units
    (some(_), none) => true
    (none, _) => false
  }

  amount = offered else return false
  amount < (than else return true)
}
