import ./helpers { lamp, sized }
import ./rate_card { ZoneRate, Divisor, SizeRule }

fn summary(offer: Offer) -> Text { "{offer.instruction()}: {offer.carrier.name} {offer.reason}" }

test "an offer names the carrier that's cheapest afterward, and saves against today's bill" {
  offer = find_offers(Rates {}, lamp)[0]
  expect summary(offer)
    == "0.2 in off the 22.2 in side: magpie drops its length fee and bills 0.25 lb less"
  expect offer.saving == 3.73
}

test "a deeper cut is pointed out only when the price falls further there" {
  bicycle = find_offers(Rates {}, sized(54, 9, 30, weight: 34))
  expect steepest_later(bicycle).map(offer => summary(offer))
    == "1 in off the 9 in side: tortoise drops its girth fee and bills 7 lb less"
  expect steepest_later(find_offers(Rates {}, lamp)) is none
  expect steepest_later([]) is none
}

test "there's a reason when no trim helps" {
  expect why_none(Rates {}, sized(9, 9, 9, weight: 151)).contains("too heavy")
  expect why_none(Rates {}, sized(200, 200, 9, weight: 150)).contains("more than one side")
  expect why_none(Rates {}, sized(9, 9, 9, weight: 30)).contains("actual weight")
  expect why_none(Rates {}, sized(3, 3, 3, weight: 0.1)).contains("No cut")
}

test "every offer saves something and has a reason, however a card is edited" (
  carrier: Carrier,
  rate: ZoneRate,
  divisor: Divisor,
  length: SizeRule,
  girth: SizeRule,
  parcel: Parcel,
) {
  var rates = Rates {}
  zones = List.filled(5, rate)
  rates.set_card(carrier, RateCard { ..carrier.standard_card(), zones, divisor, length, girth })
  for offer in find_offers(rates, parcel) {
    expect not offer.reason.is_empty()
    if offer.saving is some(saving) { expect saving > 0 }
  }
}
