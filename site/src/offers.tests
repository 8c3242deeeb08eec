import random
import ./helpers { edited_card, jackrabbit, lamp, magpie, ordinary_parcel, sized }
import ./rate_card { ZoneRate, Divisor, SizeRule }

fn summary(offer: Offer) -> Text { "{offer.instruction()}: {offer.carrier.name} {offer.reason}" }

test "an offer names the carrier that's cheapest afterward, and saves against today's bill" {
  offer = find_offers(Rates {}, lamp, :hundredth)[0]
  expect summary(offer)
    == "0.2 in off the 22.2 in side: magpie drops its length fee and bills 0.25 lb less"
  expect offer.saving == 3.73
}

test "a deeper cut is pointed out only when the price falls further there" {
  bicycle = find_offers(Rates {}, sized(54, 9, 30, weight: 34), :hundredth)
  expect steepest_later(bicycle).map(offer => summary(offer))
    == "1 in off the 9 in side: tortoise drops its girth fee and bills 7 lb less"
  expect steepest_later(find_offers(Rates {}, lamp, :hundredth)) is none
  expect steepest_later([]) is none
}

test "a reason names just what changes on the carrier's quote" {
  expect reason(magpie, sized(43, 4, 4), sized(42, 4, 4)) == "now takes it"

  // These are billed by their actual weight, before and after.
  expect reason(magpie, sized(23, 13, 13, weight: 40), sized(22, 13, 13, weight: 40))
    == "drops its length fee"
  expect reason(magpie, sized(22, 14, 13, weight: 40), sized(22, 13, 13, weight: 40))
    == "drops its girth fee"

  // Both fees stay, and 35.5 pounds become 34.25.
  expect reason(magpie, sized(30, 14, 14), sized(29, 14, 14)) == "bills 1.25 lb less"

  // Length + girth goes from 107 inches to 105, and 75 pounds become 72.
  expect reason(jackrabbit, sized(49, 15, 14), sized(47, 15, 14))
    == "drops its length fee and drops its girth fee and bills 3 lb less"
}

// Which of these prices is pointed out, when they're offered in place of a $20 bill.
fn pointed_out(prices: [Usd]) -> Usd? {
  example = find_offers(Rates {}, lamp, :hundredth)[0]
  offers = prices.map(lower => Offer {
    ..example,
    trim: Trim { ..example.trim, price: lower },
    saving: 20 - lower,
  })

  steepest_later(offers)?.trim.price
}

test "a later fall has to beat a dollar, the first saving and each fall before it" {
  expect pointed_out([19.90, 18.90]) is none and pointed_out([19.90, 18.89]) == 18.89
  expect pointed_out([17, 14]) is none and pointed_out([17, 13.99]) == 13.99
  expect pointed_out([19.90, 19.10, 18.30]) is none
  expect pointed_out([19, 17, 14, 11, 9]) == 14
}

test "every offer saves something and has a reason, however a card is edited" (
  carrier: Carrier,
  rate: ZoneRate,
  divisor: Divisor,
  length: SizeRule,
  girth: SizeRule,
  parcel: Parcel,
  step: CutStep,
) {
  var rates = Rates {}
  zones = List.filled(5, rate)
  rates.set_card(carrier, RateCard { ..carrier.standard_card(), zones, divisor, length, girth })
  for offer in find_offers(rates, parcel, step) {
    expect not offer.reason.is_empty()
    if offer.saving is some(saving) { expect saving > 0 }
  }
}

test "a reason is true of the carrier that's named, for an ordinary box at any rates" (
  seed: Int,
  step: CutStep,
) {
  var rng = random.new(seed), rates = Rates {}
  for carrier in Carrier.all { rates.set_card(carrier, edited_card(edit rng)) }
  parcel = ordinary_parcel(edit rng)
  for offer in find_offers(rates, parcel, step) {
    card = rates.card(offer.carrier)
    if price(card, parcel) is none {
      expect offer.reason == "now takes it"
      continue
    }

    before = measure(card, parcel)
    after = measure(card, parcel.trimmed(offer.trim.edge, offer.trim.cut))
    expect not offer.reason.is_empty()
    expect offer.reason.contains("length fee")
      == escapes(card.length, before.box.length, after.box.length)
    expect offer.reason.contains("girth fee") == escapes(card.girth, before.girth, after.girth)
    expect offer.reason.contains("lb less") == (after.billable < before.billable)
  }
}

fn escapes(rule: SizeRule, before: Inches, after: Inches) -> Bool {
  rule.fee > 0 and after <= rule.fee_over < before
}
