// Prices the snug box, and decides whether it's worth offering.
import ./carriers { Carrier }
import ./entry { Entry }
import ./goods { has_room }
import ./parcel { Carton, Parcel }
import ./rates { Rates, is_lower }
import ./shrinking { smaller_never_raises_the_bill }
import ./units { Usd }

pub data Snug {
  box: Carton,
  bill: Usd,
  carriers: List<Carrier>,
  // This is negative if the snug box costs more, and none if today's box is refused.
  saving: Usd?,
  is_offered: Bool,
}

// Returns none if there are no goods, or nobody takes their snug box.
pub fn price_snug(rates: Rates, parcel: Parcel) -> Snug? {
  claim if result is some(snug) {
    after = Parcel { ..parcel, box: snug.box }
    snug.box == parcel.goods?.snug_box()
      and has_room(snug.box, parcel)
      and snug.bill == rates.bill(after)
      and snug.carriers == rates.cheapest(after)
  }

  claim if result is some(snug) {
    match rates.bill(parcel) {
      some(today) => snug.saving == today - snug.bill
        and snug.is_offered == (snug.bill < today or not has_room(parcel.box, parcel))
      none => snug.saving is none and snug.is_offered
    }
  }

  box = try parcel.goods?.snug_box()
  repacked = Parcel { ..parcel, box }
  (bill, current) = (try rates.bill(repacked), rates.bill(parcel))
  Snug {
    box,
    bill,
    carriers: rates.cheapest(repacked),
    saving: current.map(amount => amount - bill),
    is_offered: is_lower(bill, current) or not parcel.holds_goods(),
  }
}

// If anyone takes a box that holds the goods, the snug box is taken too, and for no more.
pub proof fn no_box_beats_the_snug_one(rates: Rates, parcel: Parcel, box: Carton) {
  require parcel.goods is not none and has_room(box, parcel)
  claim not is_lower(rates.bill(Parcel { ..parcel, box }), price_snug(rates, parcel)?.bill)

  if parcel.goods?.snug_box() is some(snug) {
    smaller_never_raises_the_bill(
      rates.cards(),
      Parcel { ..parcel, box: snug },
      Parcel { ..parcel, box },
    )
  }
}

pub proof fn using_the_snug_box_gets_its_price(rates: Rates, entry: Entry, snug: Snug) {
  require entry.parcel() is some(parcel) and price_snug(rates, parcel) == snug
  claim entry.with_box(snug.box).parcel() is some(after) and rates.bill(after) == snug.bill
}
