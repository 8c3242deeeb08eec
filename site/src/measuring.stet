// How a carrier sees a parcel: its rounded sides, its girth, its billable weight, and which limits
// it's over.
import ./parcel { Carton, Edge, Parcel }
import ./rate_card { GirthStyle, RateCard, SideStep }
import ./rounding { steps_up }
import ./units { Inches, Pounds, Side }

pub type Limit = length | girth | weight

pub data Measured { box: Carton, girth: Inches, size_weight: Pounds, billable: Pounds }

pub fn measure(card: RateCard, parcel: Parcel) -> Measured {
  spec step = card.weight_step.size.units
  spec billed = result.billable.units

  claim every edge: Edge {
    is_rounded_up(parcel.box.side(edge), result.box.side(edge), card.side_step)
  }

  claim result.girth.units == stated_girth(card, result.box)

  // The weight by size is the first hundredth of a pound that covers the volume.
  claim covers_size(result.size_weight.units, result.box, card.divisor)
  claim not covers_size(result.size_weight.units - 1, result.box, card.divisor)

  // The billable weight is the first step that covers both the actual weight and the size.
  claim billed % step == 0
  claim covers(billed, parcel.weight, result.box, card.divisor)
  claim not covers(billed - step, parcel.weight, result.box, card.divisor)

  box = rounded_box(parcel.box, card.side_step)

  // Every weight step is a whole number of hundredths, so rounding up here can't change the next.
  size_weight = Pounds.units(steps_up(volume(box), card.divisor * 10_000))
  greater = max(size_weight, parcel.weight)
  billable = card.weight_step.size * steps_up(greater.units, card.weight_step.size.units)
  Measured { box, girth: girth(box, card.girth_style), size_weight, billable }
}

spec fn is_rounded_up(side: Side, rounded: Side, step: SideStep) -> Bool {
  side <= rounded < side + step.size and rounded.units % step.size.units == 0
}

spec fn stated_girth(card: RateCard, box: Carton) -> Int {
  added = if card.girth_style is :with_length { box.length.units } else { 0 }
  added + 2 * box.width.units + 2 * box.height.units
}

spec fn covers(hundredths: Int, weight: Pounds, box: Carton, divisor: Int) -> Bool {
  hundredths >= weight.units and covers_size(hundredths, box, divisor)
}

spec fn covers_size(hundredths: Int, box: Carton, divisor: Int) -> Bool {
  hundredths * divisor * 10_000 >= box.length.units * box.width.units * box.height.units
}

pub fn rounded_box(box: Carton, step: SideStep) -> Carton {
  Carton {
    length: rounded_side(box.length, step),
    width: rounded_side(box.width, step),
    height: rounded_side(box.height, step),
  }
}

fn rounded_side(side: Side, step: SideStep) -> Side {
  step.size * steps_up(side.units, step.size.units)
}

// In millionths of a cubic inch, which is exact.
pub fn volume(box: Carton) -> Int { box.length.units * box.width.units * box.height.units }

fn girth(box: Carton, style: GirthStyle) -> Inches {
  around = (box.width + box.height) * 2
  match style {
    :around => around
    :with_length => around + box.length
  }
}

pub fn is_over(card: RateCard, parcel: Parcel, limit: Limit) -> Bool {
  // The page gives these as the reasons for a refusal, so each has to answer to its own name.
  spec rounded = measure(card, parcel).box
  claim if limit is :length { result == (rounded.length > card.length.limit) }
  claim if limit is :girth {
    result == (stated_girth(card, rounded) > card.girth.limit.units)
  }

  claim if limit is :weight { result == (parcel.weight > card.max_weight) }

  box = rounded_box(parcel.box, card.side_step)
  match limit {
    :length => box.length > card.length.limit
    :girth => girth(box, card.girth_style) > card.girth.limit
    :weight => parcel.weight > card.max_weight
  }
}

pub fn accepts(card: RateCard, parcel: Parcel) -> Bool {
  // Rounding never lets through a parcel that's really too large.
  claim if result { really_fits(card, parcel) }
  claim result == really_fits(card, Parcel { ..parcel, box: measure(card, parcel).box })

  not (is_over(card, parcel, :length)
    or is_over(card, parcel, :girth)
    or is_over(card, parcel, :weight))
}

// The limits, said of the parcel as it was typed, and without the code that applies them.
pub spec fn really_fits(card: RateCard, parcel: Parcel) -> Bool {
  parcel.weight <= card.max_weight
    and parcel.box.length <= card.length.limit
    and stated_girth(card, parcel.box) <= card.girth.limit.units
}
