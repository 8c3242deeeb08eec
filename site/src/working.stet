// Shows a carrier's working, a step at a time, from the box's sides down to the total.
import ./measuring { Limit, Measured, is_over, measure, volume }
import ./parcel { Carton, Parcel }
import ./pricing { ChargeKind, Quote, quote }
import ./rate_card { RateCard }
import ./units { Pounds, dollars, inches, plain, pounds }

pub view Working(card: RateCard, parcel: Parcel) {
  live measured = measure(card, parcel)
  live greater = max(@measured.size_weight, parcel.weight)

  <ol>
    <li>
      <h4>"Take each side {card.side_step.label}"</h4>
      <p class="sides">{@measured.box.text()}</p>
    </li>
    <li>
      <h4>"Divide {cubic_inches(@measured.box)} by {card.divisor}"</h4>
      <WeightBar label="By size" weight={@measured.size_weight} greater={@greater}/>
      <WeightBar label="Actual" weight={parcel.weight} greater={@greater}/>
    </li>
    <li>
      <h4>"Round the greater {card.weight_step.label}"</h4>
      <p class="billable">"{pounds(@measured.billable)} billable"</p>
    </li>
    <li>
      if quote(card, parcel) is some(found) {
        <h4>"Round {card.money_rounding.label}"</h4>
        <Receipt found={found} card={card} parcel={parcel} measured={@measured}/>
      } else {
        <h4>"There's no price"</h4>
        for limit in Limit.all if is_over(card, parcel, limit) {
          <p class="reason">"It's over the {limit.name} limit."</p>
        }
      }
    </li>
  </ol>
}

type CubicInches = Decimal(2)

// The volume is rounded only to be shown, and the weight comes from the exact one.
fn cubic_inches(box: Carton) -> Text {
  "{plain(CubicInches.units(volume(box).ceil_div(10_000)))} cubic inches"
}

view WeightBar(label: Str, weight: Pounds, greater: Pounds) {
  <p class="weighing" class.greater={weight == greater}>
    <span>{label}</span>
    <span class="bar" style.width="{weight.units * 100 / greater.units}%"></span>
    <span class="figure">{pounds(weight)}</span>
  </p>
}

view Receipt(found: Quote, card: RateCard, parcel: Parcel, measured: Measured) {
  <dl>
    for charge in found.listed() {
      (name, basis) = describe(charge.kind, card, parcel, measured)
      <div class="charge">
        <dt>"{name} " <small class="muted">{basis}</small></dt>
        <dd>{dollars(charge.amount)}</dd>
      </div>
    }
    <div class="total"><dt>"Total"</dt><dd>{dollars(found.total)}</dd></div>
  </dl>
}

// A charge's name, and what it's based on.
fn describe(kind: ChargeKind, card: RateCard, parcel: Parcel, measured: Measured) -> (Text, Text) {
  per_pound = card.rate(parcel.zone).per_pound
  match kind {
    :base => ("Base", "zone {parcel.zone.number()}")
    :weight => ("Weight", "{pounds(measured.billable)} × {dollars(per_pound)}")
    :length_fee => ("Length fee", "over {inches(card.length.fee_over)}")
    :girth_fee => ("Girth fee", "over {inches(card.girth.fee_over)}")
    :fuel => ("Fuel", "{plain(card.fuel)}% of the above")
    :rounding => ("Rounding", "of the total")
  }
}
