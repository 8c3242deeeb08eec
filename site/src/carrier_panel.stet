// A panel for each carrier, side by side and always in the same order.
import icons { Icon }
import ./carriers { Carrier }
import ./desk
import ./parcel { Parcel }
import ./pricing { price }
import ./rate_card { RateCard }
import ./rate_editor { RateEditor }
import ./rulers { Rulers }
import ./trimming { goods_rule_out_trims, smallest_trim, step_rules_out_trims }
import ./units { Usd, dollars, inches }
import ./working { Working }

pub view CarrierPanels(parcel: Parcel) {
  <div class="carriers">
    for carrier in Carrier.all { <CarrierPanel carrier={carrier} parcel={parcel}/> }
  </div>
}

view CarrierPanel(carrier: Carrier, parcel: Parcel) {
  var is_editing = false
  live card = desk.rates.card(carrier)
  live is_cheapest = desk.rates.cheapest(parcel).has(carrier)

  <article
    class="paper"
    class.cheapest={@is_cheapest}
    data-carrier={carrier}
    aria-label={carrier.title}
  >
    <header>
      <span class="logo"><Logo carrier={carrier}/></span>
      <div class="name">
        <h2>{carrier.title}</h2>
        <small class="muted">{carrier.motto}</small>
      </div>
      <Standing offered={price(@card, parcel)} parcel={parcel} is_cheapest={@is_cheapest}/>
      <OwnTrim card={@card} parcel={parcel}/>
    </header>
    <section>
      <h3 class="eyebrow">"Against the limits"</h3>
      <Rulers card={@card} parcel={parcel}/>
    </section>
    <section>
      <h3 class="eyebrow">"Worked out in this order"</h3>
      <Working card={@card} parcel={parcel}/>
    </section>
    <footer>
      <button
        class="small"
        aria-label="Edit rates for {carrier.title}"
        on.click={@is_editing = true}
      >
        <Icon name={icons.pencil}/>"Edit rates"
      </button>
      if desk.rates.edited.has(carrier) { <span class="badge">"Edited"</span> }
    </footer>
  </article>
  if @is_editing {
    <RateEditor carrier={carrier} on.close={@is_editing = false}/>
  }
}

view Logo(carrier: Carrier) {
  match carrier {
    :magpie => <Icon name={icons.bird}/>
    :jackrabbit => <Icon name={icons.rabbit}/>
    :tortoise => <Icon name={icons.turtle}/>
  }
}

view Standing(offered: Usd?, parcel: Parcel, is_cheapest: Bool) {
  <p class="standing">
    if offered is some(total) and desk.rates.bill(parcel) is some(bill) {
      <strong>{dollars(total)}</strong>
      <span class="rank">
        if is_cheapest { "Cheapest" } else { "{dollars(total - bill)} more" }
      </span>
    } else {
      <strong class="refused">"Refused"</strong>
    }
  </p>
}

// The smallest trim for a seller who has to use this carrier, whether or not it's the cheapest.
view OwnTrim(card: RateCard, parcel: Parcel) {
  <p class="own-trim">
    if smallest_trim([card], parcel, desk.step, price(card, parcel)) is some(trim) {
      side = parcel.box.side(trim.edge)
      <b>{dollars(trim.price)}</b>
      " with {inches(trim.cut)} off the {inches(side)} side"
    } else {
      lacks_room = goods_rule_out_trims([card], parcel, desk.step)
      "{why_no_own_trim(lacks_room, step_rules_out_trims([card], parcel, desk.step))}"
    }
  </p>
}

table why_no_own_trim(lacks_room: Bool, needs_finer_step: Bool) -> Str {
  true  | true  => "Your goods allow only a finer cut"
  true  | false => "Your goods rule out a trim"
  false | true  => "Only a finer cut helps"
  false | false => "No trim to one side helps"
}
