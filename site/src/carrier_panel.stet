// A panel for each carrier, side by side and always in the same order.
import icons { Icon }
import ./carriers { Carrier }
import ./desk
import ./pricing { price }
import ./rulers { Rulers }
import ./units { Usd, dollars }
import ./working { Working }

pub view CarrierPanels() {
  <div class="carriers">
    for carrier in Carrier.all { <CarrierPanel carrier={carrier}/> }
  </div>
}

view CarrierPanel(carrier: Carrier) {
  live card = desk.rates.card(carrier)
  live is_cheapest = desk.rates.cheapest(desk.parcel).has(carrier)

  <article
    class="paper"
    class.cheapest={@is_cheapest}
    data-carrier={carrier}
    aria-label={carrier.title}
  >
    <header>
      <span class="logo"><Logo carrier={carrier}/></span>
      <div class="name">
        <h2>{carrier.title}</h2>
        <small class="muted">{carrier.motto}</small>
      </div>
      <Standing offered={price(@card, desk.parcel)} is_cheapest={@is_cheapest}/>
    </header>
    <section>
      <h3 class="eyebrow">"Your box against its limits"</h3>
      <Rulers card={@card} parcel={desk.parcel}/>
    </section>
    <section>
      <h3 class="eyebrow">"Worked out in this order"</h3>
      <Working card={@card} parcel={desk.parcel}/>
    </section>
  </article>
}

view Logo(carrier: Carrier) {
  match carrier {
    :magpie => <Icon name={icons.bird}/>
    :jackrabbit => <Icon name={icons.rabbit}/>
    :tortoise => <Icon name={icons.turtle}/>
  }
}

view Standing(offered: Usd?, is_cheapest: Bool) {
  <p class="standing">
    if offered is some(total) and desk.rates.bill(desk.parcel) is some(bill) {
      <strong>{dollars(total)}</strong>
      <span class="rank">
        if is_cheapest { "Cheapest" } else { "{dollars(total - bill)} more" }
      </span>
    } else {
      <strong class="refused">"Refused"</strong>
    }
  </p>
}
