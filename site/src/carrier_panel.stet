// A panel for each carrier, side by side and always in the same order.
import icons { Icon }
import ./carriers { Carrier }
import ./obstacle { Obstacle }
import ./offers { describe_cut }
import ./own_trim { OwnTrim, find_own_trim }
import ./parcel { Carton, Parcel }
import ./pricing { price }
import ./rate_card { RateCard }
import ./rate_editor { RateEditor }
import ./rulers { Rulers }
import ./saved
import ./units { Usd, dollars }
import ./working { Working }

pub view CarrierPanels(parcel: Parcel) {
  <div class="carriers">
    for carrier in Carrier.all { <CarrierPanel carrier={carrier} parcel={parcel}/> }
  </div>
}

view CarrierPanel(carrier: Carrier, parcel: Parcel) {
  var is_editing = false
  live card = saved.rates.card(carrier)
  live is_cheapest = saved.rates.cheapest(parcel).has(carrier)
  live own_trim = find_own_trim(@card, parcel, saved.step)

  <article
    class="paper"
    class.cheapest={@is_cheapest}
    data-carrier={carrier}
    aria-label={carrier.title}
  >
    <header>
      <span class="logo"><Logo carrier={carrier}/></span>
      <div class="name">
        <h2>{carrier.title}</h2>
        <small class="muted">{carrier.motto}</small>
      </div>
      <Standing offered={price(@card, parcel)} parcel={parcel} is_cheapest={@is_cheapest}/>
      <OwnTrimLine own={@own_trim} box={parcel.box}/>
    </header>
    <section>
      <h3 class="eyebrow">"Against the limits"</h3>
      <Rulers card={@card} parcel={parcel}/>
    </section>
    <section>
      <h3 class="eyebrow">"Worked out in this order"</h3>
      <Working card={@card} parcel={parcel}/>
    </section>
    <footer>
      <button
        class="small"
        aria-label="Edit rates for {carrier.title}"
        on.click={@is_editing = true}
      >
        <Icon name={icons.pencil}/>"Edit rates"
      </button>
      if saved.rates.edited.has(carrier) { <span class="badge">"Edited"</span> }
    </footer>
  </article>
  if @is_editing {
    <RateEditor carrier={carrier} on.close={@is_editing = false}/>
  }
}

view Logo(carrier: Carrier) {
  match carrier {
    :magpie => <Icon name={icons.bird}/>
    :jackrabbit => <Icon name={icons.rabbit}/>
    :tortoise => <Icon name={icons.turtle}/>
  }
}

view Standing(offered: Usd?, parcel: Parcel, is_cheapest: Bool) {
  <p class="standing">
    if offered is some(total) and saved.rates.bill(parcel) is some(bill) {
      <strong>{dollars(total)}</strong>
      <span class="rank">
        if is_cheapest { "Cheapest" } else { "{dollars(total - bill)} more" }
      </span>
    } else {
      <strong class="refused">"Refused"</strong>
    }
  </p>
}

view OwnTrimLine(own: OwnTrim, box: Carton) {
  <p class="own-trim">
    match own {
      :found(trim) => {
        <b>{dollars(trim.price)}</b>
        " with {describe_cut(trim.cut, box.side(trim.edge))}"
      }
      :missing(obstacle) => "{why_no_own_trim(obstacle)}"
    }
  </p>
}

table why_no_own_trim(obstacle: Obstacle) -> Str {
  :goods_and_step => "Your goods allow only a finer cut"
  :goods          => "Your goods rule out a trim"
  :step           => "Only a finer cut helps"
  :neither        => "No trim to one side helps"
}
