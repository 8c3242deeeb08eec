// The answer that the seller came for: who's cheapest, and how little would make it cheaper.
import icons { Icon }
import ./box_picture { BoxPicture }
import ./buttons { TrimButton }
import ./carriers { titles }
import ./cut_step { CutStep }
import ./desk
import ./no_trim { why_none }
import ./offers { Offer, steepest_later }
import ./parcel { Parcel }
import ./saved
import ./snug_panel { SnugPanel }
import ./units { dollars }

pub view Verdict(parcel: Parcel, offers: [Offer]) {
  <section id="verdict" class="verdict paper" aria-label="Cheapest price" tabindex="-1">
    <div class="words">
      <Cheapest parcel={parcel}/>
      <ResizingSoFar/>
      <Tip parcel={parcel} offers={offers}/>
      if parcel.goods is some(goods) { <SnugPanel parcel={parcel} goods={goods}/> }
    </div>
    <BoxPicture box={parcel.box} goods={parcel.goods} trim={offers.first()?.trim}/>
  </section>
}

view Cheapest(parcel: Parcel) {
  live winners = saved.rates.cheapest(parcel)

  <div class="answer" role="status">
    if saved.rates.bill(parcel) is some(bill) {
      <h2 class="eyebrow">
        if @winners.size > 1 { "Tied for cheapest" } else { "Cheapest" }
      </h2>
      <p>
        <strong class="bill">{dollars(bill)}</strong>
        " with "
        <b class="winner">{titles(@winners)}</b>
      </p>
    } else {
      <h2 class="eyebrow">"Over the limits"</h2>
      <p class="nobody">"No carrier takes this parcel."</p>
    }
    if not parcel.holds_goods() {
      <p class="too-small">
        <Icon name={icons.triangle_alert}/>"This box is too small for your goods and their padding."
      </p>
    }
  </div>
}

view ResizingSoFar() {
  if desk.before_resizing?.parcel() is some(whole) {
    was = saved.rates.bill(whole).map(bill => dollars(bill)) else "refused"
    <p class="so-far">
      <span>"It was {was} at {whole.box.text()}."</span>
      " "
      <button class="link" on.click={desk.undo_resizing()}>"Undo trims"</button>
    </p>
  }
}

// The choice of step stays drawn, so it keeps the focus when it makes the trim come or go.
view Tip(parcel: Parcel, offers: [Offer]) {
  <div class="tip" class.no-trim={offers.is_empty()}>
    <header>
      <h2 class="eyebrow">
        if offers.is_empty() { "No trim helps" } else { "Smallest trim that helps" }
      </h2>
      <StepChoice/>
    </header>
    if offers.first() is some(offer) {
      <SmallestTrim offer={offer} steeper={steepest_later(offers)}/>
    } else {
      <p>{why_none(saved.rates, parcel, saved.step).text()}</p>
    }
  </div>
}

view StepChoice() {
  <label class="cut-step">
    "Cut in steps of"
    <select value={saved.step} on.change={saved.choose_step(value)}>
      for step in CutStep.all {
        <option value={step.name}>{step.label}</option>
      }
    </select>
  </label>
}

view SmallestTrim(offer: Offer, steeper: Offer?) {
  <p class="headline">"Take {offer.instruction()} and {outcome(offer)}."</p>
  <p class="why">"{offer.carrier.title} {offer.reason}, so you pay {dollars(offer.trim.price)}."</p>
  <TrimButton trim={offer.trim} class="primary">
    <Icon name={icons.scissors}/>"Try this trim"
  </TrimButton>
  if steeper is some(deeper) {
    <p class="deeper">
      <span>"Or take {deeper.instruction()} and " <b>{outcome(deeper)}</b> "."</span>
      " "
      <TrimButton trim={deeper.trim} class="link">"Try that"</TrimButton>
    </p>
  }
}

fn outcome(offer: Offer) -> Text {
  if offer.saving is some(saving) {
    "save {dollars(saving)}"
  } else {
    "ship it for {dollars(offer.trim.price)}"
  }
}
