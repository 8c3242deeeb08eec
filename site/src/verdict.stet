// The answer that the seller came for: who's cheapest, and at what price.
import ./desk
import ./units { dollars }

pub view Verdict() {
  live names = desk.rates.cheapest(desk.parcel).map(carrier => Text(carrier.title))

  <section class="verdict paper" aria-label="Cheapest price">
    <div class="answer" role="status">
      if desk.rates.bill(desk.parcel) is some(bill) {
        <h2 class="eyebrow">
          if @names.size > 1 { "Tied for cheapest" } else { "Cheapest" }
        </h2>
        <p>
          <strong class="bill">{dollars(bill)}</strong>
          " with "
          <b class="winner">{@names.join(" or ")}</b>
        </p>
      } else {
        <h2 class="eyebrow">"Over the limits"</h2>
        <p class="nobody">"No carrier takes this parcel."</p>
      }
    </div>
  </section>
}
