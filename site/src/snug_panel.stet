// The smallest box that holds the goods, and how its price compares.
import ./buttons { UseBoxButton }
import ./carriers { titles }
import ./goods { Goods }
import ./parcel { Parcel }
import ./saved
import ./snug { price_snug }
import ./units { Usd, dollars }

pub view SnugPanel(parcel: Parcel, goods: Goods) {
  priced = price_snug(saved.rates, parcel)

  <div class="snug">
    <div>
      <h2 class="eyebrow">"The snug box"</h2>
      <p class="snug-sides">{goods.snug_box_text()}</p>
    </div>
    <p class="snug-price">
      if priced is some(snug) {
        <b>{dollars(snug.bill)}</b>
        " with {titles(snug.carriers)}{difference(snug.saving)}."
      } else {
        "No carrier takes it."
      }
    </p>
    if priced is some(snug) and snug.is_offered { <UseBoxButton box={snug.box}/> }
  </div>
}

fn difference(saving: Usd?) -> Text {
  amount = saving else return ""
  if amount == 0 { return ", the same as now" }
  if amount > 0 { ", which saves {dollars(amount)}" } else { ", which is {dollars(-amount)} more" }
}
