// Lists each point at which the bill falls, for a seller who can spare more than the smallest trim.
import extra/data_table { Query }
import ./buttons { TrimButton }
import ./offers { Offer }
import ./parcel { Parcel }
import ./saved
import ./staircase { Staircase }
import ./trimming { look_ahead }
import ./units { dollars, inches }

const rows_per_page = 7

// The offers are already in order of every figure, so there's nothing to sort by.
const columns = [
  data_table.column("cut", "Trim", has_data: false),
  data_table.column("with", "Carrier", has_data: false),
  data_table.column("bill", "Bill", numeric: true, has_data: false),
  data_table.column("saves", "Saves", numeric: true, has_data: false),
  data_table.actions_column("Try", width: 64),
]

pub view DeeperCuts(parcel: Parcel, offers: [Offer]) {
  var query = Query { page_size: rows_per_page }
  live table =
    data_table.table(offers, offer => "{offer.trim.cut}", columns, @query, on.query: @query = value)

  <section class="paper">
    <header>
      <h2>"If you can spare a little more"</h2>
      <p class="muted">
        which = if parcel.goods is none { "each one" } else { "each that your goods allow" }
        "The bill falls in steps. Here's {which}, up to {inches(look_ahead)} past the smallest trim."
        if saved.step is not :hundredth {
          " Cuts are rounded up to a multiple of {saved.step.label}."
        }
      </p>
    </header>
    <Staircase parcel={parcel} bill={saved.rates.bill(parcel)} offers={offers}/>
    <div class="listing">
      <data_table.Table table={@table} label="Trims that lower the bill">
        view cell(offer, field) { <OfferCell offer={offer} field={field}/> }
      </data_table.Table>
      if offers.size > rows_per_page { <data_table.Footer table={@table}/> }
    </div>
  </section>
}

view OfferCell(offer: Offer, field: Str) {
  match field {
    "cut" => "{offer.instruction()}"
    "with" => <span class="carrier" data-carrier={offer.carrier}>{offer.carrier.title}</span>
    "bill" => "{dollars(offer.trim.price)}"
    "saves" => <b class="saving">{offer.saving.map(saving => dollars(saving)) else "–"}</b>
    else => <TrimButton trim={offer.trim} class="small" aria-label="Try {offer.instruction()}">
      "Try"
    </TrimButton>
  }
}
