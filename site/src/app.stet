import widgets/dialog
import ./carrier_panel { CarrierPanels }
import ./deeper_cuts { DeeperCuts }
import ./desk
import ./glossary { Glossary }
import ./my_boxes { MyBoxes }
import ./offers { find_offers }
import ./parcel { Parcel }
import ./parcel_form { ParcelForm, Samples }
import ./saved
import ./verdict { Verdict }

view Page() {
  <main>
    <header>
      <img src="/icon.svg" alt="" width="52" height="52"/>
      <div>
        <h1>"What This Parcel Costs"</h1>
        <p>
          "Carriers charge for air, too. See what your box is billed for, and what a small trim would save."
        </p>
      </div>
    </header>
    <div class="inputs">
      <ParcelForm/>
      <Samples/>
    </div>
    <div class="outputs">
      if saved.are_rates_unreadable {
        // A page that was already open keeps the rates that it had.
        shown = if saved.rates.edited.is_empty() {
          "standard ones"
        } else {
          "last ones that could be"
        }
        <p class="alert warning">"Your saved rates couldn't be read, so these are the {shown}."</p>
      }
      if not desk.is_complete {
        <p class="waiting paper" class.covering={desk.parcel is not none}>
          "Finish your parcel's details to see its prices."
        </p>
      }
      <div class="results" class.stale={not desk.is_complete} inert={not desk.is_complete}>
        if desk.parcel is some(parcel) { <Results parcel={parcel}/> }
      </div>
      <Glossary/>
    </div>
    <footer>
      "The carriers and their rates are invented. Rates that you edit, boxes that you keep and your cutting step stay in this browser."
    </footer>
  </main>
  <dialog.ConfirmDialog/>
}

// The offers are found here, once, and handed on with the parcel that they're for.
view Results(parcel: Parcel) {
  live offers = find_offers(saved.rates, parcel, saved.step)

  <Verdict parcel={parcel} offers={@offers}/>
  <MyBoxes parcel={parcel}/>
  <CarrierPanels parcel={parcel}/>
  if not @offers.is_empty() {
    <DeeperCuts parcel={parcel} offers={@offers} key="{parcel.box.text()} by {saved.step.name}"/>
  }
}
