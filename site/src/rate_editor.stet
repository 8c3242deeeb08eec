// Edits a draft of one carrier's rate card. Prices on the page don't change until it's saved.
import calls
import editing { Draft }
import form_state
import router
import widgets/dialog
import ./card_form { CardForm }
import ./carriers { Carrier }
import ./desk
import ./parcel { Zone }
import ./pricing { price }
import ./rate_card { GirthStyle, MoneyRounding, RateCard, SideStep, SizeRule, WeightStep }
import ./saved
import ./units { dollars }

const discard_question = "Discard your changes?"

pub view RateEditor(carrier: Carrier, on.close) {
  var draft = Draft.of(CardForm(saved.rates.card(carrier)))
  live is_unsaved = form_state.is_dirty("rate-card")

  task ask_before_leaving {
    run while @is_unsaved

    await router.ask_before_leaving(discard_question)
  }

  // Escape, and Android's Back button, are easier to press by mistake than Cancel is.
  action dismiss() {
    skip if running

    if @is_unsaved {
      is_sure = await dialog.confirm(
        discard_question,
        accept: "Discard",
        decline: "Keep editing",
        is_destructive: true,
      )
      if not is_sure { return }
    }

    await on.close()
  }

  fn save(edited: calls.Edit<CardForm>) {
    saved.set_card(carrier, form_state.typed(edited).card())
    on.close()
  }

  // This kind of dialog ignores a stray click outside it, which would lose the edits.
  <dialog.AlertDialog
    class="editor"
    aria-label="Rate card for {carrier.title}"
    on.close={dismiss()}
  >
    <form
      id="rate-card"
      data-carrier={carrier}
      edits={edit @draft}
      key={carrier}
      data-validate-on-blur=""
      on.submit={save(form)}
    >
      <header>
        <h2 tabindex="-1" autofocus>"{carrier.title} rate card"</h2>
        <button type="button" class="link" on.click={@draft.set(CardForm(carrier.standard_card()))}>
          "Fill in standard rates"
        </button>
      </header>
      <div class="groups">
        <ZoneFields draft={edit @draft}/>
        <WeightFields card={edit @draft.rest}/>
        <SizeFields card={edit @draft.rest}/>
        <RoundingFields card={edit @draft.rest}/>
      </div>
      <footer>
        <output>{preview(@draft.value()?.card())}</output>
        <button type="button" on.click={on.close()}>"Cancel"</button>
        <button class="primary">"Save rates"</button>
      </footer>
    </form>
  </dialog.AlertDialog>
}

fn preview(draft: RateCard?) -> Text {
  card = draft else return "A field is blank or isn't valid."
  parcel = desk.entry.parcel() else return ""
  total = price(card, parcel) else return "Your parcel would be refused."
  "Your parcel would cost {dollars(total)}."
}

view ZoneFields(edit draft: Draft<CardForm>) {
  <fieldset class="zones">
    <legend>"Prices by zone"</legend>
    for i, zone in Zone.all key zone {
      <div class="zone">
        <Labeled>
          "Zone {zone.number()} base ($)"
          <input inputmode="decimal" value={edit @draft.rows[i].rate.base}/>
        </Labeled>
        <Labeled>
          "Zone {zone.number()} per lb ($)"
          <input inputmode="decimal" value={edit @draft.rows[i].rate.per_pound}/>
        </Labeled>
      </div>
    }
  </fieldset>
}

view WeightFields(edit card: Draft<RateCard>) {
  <fieldset>
    <legend>"Weight and fuel"</legend>
    <Labeled>
      "Cubic inches per pound" <input inputmode="decimal" value={edit @card.divisor}/>
    </Labeled>
    <Labeled>
      "Weight limit (lb)" <input inputmode="decimal" value={edit @card.max_weight}/>
    </Labeled>
    <Labeled>"Fuel surcharge (%)" <input inputmode="decimal" value={edit @card.fuel}/></Labeled>
  </fieldset>
}

view SizeFields(edit card: Draft<RateCard>) {
  <fieldset>
    <legend>"Length and girth"</legend>
    <RuleFields name="Length" rule={edit @card.length}/>
    <RuleFields name="Girth" rule={edit @card.girth}/>
    <label class="choice">
      "Girth is judged as"
      <select value={edit @card.girth_style}>
        for style in GirthStyle.all { <option value={style.name}>{style.label}</option> }
      </select>
    </label>
  </fieldset>
}

view RuleFields(name: Str, edit rule: Draft<SizeRule>) {
  <Labeled>"{name} fee ($)" <input inputmode="decimal" value={edit @rule.fee}/></Labeled>
  <Labeled>"{name} fee over (in)" <input inputmode="decimal" value={edit @rule.fee_over}/></Labeled>
  <Labeled>"{name} limit (in)" <input inputmode="decimal" value={edit @rule.limit}/></Labeled>
}

view RoundingFields(edit card: Draft<RateCard>) {
  <fieldset class="rounding">
    <legend>"Rounding, in order"</legend>
    <label class="choice">
      "1. Sides"
      <select value={edit @card.side_step}>
        for step in SideStep.all { <option value={step.name}>{step.label}</option> }
      </select>
    </label>
    <label class="choice">
      "2. Billable weight"
      <select value={edit @card.weight_step}>
        for step in WeightStep.all { <option value={step.name}>{step.label}</option> }
      </select>
    </label>
    <label class="choice">
      "3. Money"
      <select value={edit @card.money_rounding}>
        for order in MoneyRounding.all { <option value={order.name}>{order.label}</option> }
      </select>
    </label>
  </fieldset>
}

// The form puts a field's message after its label, and the wrapper keeps both in one grid cell.
view Labeled(children: view()) {
  <div><label>children()</label></div>
}
