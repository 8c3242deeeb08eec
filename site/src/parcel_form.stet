// The fields that describe a parcel, laid out as a shipping label.
import ./desk
import ./entry { Entry, Field, goods_fields, side_fields }
import ./my_boxes { KeepButton }
import ./parcel { Zone }
import ./samples { Sample }

pub view ParcelForm() {
  <section class="shipping-label" aria-label="Your parcel">
    <h2>"Your parcel"</h2>
    <div class="part">
      <div class="sides">
        for field in side_fields { <NumberField field={field}/> }
      </div>
      <small class="muted">"Outside measurements, in any order."</small>
      for field in side_fields { <Advice field={field}/> }
      <KeepButton/>
    </div>
    <div class="part">
      <NumberField field={:weight}/>
      <Advice field={:weight}/>
    </div>
    <div class="part"><ZoneField/></div>
    <GoodsFields/>
  </section>
}

view GoodsFields() {
  <div class="part inside" role="group" aria-labelledby="inside">
    <h3 id="inside">"What's inside " <span class="muted">"(optional)"</span></h3>
    <div class="sides">
      for field in goods_fields { <NumberField field={field}/> }
      <NumberField field={:padding}/>
      <small class="muted">"Sides in any order. The padding is on each face, wall included."</small>
    </div>
    for field in goods_fields { <Advice field={field}/> }
    <Advice field={:padding}/>
  </div>
}

view ZoneField() {
  live is_missing = desk.entry.zone is none

  <label>
    "Destination"
    <select
      aria-invalid={@is_missing}
      aria-describedby="advice-zone"
      value={desk.entry.zone}
      on.change={desk.enter(Entry { ..desk.entry, zone: value })}
    >
      if @is_missing { <option value="">"Choose a zone"</option> }
      for zone in Zone.all {
        <option value={zone.name}>"Zone {zone.number()}: {zone.label}"</option>
      }
    </select>
  </label>
  if @is_missing {
    <small id="advice-zone" class="advice" role="alert">"Destination is needed."</small>
  }
}

view NumberField(field: Field) {
  live is_wrong = desk.entry.problem(field) is not none

  <label>
    <span>
      "{field.caption} " <span id="unit-{field.name}" class="muted">"({field.quantity.unit})"</span>
    </span>
    <input
      inputmode="decimal"
      autocomplete="off"
      aria-label={field.label}
      aria-invalid={@is_wrong}
      aria-describedby="unit-{field.name} advice-{field.name}"
      value={desk.entry.get(field)}
      on.input={desk.enter(desk.entry.with_text(field, value))}
    />
  </label>
}

view Advice(field: Field) {
  if desk.entry.problem(field) is some(problem) {
    <small id="advice-{field.name}" class="advice" role="alert">{field.advice(problem)}</small>
  }
}

pub view Samples() {
  <section class="samples" aria-label="Examples">
    <h2 class="eyebrow">"Or try one"</h2>
    for sample in Sample.all {
      example = Entry { ..sample.entry(), zone: desk.entry.zone else sample.entry().zone }
      <button class="small" aria-pressed={example == desk.entry} on.click={desk.enter(example)}>
        {sample.label}
      </button>
    }
  </section>
}
