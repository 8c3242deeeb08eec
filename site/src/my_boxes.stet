// Lists the seller's own boxes, priced for the parcel in the form, and keeps or removes one.
import icons { Icon }
import extra/data_table
import ./buttons { SinglePressButton, UseBoxButton }
import ./carriers { titles }
import ./desk
import ./parcel { Carton, Parcel }
import ./ranking { Candidate, best_box, rank_boxes }
import ./saved
import ./shelf { Keeping, max_boxes }
import ./units { dollars }

pub view KeepButton() {
  var last: (Carton, Keeping)? = none

  fn keep() {
    box = desk.entry.box() else return
    @last = (box, saved.keep_box(box))
  }

  <div class="keep">
    // A second press would replace "Added" with "Already in" before it could be read.
    <SinglePressButton class="small" disabled={desk.entry.box() is none} on.press={keep()}>
      <Icon name={icons.bookmark_plus}/>"Keep this box"
    </SinglePressButton>
    <small role="status">
      if @last is some((box, keeping)) and box == desk.entry.box() {
        if saved.has_saving_boxes_failed {
          "This browser couldn't save your boxes."
        } else {
          "{news(box, keeping, saved.boxes)}"
        }
      }
    </small>
  </div>
}

// What came of keeping a box, for as long as that's still true of the list.
fn news(box: Carton, keeping: Keeping, kept: [Carton]) -> Text {
  match (keeping, kept.has(box)) {
    (:added, true) => "Added to My boxes."
    (_, true) => "Already in My boxes."
    (:full, false) if kept.size == max_boxes =>
      "You can keep up to {max_boxes} boxes. Remove one first."
    else => ""
  }
}

// The order is the ranking, so there's nothing to sort by.
const columns = [
  data_table.column("box", "Box", cell_class: "wrap", has_data: false),
  data_table.column("bill", "Bill", has_data: false),
  data_table.column("with", "Carrier", cell_class: "wrap", has_data: false),
  data_table.actions_column("Use or remove", width: 170),
]

pub view MyBoxes(parcel: Parcel) {
  <section id="my-boxes" class="paper" aria-label="My boxes" tabindex="-1">
    <header>
      <h2>"My boxes"</h2>
      <p class="muted">
        if saved.boxes.is_empty() {
          "Press “Keep this box” for each size that you stock, and compare them here."
        } else {
          "{saved.boxes.size} of {max_boxes}, cheapest first at this weight and zone."
        }
      </p>
    </header>
    if saved.are_boxes_unreadable {
      <p class="alert warning">"Your saved list of boxes couldn't be read."</p>
    } else if saved.has_lost_boxes {
      <p class="alert warning">"Some of your saved boxes couldn't be read."</p>
    }
    if not saved.boxes.is_empty() { <Ranking parcel={parcel}/> }
  </section>
}

view Ranking(parcel: Parcel) {
  live ranked = rank_boxes(saved.rates, parcel, saved.boxes)
  live best = best_box(@ranked, parcel)
  live table = data_table.table(@ranked, listed => listed.box.text(), columns)

  <data_table.Table table={@table} label="My boxes, cheapest first">
    view cell(listed, field) {
      <BoxCell listed={listed} field={field} is_best={listed.box == @best}/>
    }
  </data_table.Table>
}

view BoxCell(listed: Candidate, field: Str, is_best: Bool) {
  match field {
    "box" => {
      <span class="size">{listed.box.text()}</span>
      if is_best { " " <span class="badge success">"Best of your boxes"</span> }
    }
    "bill" => match listed.outcome {
      :priced(bill, _) => <b>{dollars(bill)}</b>
      :too_small => <span class="unusable">"Too small"</span>
      :refused => <span class="unusable">"Refused"</span>
    }
    "with" => if listed.outcome is :priced(_, takers) { "{titles(takers)}" }
    else => <div class="buttons">
      if listed.outcome is :priced(_, _) {
        <UseBoxButton
          box={listed.box}
          class="small"
          aria-label="Use this box, {listed.box.text()}"
        />
      }
      <RemoveButton box={listed.box}/>
    </div>
  }
}

view RemoveButton(box: Carton) {
  fn remove(unwanted: Carton) {
    saved.remove_box(unwanted)
    Window.focus("my-boxes")
  }

  <SinglePressButton
    class="small ghost icon"
    aria-label="Remove {box.text()}"
    on.press={remove(box)}
  >
    <Icon name={icons.trash_2}/>
  </SinglePressButton>
}
