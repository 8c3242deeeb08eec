// The parcel that the seller is working on: what's in the form, and what "Undo trims" goes back to.
// It starts from the page's address, and keeps that up to date.
import ./address
import ./entry { Entry }
import ./parcel { Carton }
import ./samples { Sample }
import ./trimming { Trim }

const first_example = Sample.lamp.entry()

// What the form would hold if the page were opened at this address.
fn opening_entry() -> Entry { address.read_entry() else first_example }

pub var entry = opening_entry()

// The latest entry that made sense. It stays on the page, faded, while a field is being retyped,
// so that the layout doesn't jump at every key. It's none until the form has been complete.
pub var parcel = @entry.parcel()

pub live is_complete = @entry.parcel() is not none

// What was typed before a run of trims and changes of box, to go back to.
pub var before_resizing: Entry? = none

pub fn enter(typed: Entry) {
  @entry = typed
  @before_resizing = none
  if typed.parcel() is some(valid) { @parcel = valid }
}

pub fn undo_resizing() { enter(@before_resizing else return) }
pub fn try_trim(trim: Trim) { resize(@entry.trimmed(trim.edge, trim.cut) else return) }
pub fn use_box(box: Carton) { resize(@entry.with_box(box)) }

fn resize(resized: Entry) {
  original = @before_resizing else @entry
  enter(resized)
  @before_resizing = original
}

// The address follows the form.
task keep_address {
  restart on @entry

  // Some browsers limit how often an address may change, so this waits for a pause in the typing.
  await sleep(300ms)
  if @entry != opening_entry() { address.write_entry(@entry) }
}
