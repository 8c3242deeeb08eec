// The page's state: what's been typed, and the address that holds it.
import router
import ./entry { Entry, usual_padding }
import ./parcel { Carton, Zone }
import ./samples { Sample }
import ./trimming { Trim }

const first_example = Sample.lamp.entry()

pub var entry = entry_in_address() else first_example

// The latest entry that made sense. It stays on the page, faded, while a field is being retyped,
// so that the layout doesn't jump at every key. It's none until the form has been complete.
pub var parcel = @entry.parcel()

pub live is_complete = @entry.parcel() is not none

// What was typed before a run of trims and changes of box, to go back to.
pub var before_resizing: Entry? = none

pub fn enter(typed: Entry) {
  @entry = typed
  @before_resizing = none
  if typed.parcel() is some(valid) { @parcel = valid }
}

pub fn undo_resizing() { enter(@before_resizing else return) }
pub fn try_trim(trim: Trim) { resize(@entry.trimmed(trim.edge, trim.cut) else return) }
pub fn use_box(box: Carton) { resize(@entry.with_box(box)) }

fn resize(resized: Entry) {
  original = @before_resizing else @entry
  enter(resized)
  @before_resizing = original
}

// Whatever a link has lost is left blank, so that the form asks for it.
fn entry_in_address() -> Entry? {
  names = ["a", "b", "c", "lb", "ga", "gb", "gc", "pad", "zone"]
  if names.all(name => router.query(name) is none) { return none }
  linked = Entry {
    side_a: router.query("a") else "",
    side_b: router.query("b") else "",
    side_c: router.query("c") else "",
    weight: router.query("lb") else "",
    zone: Zone.from_name(router.query("zone") else ""),
    goods_a: router.query("ga") else "",
    goods_b: router.query("gb") else "",
    goods_c: router.query("gc") else "",
    padding: router.query("pad") else "",
  }

  // A link with no goods had no padding to lose.
  if linked.has_goods() or router.query("pad") is not none { return linked }
  Entry { ..linked, padding: usual_padding }
}

// The address holds the parcel, so that it outlasts a reload and can be sent to someone.
task keep_address {
  restart on @entry

  // Some browsers limit how often an address may change, so this waits for a pause in the typing.
  await sleep(300ms)
  if @entry == (entry_in_address() else first_example) { return }
  zone = @entry.zone?.name else ""
  Entry { side_a: a, side_b: b, side_c: c, weight, goods_a, goods_b, goods_c, padding, .. } = @entry
  if @entry.has_goods() or padding != usual_padding {
    // The zone stays last, so that a link that's cut short can't be priced without its goods.
    router.replace(
      "?a={a}&b={b}&c={c}&lb={weight}&ga={goods_a}&gb={goods_b}&gc={goods_c}&pad={padding}&zone={zone}"
    )
  } else {
    router.replace("?a={a}&b={b}&c={c}&lb={weight}&zone={zone}")
  }
}
