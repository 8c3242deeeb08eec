// The boxes that a seller stocks.
import json { Json }
import ./parcel { Carton }

pub const max_boxes = 20

// A Carton has forgotten the order of its sides, so the same sides in any order are one box.
pub type Shelf {
  pub readonly boxes: List<Carton>,
  // Some saved box was left out when this was read, as damaged, a repeat or past the first 20. Any
  // change that's saved ends that.
  pub readonly has_lost_boxes: Bool = false,
}
  claim @boxes.size <= 20
  // allow(slow-guard): there are 20 boxes at most.
  claim every later in 0..@boxes.size {
    every earlier in 0..later { @boxes[earlier] != @boxes[later] }
  }

// Leaving out defaults keeps `has_lost_boxes` out of what's saved. It keeps the name that saved/
// has on record.
pub Shelf is Json {
  omits_defaults = true
  has_lost_boxes as "has_gaps"
}

pub type Keeping = added | already_kept | full

pub fn Shelf.new() -> Shelf { Shelf { boxes: [] } }

// A damaged list gives the boxes that can still be read, or none if there aren't any.
pub fn Shelf.read(text: Str) -> Shelf? {
  if json.try_decode<Shelf>(text) is some(whole) { return whole }

  // Each box is found by its own braces, since damage to another may have broken the list's JSON.
  var found = List<Carton>()
  for piece in text.split('{') {
    (fields, some(_)) = piece.cut('}') else continue
    found.push(json.try_decode<Carton>("\{{fields}}") else continue)
  }

  if found.is_empty() { none } else { salvage(found) }
}

fn salvage(found: [Carton]) -> Shelf {
  claim result.has_lost_boxes
  claim every box in result.boxes { found.has(box) }

  // A box is left out only if 20 others came before it.
  claim every at, box in found {
    result.boxes.has(box)
      or (result.boxes.size == 20 and every kept in result.boxes { found[..at].has(kept) })
  }

  var shelf = Shelf()
  for box in found { _ = shelf.keep(box) }
  Shelf { ..shelf, has_lost_boxes: true }
}

pub fn Shelf.keep(edit self, box: Carton) -> Keeping {
  claim (result is :already_kept) == old @boxes.has(box)
  claim (result is :full) == (old @boxes.size == 20 and not old @boxes.has(box))
  claim if result is :added { @boxes == old @boxes + [box] } else { @boxes == old @boxes }
  claim if result is :full { identical(self, old self) } else { not @has_lost_boxes }

  is_new = not @boxes.has(box)
  if is_new and @boxes.size == max_boxes { return :full }
  @has_lost_boxes = false
  if not is_new { return :already_kept }
  @boxes.push(box)
  :added
}

pub fn Shelf.remove(edit self, box: Carton) {
  claim not @has_lost_boxes
  claim every other: Carton {
    @boxes.has(other) == (other != box and old @boxes.has(other))
  }

  @has_lost_boxes = false
  @boxes.retain(kept => kept != box)
}
