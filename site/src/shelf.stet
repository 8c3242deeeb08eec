// The boxes that a seller stocks.
import json { Json }
import ./parcel { Carton }

pub const max_boxes = 20

// A Carton has forgotten the order of its sides, so the same sides in any order are one box.
pub type Shelf { pub readonly boxes: List<Carton> }
  claim @boxes.size <= 20
  // allow(slow-guard): there are 20 boxes at most.
  claim every later in 0..@boxes.size {
    every earlier in 0..later { @boxes[earlier] != @boxes[later] }
  }

pub Shelf is Json

pub type Keeping = added | already_kept | full

pub fn Shelf.new() -> Shelf { Shelf { boxes: [] } }

pub fn Shelf.read(text: Str) -> Shelf? { json.try_decode<Shelf>(text) }

pub fn Shelf.keep(edit self, box: Carton) -> Keeping {
  claim (result is :already_kept) == old @boxes.has(box)
  claim (result is :full) == (old @boxes.size == 20 and not old @boxes.has(box))
  claim if result is :added { @boxes == old @boxes + [box] } else { identical(self, old self) }

  if @boxes.has(box) { return :already_kept }
  if @boxes.size == max_boxes { return :full }
  @boxes.push(box)
  :added
}

pub fn Shelf.remove(edit self, box: Carton) {
  claim every other: Carton {
    @boxes.has(other) == (other != box and old @boxes.has(other))
  }

  @boxes.retain(kept => kept != box)
}
