// What's in the box, and which boxes have room for it.
import ./parcel { Carton, Edge, Parcel }
import ./units { Inches, Padding, Side, dimensions }

// The padding is on each face, and includes the wall of the box.
pub data Goods { size: Carton, padding: Padding }

pub fn Goods.padded(self, edge: Edge) -> Inches { @size.side(edge) + @padding * 2 }

// This is none if a side would be over 999 inches, which nobody takes.
pub fn Goods.snug_box(self) -> Carton? {
  spec extra = @padding + @padding
  claim (result is none) == (@size.length + extra > 999)
  claim if result is some(box) {
    box.has_sides(@size.length + extra, @size.width + extra, @size.height + extra)
  }

  Carton { length: try Side.of(@padded(:length)), width: @padded(:width), height: @padded(:height) }
}

// The snug box's sides are shown even when they're too long for a Carton, so this can't go through
// `snug_box`.
pub fn Goods.snug_box_text(self) -> Text {
  dimensions(@padded(:length), @padded(:width), @padded(:height))
}

// If the goods go in at all, they go in with their longest side along the box's, and so on.
pub fn Goods.fits_with_padding(self, box: Carton) -> Bool {
  claim result == goes_in_some_way(self, box.length, box.width, box.height)

  @padded(:length) <= box.length and @padded(:width) <= box.width and @padded(:height) <= box.height
}

// The most that can come off this side. What's left may end up along any of the goods' three.
pub fn Goods.deepest_cut(self, box: Carton, edge: Edge) -> Inches {
  var deepest: Inches = 0
  for lies_along in Edge.all {
    cut = box.side(edge) - @padded(lies_along)
    if cut > deepest and @fits_with_padding(box.trimmed(edge, cut)) { deepest = cut }
  }

  deepest
}

// The parcel's goods, if it has any, would go in this box.
pub spec fn has_room(box: Carton, parcel: Parcel) -> Bool {
  goods = parcel.goods else return true
  goes_in_some_way(goods, box.length, box.width, box.height)
}

// Tries all six ways to turn the goods square to the walls.
spec fn goes_in_some_way(goods: Goods, a: Inches, b: Inches, c: Inches) -> Bool {
  goes_in(goods, a, b, c)
    or goes_in(goods, a, c, b)
    or goes_in(goods, b, a, c)
    or goes_in(goods, b, c, a)
    or goes_in(goods, c, a, b)
    or goes_in(goods, c, b, a)
}

spec fn goes_in(goods: Goods, along: Inches, across: Inches, up: Inches) -> Bool {
  Goods { size, padding } = goods
  padding + size.length + padding <= along
    and padding + size.width + padding <= across
    and padding + size.height + padding <= up
}
