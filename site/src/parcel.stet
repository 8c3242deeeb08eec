// What a seller wants to send. A box forgets the order in which its sides were given, so nothing
// that's worked out from it can depend on that order.
import json { Json }
import ./goods { Goods, has_room }
import ./units { Inches, Side, Weight, dimensions }

pub table Zone | label: Str {
  local        | "Same city"
  nearby       | "Nearby states"
  midway       | "Halfway across"
  far          | "Coast to coast"
  remote       | "Islands and outposts"
}

pub fn Zone.number(self) -> Int { Int(self) + 1 }

// The goods are none if the seller hasn't said what's inside.
pub data Parcel { box: Carton, weight: Weight, zone: Zone, goods: Goods? = none }

pub data Carton { length: Side, width: Side, height: Side } where length >= width >= height
Carton is Json

pub type Edge = length | width | height

pub fn Carton.new(a: Side, b: Side, c: Side) -> Carton {
  claim is_permutation([result.length, result.width, result.height], [a, b, c])

  Carton {
    length: max(max(a, b), c),
    width: max(min(a, b), min(max(a, b), c)),
    height: min(min(a, b), c),
  }
}

pub proof fn order_of_sides_is_forgotten(a: Side, b: Side, c: Side) {
  claim Carton(a, c, b) == Carton(a, b, c)
  claim Carton(b, a, c) == Carton(a, b, c)
  claim Carton(b, c, a) == Carton(a, b, c)
  claim Carton(c, a, b) == Carton(a, b, c)
  claim Carton(c, b, a) == Carton(a, b, c)
}

pub fn Carton.side(self, edge: Edge) -> Side {
  match edge {
    :length => @length
    :width => @width
    :height => @height
  }
}

// A side that's cut down may no longer be the longest, so the sides are sorted again.
pub fn Carton.trimmed(self, edge: Edge, cut: Inches) -> Carton {
  require 0 <= cut < @side(edge)
  claim result.length + result.width + result.height == @length + @width + @height - cut

  // The side that's named is cut, and the other two stay as they were.
  claim if edge is :length { result.has_sides(@length - cut, @width, @height) }
  claim if edge is :width { result.has_sides(@length, @width - cut, @height) }
  claim if edge is :height { result.has_sides(@length, @width, @height - cut) }

  match edge {
    :length => Carton(@length - cut, @width, @height)
    :width => Carton(@length, @width - cut, @height)
    :height => Carton(@length, @width, @height - cut)
  }
}

// The box has these three sides, in some order.
pub spec fn Carton.has_sides(self, a: Inches, b: Inches, c: Inches) -> Bool {
  is_permutation([@length, @width, @height], [a, b, c])
}

// This box is what a seller gets from `whole` by taking `cut` off a side that measures `side`.
pub spec fn Carton.is_cut_from(self, whole: Carton, side: Inches, cut: Inches) -> Bool {
  Carton { length, width, height } = whole
  (side == length and @has_sides(side - cut, width, height))
    or (side == width and @has_sides(length, side - cut, height))
    or (side == height and @has_sides(length, width, side - cut))
}

pub fn Parcel.trimmed(self, edge: Edge, cut: Inches) -> Parcel {
  require 0 <= cut < @box.side(edge)
  claim result.box.is_cut_from(@box, @box.side(edge), cut)
  claim result.weight == @weight and result.zone == @zone and result.goods == @goods

  Parcel { ..self, box: @box.trimmed(edge, cut) }
}

// Any box will do if no goods were given.
pub fn Parcel.holds_goods(self) -> Bool {
  claim result == has_room(@box, self)

  (@goods else return true).fits_with_padding(@box)
}

// The most that can come off this side and still leave a box, which holds any goods.
pub fn Parcel.deepest_cut(self, edge: Edge) -> Inches {
  claim 0 <= result < @box.side(edge)
  claim every cut: Inches {
    if 0 < cut < @box.side(edge) { has_room(@box.trimmed(edge, cut), self) == (cut <= result) }
  }

  (@goods else return @box.side(edge) - 0.01).deepest_cut(@box, edge)
}

pub fn Carton.text(self) -> Text { dimensions(@length, @width, @height) }
